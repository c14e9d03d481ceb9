// Starts the relay on stores that earlier builds wrote, with --half-after 0s --full-after 0s.
import time
import server/scenarios { checkpoint, kill, move_clock, start }
import ./main
import ./scene {
  accept_invitation, ask, ask_code, date, pass, receive, report, send, sign_in, sign_in_team, skip,
  start_after, team_token, time_in,
}

with scenarios

// This is from before first sign-ins and outages were saved. On ann's account, bob and cy had
// signed in and di was only invited, and attempt 1 had just begun to wait. On zed's, cy said no in
// attempt 1, and then attempt 2 was recommended.
const journal_before_sign_ins: [u8] = embed "../test/store_before_sign_ins/state.0"
const spare_journal_before_sign_ins: [u8] = embed "../test/store_before_sign_ins/state.1"

const ann_key = "5e233b702c3674e1e38dbf60ed6915c6"
const di_invitation = "0fcb8b66266c0a559e5eaa9597baf521"

// This is from before there were codes. Attempt 1 on ann's account had just opened, with bob and cy
// asked. di had signed in, and ed had a key but hadn't used it.
const journal_before_codes: [u8] = embed "../test/store_before_codes/state.1"
const spare_journal_before_codes: [u8] = embed "../test/store_before_codes/state.0"

const di_key = "96de27e942e5eb0a4513ad81cba250e1"
const ed_key = "d0308bcdb3697d123746a7316547a50d"
const ticket = "2d372afad0cc69d2610a93afe2195316"

// This is from before the relay counted its running time. Attempt 1 on ann's account had waited
// through one outage, and had 6 minutes and 50 seconds left of its 10 when the relay was stopped.
const journal_before_count: [u8] = embed "../test/store_before_count/state.0"
const spare_journal_before_count: [u8] = embed "../test/store_before_count/state.1"

// Starts the relay up to about a day after the store was written.
fn with_store(first: [u8], second: [u8], scene: fn(Moment)) {
  line = "--listen 127.0.0.1:8090 TEAM_TOKENS=tess:{team_token}"
  files: List<(Str, [u8])> = [("data/state.0", first), ("data/state.1", second)]
  scenarios.run(main.main, autostart: false, settings: line.words().list(), files: files, () => {
    started = time.parse("2027-01-09T20:00:00Z") else panic("it's a time")
    move_clock(started - Moment.from_ms(checkpoint().at))
    start([])
    sign_in_team()
    scene(started)
  })
}

fn with_store_before_sign_ins(scene: fn(Moment)) {
  with_store(journal_before_sign_ins, spare_journal_before_sign_ins, started => {
    expect ask("ann", "OWNER ann {ann_key}") == "OK"
    scene(started)
  })
}

test "in old data, friends who had signed in count from when they were named" {
  with_store_before_sign_ins(_ => {
    expect ask("ann", "FRIENDS").lines().map(line => line.cut_text(" circle ").0) == [
      "OK 3",
      "bob joined 2027-01-08T19:47:22.339Z named 2027-01-08T19:47:22.339Z",
      "cy joined 2027-01-08T19:47:22.341Z named 2027-01-08T19:47:22.341Z",
      "di invited named 2027-01-08T19:47:22.342Z",
    ]

    skip(696h)
    expect ask("di", "JOIN ann di {di_invitation}") == "ERR denied"
    expect ask("claimant", "CLAIM ann call me").starts_with("OK 2 ")
    expect ask("team", "REPORT ann 2").contains("friend di 0 wasn't asked (hadn't signed in")
  })
}

test "in old data, an open attempt keeps its weights" {
  with_store_before_sign_ins(_ => {
    sign_in("di", accept_invitation("di", di_invitation))
    lines = report()
    expect lines.has("support 200 of the 200 points needed")
      and lines.has("friend di 0 wasn't asked")
  })
}

test "in old data, the wait starts again" {
  set_time_limit(120s)
  with_store_before_sign_ins(started => {
    until = time.parse(ask("team", "ATTEMPTS ann").words().last() else "")
    expect until is some(end) and started + 72h <= end < started + 72h + 1s
    pass(72h - 1m)
    expect receive("team") == []
    pass(1m)
    expect receive("team") == ["* RECOMMENDED ann 1 restore"]
  })
}

test "in old data, a recommendation stands, and an earlier no counts in it" {
  with_store_before_sign_ins(_ => {
    expect send("colleague", "TEAM {team_token}") == ["OK", "* RECOMMENDED zed 2 investigate"]
    expect ask("team", "APPROVE zed 2 investigate") == "OK"
  })
}

test "in old data, a friend who hadn't signed in has no say, though the attempt kept their weight" {
  with_store_before_sign_ins(_ => {
    expect send("di", "FRIEND ann di {accept_invitation("di", di_invitation)} di-phone") == ["OK"]
    for line in ["OFFER 1 000000", "VERDICT 1 no"] { expect send("di", line) == ["ERR closed"] }

    // The relay may still ask her, as it would have before.
    expect ask("ann", "DEVICE bob shared") == "OK" and ask("ann", "DEVICE cy shared") == "OK"
    expect receive("di") == ["* CALL 1 away"] and ask("di", "VERDICT 1 no") == "OK"
  })
}

test "an attempt from before there were codes has one, and friends can step forward in it" {
  with_store(spare_journal_before_codes, journal_before_codes, _ => {
    expect ask("claimant", "RESUME ann 1 {ticket}") == "OK" and ask_code() == "675607"
    expect send("di", "FRIEND ann di {di_key} di-phone") == ["OK", "* CALL 1 unasked"]
    expect send("di", "OFFER 1 675607") == ["OK", "* CALL 1 here"]
    expect send("ed", "FRIEND ann ed {ed_key} ed-phone") == ["OK"]
    expect ask("ed", "OFFER 1 675607") == "ERR closed"
  })
}

test "a wait from before the count keeps the time that it had, and is only credited once" {
  with_store(journal_before_count, spare_journal_before_count, started => {
    if each(false, true) {
      kill()
      start_after(0s)
    }

    until = time_in(ask("team", "ATTEMPTS ann"))
    expect started + 6m + 50s <= until <= started + 7m + 50s
    pass(until - date() - 5s)
    expect receive("team") == []
    pass(1s)
    expect receive("team") == ["* RECOMMENDED ann 1 restore"]
  })
}
