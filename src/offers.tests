// Friends who step forward, with an attempt's code or to raise the alarm.
import tasks
import server/scenarios { close, kill, move_clock, start }
import ./scene {
  accept_invitation, ask, ask_code, befriend, converse, gather, gather_support, invite, open_claim,
  pass, receive, reconnect_team, report, send, skip, three_friends, vouch, with_attempt, with_relay,
  with_wait,
}

with scenarios

const four_friends: List<Text> = ["bob elm", "cy oak", "di ash", "ed yew"]

fn step_forward(name: Str, code: Str) { expect ask(name, "OFFER 1 {code}") == "OK" }

// Throws away the notices that have arrived so far.
fn catch_up(connections: [Str]) {
  for connection in connections { _ = receive(connection) }
}

test "two friends who weren't asked step forward, talk and vouch" {
  with_attempt("--wait 2s", four_friends, opened => {
    for name in ["di", "ed"] { expect receive(name) == ["* CALL 1 unasked"] }
    expect ask("claimant", "SAY 3 hello") == "ERR closed"
    expect send("di", "OFFER 1 {opened.code}") == ["OK", "* CALL 1 here"]
    expect receive("claimant") == ["* CALL 3 here"]
    expect ask("di", "VERDICT 1 yes") == "ERR silent"
    vouch("di", 3)
    step_forward("ed", opened.code)
    vouch("ed", 4)
    pass(2s)
    expect receive("team") == ["* RECOMMENDED ann 1 restore"]
    expect report().has("friend bob 0 was asked, and hasn't given a verdict")
    expect report().has("friend di 100 vouched after a two-way conversation (stepped forward)")
  })
}

test "an offer needs that attempt's code, which an asked friend can check too" {
  with_attempt("--wait 2s", four_friends, opened => {
    _ = open_claim("impostor")
    expect ask_code("impostor") != opened.code
    before = report()
    expect ask("di", "OFFER 2 {opened.code}") == "ERR wrong"
    expect ask("di", "OFFER 1 12345") == "ERR bad"
    expect ask("di", "OFFER 9 {opened.code}") == "ERR missing"
    expect ask("bob", "OFFER 2 {opened.code}") == "ERR wrong"
    expect send("bob", "OFFER 1 {opened.code}") == ["OK"]
    expect receive("claimant") == [] and receive("impostor") == []
    expect report() == before

    expect ask("ann", "OBJECT") == "OK 2"
    expect receive("di") == ["* CALL 1 closed", "* CALL 2 closed"]
    expect ask("di", "OFFER 1 {opened.code}") == "ERR ended"
  })
}

test "the relay asks the same friends at the same times, though one has stepped forward" {
  with_attempt("--patience 10m", four_friends + ["fay fir"], opened => {
    pass(5m)
    step_forward("di", opened.code)
    catch_up(["claimant", "di", "fay"])
    pass(5m - 15s)
    expect receive("claimant") == []
    pass(15s)
    expect receive("claimant") == ["* CALL 4 here"] and receive("di") == []
    pass(10m - 15s)
    expect receive("fay") == []
    pass(15s)
    expect receive("fay") == ["* CALL 1 here"]
    expect report().has("friend di 0 hasn't given a verdict (stepped forward)")
  })
}

test "friends who step forward from one household count as one" {
  with_attempt("--wait 2s", three_friends + ["ed ash"], opened => {
    for (name, call) in [("di", 3), ("ed", 4)] {
      step_forward(name, opened.code)
      vouch(name, call)
    }

    expect report().has("stage gathering") and report().has("support 100 of the 200 points needed")
    expect report().has("friend ed 0 vouched, but counts as one with di (stepped forward)")
    expect ask("di", "OFFER 1 {opened.code}") == "ERR closed"
  })
}

test "an offer and the code outlast a crash" {
  with_attempt("--wait 2s", four_friends, opened => {
    step_forward("di", opened.code)
    kill()
    start([])
    expect send("back", "RESUME ann 1 {opened.ticket}").has("* CALL 3 away")
    expect ask_code("back") == opened.code
    expect send("di again", "FRIEND ann di {opened.friend_keys[2]} di-phone")
      == ["OK", "* CALL 1 here"]
    expect send("ed again", "FRIEND ann ed {opened.friend_keys[3]} ed-phone")
      == ["OK", "* CALL 1 unasked"]
  })
}

test "a vouch that's offered during the wait keeps it going when another is taken back" {
  with_wait("--wait 10m", four_friends, opened => {
    waiting = ask("team", "ATTEMPTS ann")
    expect waiting.contains("waiting until")
    pass(3m)
    step_forward("di", opened.code)
    vouch("di", 3)
    pass(2m)
    expect ask("bob", "VERDICT 1 unsure") == "OK"
    pass(4m)
    expect ask("team", "ATTEMPTS ann") == waiting
    pass(1m)
    expect receive("team") == ["* RECOMMENDED ann 1 restore"]
    expect report().has("friend ed 0 wasn't asked")
  })
}

test "a friend can step forward after the recommendation, until the attempt ends" {
  with_wait("--wait 2s", four_friends, opened => {
    pass(2s)
    step_forward("di", opened.code)
    converse("di", 3)
    expect report().has("stage recommended")
    catch_up(["di"])
    expect ask("team", "APPROVE ann 1 restore") == "OK"
    expect receive("di") == ["* CALL 1 closed", "* VERDICT 1 closed"]
  })
}

test "a friend who wasn't asked can say no, but not yes" {
  with_attempt("--wait 2s", four_friends, opened => {
    expect ask("ed", "VERDICT 1 yes") == "ERR closed" and ask("ed", "SAY 1 hello") == "ERR closed"
    expect send("ed", "VERDICT 1 no") == ["OK", "* CALL 1 closed", "* VERDICT 1 no"]
    expect receive("claimant") == []
    expect ask("ed", "OFFER 1 {opened.code}") == "ERR closed"
    gather_support()
    pass(2s)
    expect receive("team") == ["* RECOMMENDED ann 1 investigate"]
    expect report().has("friend ed 0 says that it isn't the owner (stepped forward)")
  })
}

test "a friend who is unsure before they're asked is passed over, and can leave too few" {
  with_attempt("--wait 2s", four_friends, opened => {
    expect ask("di", "VERDICT 1 unsure") == "OK" and ask("bob", "VERDICT 1 no") == "OK"
    expect receive("claimant") == ["* CALL 1 closed", "* CALL 4 here"] and receive("di") == []
    expect report().has("friend di 0 couldn't tell (stepped forward)")
    expect report().has("friend bob 0 says that it isn't the owner")

    // A verdict comes before a wrong code.
    _ = open_claim("impostor")
    expect ask("di", "OFFER 1 {ask_code("impostor")}") == "ERR closed"
    for name in ["bob", "di", "ed"] { expect ask(name, "VERDICT 2 unsure") == "OK" }
    expect receive("impostor").last() == "* ATTEMPT 2 ended unsupported"
    expect ask("di", "OFFER 2 {opened.code}") == "ERR ended"
  })
}

test "a friend who wasn't asked isn't told whether the claimant is connected" {
  with_attempt("--wait 2s", four_friends, opened => {
    catch_up(["bob", "di"])
    close("claimant")
    expect receive("bob") == ["* CALL 1 away"] and receive("di") == []
    expect send("di", "OFFER 1 {opened.code}") == ["OK", "* CALL 1 away"]
  })
}

test "a friend who weighs nothing can only raise the alarm, and one who signs in later has no say" {
  with_relay(() => {
    _ = gather(["bob elm", "cy oak"])
    skip(192h)
    befriend("di ash")
    ed_key = accept_invitation("ed", invite("ed yew"))
    skip(48h)
    _ = open_claim("claimant")
    code = ask_code()
    expect send("ed", "FRIEND ann ed {ed_key} ed-phone") == ["OK"]

    expect receive("di") == ["* CALL 1 unasked"]
    wrong_code = if code == "000000" { "000001" } else { "000000" }
    expect ask("di", "OFFER 1 {wrong_code}") == "ERR wrong"
    expect ask("di", "OFFER 1 {code}") == "ERR few" and ask("di", "VERDICT 1 no") == "OK"
    expect report().has(
      "friend di 0 says that it isn't the owner (named too recently to count) (stepped forward)"
    )

    for line in ["OFFER 1 {code}", "OFFER 1 {wrong_code}", "VERDICT 1 no", "VERDICT 1 unsure"] {
      expect send("ed", line) == ["ERR closed"]
    }
  })
}

test "a friend who had signed in can raise the alarm, even if the clock has been set back since" {
  with_relay(() => {
    _ = gather(["bob elm", "cy oak"])
    skip(48h)
    befriend("di ash")
    move_clock(-24h)
    _ = open_claim("claimant")
    expect receive("di") == ["* CALL 1 unasked"] and ask("di", "VERDICT 1 no") == "OK"
  })
}

test "of offers and an objection at the same time, the objection stands" {
  with_attempt("--wait 2s", four_friends, opened => {
    offer = "OFFER 1 {opened.code}"
    (di, ed, objection) = simulate(
      only: [],
      () => tasks.all(() => ask("di", offer), () => ask("ed", offer), () => ask("ann", "OBJECT")),
    )
    expect objection == "OK 1" and report().has("stage ended objected")
    for (name, reply) in [("di", di), ("ed", ed)] {
      expect reply is "OK" | "ERR ended"
      expect report().has("friend {name} 0 hasn't given a verdict (stepped forward)")
        == (reply == "OK")
    }
  })
}

test "whatever fails, a confirmed offer is kept" {
  with_attempt("--wait 2s", four_friends, opened => {
    reply = simulate(() => ask("di", "OFFER 1 {opened.code}"))
    reconnect_team()
    expect report().has("friend di 0 hasn't given a verdict (stepped forward)")
      or (report().has("friend di 0 wasn't asked") and reply != "OK")
  })
}
