import tasks
import server/scenarios { checkpoint, write_bytes }
import ./scene {
  accept_invitation, ask, befriend, gather, gather_support, invite, open_claim, pass, receive,
  report, send, sign_in, skip, vouch, with_attempt, with_flags, with_relay,
}

with scenarios

// Takes attempt 1 as far as its recommendation, and returns its ticket.
fn recommend(wait: Duration = 72h) -> Text {
  _ = gather(["bob elm", "cy oak", "di ash"])
  ticket = open_claim("claimant")
  gather_support()
  margin = min(wait, 1m)
  pass(wait - margin)
  expect receive("team") == []
  expect ask("team", "APPROVE ann 1 restore") == "ERR early"
  pass(margin)
  expect receive("team") == ["* RECOMMENDED ann 1 restore"]
  ticket
}

test "an approved claimant becomes the owner, and other attempts end" {
  set_time_limit(120s)
  with_relay(() => {
    ticket = recommend()
    _ = open_claim("impostor")
    expect ask("team", "ATTEMPTS ann") == "OK 2\n1 recommended\n2 gathering"
    expect send("team", "APPROVE ann 1 restore") == ["OK", "* RECOMMENDED ann 1 closed"]
    expect receive("claimant").last() == "* ATTEMPT 1 ended approved"
    expect receive("impostor").last() == "* ATTEMPT 2 ended superseded"
    expect receive("ann").last() == "ERR denied"
    expect ask("recovered", "OWNER ann {ticket}") == "OK"
  })
}

test "an invitation outlives an approval, and the recovered owner can see it and remove the friend" {
  with_flags("--wait 10m", () => {
    _ = gather(["bob elm", "cy oak", "di ash"])
    invitation = invite("ed yew")
    ticket = open_claim("claimant")
    gather_support()
    pass(10m)
    expect ask("team", "APPROVE ann 1 restore") == "OK"

    expect ask("recovered", "OWNER ann {ticket}") == "OK"
    expect ask("recovered", "FRIENDS").lines()[4].starts_with("ed invited ")
    sign_in("ed", accept_invitation("ed", invitation))
    expect ask("recovered", "REMOVE ed") == "OK 0"
    last = write_bytes("ed", "", 100ms)
    expect last.bytes() == "ERR denied\n" and last.is_closed()
  })
}

test "the team is told why a request is refused, and a rejection is logged once" {
  with_attempt(scene: _ => {
    since = checkpoint()
    for (request, reply) in [
      ("ATTEMPTS nobody", "ERR missing"),
      ("REJECT ann 9", "ERR missing"),
      ("APPROVE ann 1 maybe", "ERR bad"),
      ("REJECT ann 1", "OK"),
      ("REJECT ann 1", "ERR ended"),
      ("ATTEMPTS ann", "OK 0"),
    ] {
      expect ask("team", request) == reply
    }

    expect since.log_lines().count(line => line.contains(`"tess" rejected attempt 1 on ann`)) == 1
  })
}

test "a recommendation is withdrawn by an objection, a rejection, a new link or a change of mind" {
  with_flags("--wait 4s", () => {
    ticket = recommend(4s)
    (connection, line, refusal) = each(
      ("ann", "OBJECT", "ended"),
      ("colleague", "REJECT ann 1", "ended"),
      ("ann", "HOUSEHOLD cy elm", "early"),
      ("cy", "VERDICT 1 unsure", "early"),
    )
    expect ask("colleague", "TEAM {scene.team_token}") == "OK"
    expect ask(connection, line).starts_with("OK")
    expect receive("team") == ["* RECOMMENDED ann 1 closed"]
    expect ask("team", "APPROVE ann 1 restore") == "ERR {refusal}"
    expect ask("thief", "OWNER ann {ticket}") == "ERR denied"
  })
}

test "of an objection and an approval at the same time, exactly one takes effect" {
  with_flags("--wait 4s", () => {
    ticket = recommend(4s)
    (objection, approval) = simulate(
      only: [],
      () => tasks.all(() => ask("ann", "OBJECT"), () => ask("team", "APPROVE ann 1 restore")),
    )
    welcome = ask("recovered", "OWNER ann {ticket}")
    expect (objection, approval, welcome) is ("OK 1", "ERR ended", "ERR denied")
      | ("ERR denied", "OK", "OK")
  })
}

test "the report says what each friend counted for, and why" {
  set_time_limit(120s)
  with_relay(() => {
    _ = gather(["bob elm", "cy oak", "di ash", "ed ash"])
    for name in ["flo", "gus"] { befriend("{name} {name}-flat") }
    skip(168h)
    befriend("hal yew")
    _ = open_claim("claimant")
    vouch("bob", 1)
    vouch("cy", 2)
    expect ask("ann", "DEVICE cy bob-phone") == "OK"
    expect ask("di", "VERDICT 1 no") == "OK"
    expect ask("ed", "VERDICT 1 unsure") == "OK"
    vouch("flo", 5)
    vouch("gus", 6)
    _ = open_claim("impostor")
    expect ask("bob", "VERDICT 2 no") == "OK"
    pass(72h)

    expect ask("team", "APPROVE ann 1 restore") == "ERR changed"
    expect ask("team", "REPORT ann 3") == "ERR missing"
    expect report().filter(line => not line.starts_with("opened 2027-")) == [
      "OK 16",
      "advice investigate - independent friends vouched, but a friend says it isn't the owner",
      "stage recommended",
      "contact call 555 0100",
      "support 200 of the 200 points needed",
      "friend bob 100 vouched after a two-way conversation",
      "friend cy 0 vouched, but counts as one with bob",
      "friend di 0 says that it isn't the owner",
      "friend ed 0 couldn't tell",
      "friend flo 50 vouched after a two-way conversation (named recently, so counts for half)",
      "friend gus 50 vouched after a two-way conversation (named recently, so counts for half)",
      "friend hal 0 wasn't asked (named too recently to count)",
      "link bob and cy share a device",
      "link di and ed share household ash",
      "denied by bob in attempt 2",
      "history 1 other attempt, 0 stopped by the owner, 1 denied by a friend",
    ]
  })
}

test "the report counts an attempt that the owner stopped by changing friends" {
  with_relay(() => {
    _ = gather(["bob elm", "cy oak", "di ash"])
    _ = open_claim("impostor")
    expect ask("ann", each("REMOVE bob", "ADD ed yew")).starts_with("OK 1")
    _ = open_claim("impostor again")
    expect report(2).last()
      == "history 1 other attempt, 1 stopped by the owner, 0 denied by a friend"
  })
}
