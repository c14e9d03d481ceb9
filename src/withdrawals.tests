// Claimants who take their claim back.
import tasks
import server/scenarios { close, kill, start, write_bytes }
import ./scene {
  ask, converse, gather_support, open_claim, pass, receive, report, send, skip, vouch, with_attempt,
  with_wait,
}

with scenarios

fn withdraw(connection: Str = "claimant") {
  expect ask(connection, "WITHDRAW") == "OK"
  close(connection)
}

test "a withdrawal ends the attempt, and everyone is told" {
  with_attempt("--wait 2s", scene: opened => {
    for name in ["ann", "bob", "cy", "di"] { _ = receive(name) }
    expect send("claimant", "WITHDRAW now") == ["ERR args"]
    farewell = write_bytes("claimant", "WITHDRAW\n", 10s)
    expect farewell.is_closed()
    expect farewell.bytes().utf8_lossy()
      == "OK\n* CALL 1 closed\n* CALL 2 closed\n* ATTEMPT 1 ended withdrawn\n"

    for name in ["bob", "cy", "di"] { expect receive(name) == ["* CALL 1 closed"] }
    expect receive("ann") == ["* ATTEMPT 1 closed"]
    expect ask("bob", "SAY 1 hello") == "ERR ended"
    expect send("back", "RESUME ann 1 {opened.ticket}") == ["OK", "* ATTEMPT 1 ended withdrawn"]
    expect report(1).has("stage ended withdrawn")
    expect report(1).last()
      == "history 0 other attempts, 0 stopped by the owner, 0 denied by a friend"
  })
}

test "a recommended attempt can be withdrawn, and then can't be approved" {
  with_wait("--wait 2s", scene: opened => {
    pass(2s)
    expect receive("team") == ["* RECOMMENDED ann 1 restore"]
    withdraw()
    expect receive("team") == ["* RECOMMENDED ann 1 closed"]
    expect ask("team", "APPROVE ann 1 restore") == "ERR ended"
    expect ask("laptop", "OWNER ann {opened.owner_key}") == "OK"
    expect ask("thief", "OWNER ann {opened.ticket}") == "ERR denied"
  })
}

test "only the claimant can withdraw, and a withdrawal outlasts a crash" {
  with_wait("--wait 10m", scene: _ => {
    for name in ["ann", "bob", "team"] { expect ask(name, "WITHDRAW") == "ERR unknown" }
    withdraw()
    kill()
    start([])
    pass(20m)
    close("team")
    expect send("team", "TEAM {scene.team_token}") == ["OK"]
    expect report(1).has("stage ended withdrawn")
  })
}

// Returns the lines that each person gets when this request ends attempt 1 at the given stage.
fn notices_of(connection: Str, request: Str, stage: Str) -> List<List<Text>> {
  everyone: List<Text> = ["claimant", "ann", "bob", "cy", "di", "team"]
  var notices = List<List<Text>>()
  with_attempt("--wait 10m", scene: opened => {
    expect ask("di", "OFFER 1 {opened.code}") == "OK"
    if stage == "gathering" { converse("bob", 1) } else { gather_support() }
    if stage == "recommended" { pass(10m) }
    expect report(1)[2].starts_with("stage {stage}")

    for name in everyone { _ = receive(name) }
    lines = send(connection, request)
    expect lines.first() == "OK"
    notices = everyone.map(name => if name == connection { copy lines[1..] } else { receive(name) })
  })

  notices
}

test "at any stage, everyone gets the notices of a rejection" {
  stage = each("gathering", "waiting", "recommended")
  expect notices_of("claimant", "WITHDRAW", stage) == notices_of("team", "REJECT ann 1", stage)
    .map(lines => lines.map(line => line.replace("rejected", "withdrawn")))
}

test "a new attempt starts from nothing, and the withdrawn one isn't held against it" {
  with_attempt("--wait 2s", scene: _ => {
    vouch("bob", 1)
    withdraw()
    expect ask("claimant", "CLAIM ann call me").starts_with("OK 2 ")
    expect ask("bob", "VERDICT 2 yes") == "ERR silent"
    gather_support(attempt: 2)
    pass(2s)
    expect receive("team") == ["* RECOMMENDED ann 2 restore"]
    expect report(2).last()
      == "history 0 other attempts, 0 stopped by the owner, 0 denied by a friend, 1 withdrawn"
  })
}

test "a withdrawal frees its place, and leaves the other attempts alone" {
  with_attempt("--wait 2s", scene: _ => {
    for connection in ["second", "third"] { _ = open_claim(connection) }
    expect ask("fourth", "CLAIM ann call me") == "ERR full"
    withdraw("second")
    expect receive("claimant") == [] and receive("third") == []
    expect ask("second", "CLAIM ann call me").starts_with("OK 4 ")
    expect ask("team", "ATTEMPTS ann") == "OK 3\n1 gathering\n3 gathering\n4 gathering"
    expect report(1).last()
      == "history 2 other attempts, 0 stopped by the owner, 0 denied by a friend, 1 withdrawn"
  })
}

test "the history counts withdrawn attempts apart, for the 90 days that they're kept" {
  with_attempt("--wait 2s", scene: _ => {
    expect ask("ann", "OBJECT") == "OK 1"
    for connection in ["second", "third"] {
      _ = open_claim(connection)
      withdraw(connection)
    }

    _ = open_claim("fourth")
    expect report(4).last()
      == "history 1 other attempt, 1 stopped by the owner, 0 denied by a friend, 2 withdrawn"
    expect report(2).last()
      == "history 2 other attempts, 1 stopped by the owner, 0 denied by a friend, 1 withdrawn"

    skip(2_159h)
    expect report(2).has("stage ended withdrawn")
    pass(1h)
    expect report(2) == ["ERR missing"]
    expect report(4).last()
      == "history 0 other attempts, 0 stopped by the owner, 0 denied by a friend"
  })
}

test "withdrawing doesn't wash away a no, and the advice is explained" {
  with_attempt("--wait 2s", scene: _ => {
    history = "history 0 other attempts, 0 stopped by the owner, 0 denied by a friend, 1 withdrawn"
    doubter = each("cy", "di")
    expect ask(doubter, "VERDICT 1 no") == "OK"
    withdraw()
    _ = open_claim("claimant")
    gather_support(attempt: 2)
    pass(2s)
    expect receive("team") == ["* RECOMMENDED ann 2 investigate"]
    expect ask("team", "APPROVE ann 2 restore") == "ERR changed"
    expect report(2).last_items(2) == ["denied by {doubter} in attempt 1", history]
  })
}

test "a withdrawn attempt still counts toward its address's 60 claims an hour" {
  with_attempt("--wait 2s", scene: _ => {
    withdraw()
    for number in 2..=60 {
      expect ask("claimant", "CLAIM ann call me").starts_with("OK {number} ")
      withdraw()
    }

    expect ask("claimant", "CLAIM ann call me") == "ERR later"
  })
}

test "of a withdrawal and an approval at the same time, exactly one takes effect" {
  with_wait("--wait 2s", scene: opened => {
    pass(2s)
    (withdrawal, approval) = simulate(
      only: [],
      () => tasks.all(
        () => send("claimant", "WITHDRAW").has("OK"),
        () => ask("team", "APPROVE ann 1 restore"),
      ),
    )

    sign_in = ask("recovered", "OWNER ann {opened.ticket}")
    expect (withdrawal, approval, sign_in) is (true, "ERR ended", "ERR denied")
      | (false, "OK", "OK")
  })
}
