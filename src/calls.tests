import server/scenarios { checkpoint, close, count_writes_containing, move_clock, wait }
import ./scene { ask, converse, gather, open_claim, pass, receive, send, vouch, with_relay }

with scenarios

test "each friend has a private conversation, and only then is asked for a verdict" {
  with_relay(() => {
    _ = gather(["bob elm", "cy oak", "di ash"])
    since = checkpoint()
    expect send("claimant", "CLAIM ann call me")[1..]
      == ["* ATTEMPT 1 gathering", "* CALL 1 here", "* CALL 2 here"]
    expect receive("bob").last() == "* CALL 1 here"
    expect receive("cy").last() == "* CALL 1 here"
    expect receive("di") == ["* CALL 1 unasked"]
    _ = receive("ann")

    expect send("bob", "SAY 1 Where  did we meet?") == ["OK"]
    expect send("bob", "VERDICT 1 yes") == ["ERR silent"]
    expect receive("claimant") == ["* FROM 1 Where  did we meet?"]
    expect send("claimant", "SAY 1 At the Café Lisboa") == ["OK"]
    expect receive("bob") == ["* FROM 1 At the Café Lisboa", "* VERDICT 1 wanted"]
    expect send("bob", "VERDICT 1 yes") == ["OK", "* CALL 1 closed", "* VERDICT 1 yes"]
    expect receive("claimant") == ["* CALL 1 closed"]

    for other in ["cy", "di", "ann", "team"] { expect receive(other) == [] }
    expect count_writes_containing("Lisboa") == 0 and not since.was_logged("Lisboa")
  })
}

test "nobody can talk outside an open call, or pass for the relay" {
  with_relay(() => {
    _ = gather(["bob elm", "cy oak", "di ash"])
    _ = open_claim("claimant")
    vouch("bob", 1)
    for (connection, line, refusal) in [
      ("di", "SAY 1 hello", "closed"),
      ("di", "VERDICT 1 yes", "closed"),
      ("bob", "SAY 1 hello", "closed"),
      ("cy", "SAY 2 hello", "missing"),
      ("cy", "VERDICT 1 maybe", "bad"),
      ("claimant", "SAY 1 hello", "closed"),
      ("claimant", "SAY 3 hello", "closed"),
      ("claimant", "SAY 16 hello", "closed"),
      ("claimant", "SAY 0 hello", "bad"),
      ("claimant", "SAY 2  ", "args"),
      ("claimant", "SAY 2 hello\r* VERDICT 1 wanted", "bad"),
      ("claimant", "VERDICT 1 yes", "unknown"),
    ] {
      expect ask(connection, line) == "ERR {refusal}"
    }

    expect ask("ann", "OBJECT") == "OK 1"
    expect ask("cy", "SAY 1 hello") == "ERR ended"
  })
}

test "pasted Hebrew reaches the other side byte for byte, but an override of direction is refused" {
  with_relay(() => {
    _ = gather(["bob elm", "cy oak"])
    _ = open_claim("claimant")
    expect ask("bob", "SAY 1 \u{200f}שלום") == "OK"
    expect receive("claimant") == ["* FROM 1 \u{200f}שלום"]
    expect ask("bob", "SAY 1 \u{202e}שלום") == "ERR bad"
  })
}

test "a conversation in one attempt is no good in another" {
  with_relay(() => {
    _ = gather(["bob elm", "cy oak"])
    _ = open_claim("claimant")
    _ = open_claim("impostor")
    converse("bob", 1)
    expect receive("impostor") == []
    expect ask("bob", "VERDICT 2 yes") == "ERR silent"
    expect ask("impostor", "SAY 1 It's me again") == "OK"
    expect ask("bob", "VERDICT 2 yes") == "ERR silent"
    expect ask("bob", "VERDICT 1 yes") == "OK"
  })
}

test "talking to someone who has hung up doesn't count, and a new connection replaces the old" {
  with_relay(() => {
    keys = gather(["bob elm", "cy oak"])
    _ = open_claim("claimant")
    expect ask("bob", "SAY 1 Who's there?") == "OK"
    close("bob")
    expect receive("claimant").last() == "* CALL 1 away"
    expect ask("claimant", "SAY 1 It's me") == "ERR away"
    expect send("bob", "FRIEND ann bob {keys[0]} bob-phone") == ["OK", "* CALL 1 here"]
    expect ask("bob", "VERDICT 1 yes") == "ERR silent"

    expect ask("laptop", "FRIEND ann bob {keys[0]} bob-laptop") == "OK"
    expect receive("bob") == ["ERR replaced"]
    expect ask("claimant", "SAY 1 It's me") == "OK"
    expect receive("laptop") == ["* FROM 1 It's me", "* VERDICT 1 wanted"]
  })
}

test "a friend who stops reading holds up nobody else" {
  with_relay(() => {
    _ = gather(["bob elm", "cy oak"])
    _ = open_claim("claimant")
    replies = List.filled_by(100, _ => ask("claimant", "SAY 1 {"a".repeat(2_000)}"))
    expect replies.first() == "OK" and replies.last() == "ERR later"
    vouch("cy", 2)
  })
}

test "when a friend doesn't answer in half an hour, another is asked" {
  with_relay(() => {
    _ = gather(["bob elm", "cy oak", "di ash"])
    _ = open_claim("claimant")
    vouch("bob", 1)
    pass(29m)
    expect receive("di") == ["* CALL 1 unasked"]
    pass(1m)
    expect receive("di") == ["* CALL 1 here"]
    vouch("cy", 2)
    expect receive("ann").last() is some(line) and line.starts_with("* ATTEMPT 1 waiting until ")
  })
}
