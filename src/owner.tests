import server/scenarios { close, write_bytes }
import ./scene {
  ask, enroll_ann, key_in, name_friends, open_claim, receive, with_attempt, with_relay,
}

with scenarios

// The list of friends, with just their circles and ties.
fn friends() -> List<Text> {
  ask("ann", "FRIENDS").lines()[1..].map(line => {
    fields = line.words().list()
    "{fields[0]} {fields[4..].join(" ")}"
  })
}

test "the owner names friends, and sees which of them count as one" {
  with_relay(() => {
    _ = enroll_ann()
    for friend in ["bob elm", "cy oak", "di oak"] { _ = key_in(ask("ann", "ADD {friend}")) }
    for line in ["DEVICE bob tablet", "DEVICE di tablet", "DEVICE di tablet"] {
      expect ask("ann", line) == "OK"
    }

    expect friends() == [
      "bob circle bob household elm device 1",
      "cy circle bob household oak",
      "di circle bob household oak device 1",
    ]

    expect ask("ann", "REMOVE di") == "OK 0"
    expect friends() == ["bob circle bob household elm device 1", "cy circle cy household oak"]
    expect ask("ann", "REMOVE di") == "ERR missing"
    expect ask("ann", "HOUSEHOLD di elm") == "ERR missing"
    expect ask("ann", "ADD bob ash") == "ERR exists"
  })
}

test "an account has at most 16 friends, with 48 ties each" {
  with_relay(() => {
    _ = enroll_ann()
    for i in 0..16 { _ = key_in(ask("ann", "ADD friend-{i} home")) }
    expect ask("ann", "ADD bob home") == "ERR full"
    for i in 1..48 { expect ask("ann", "DEVICE friend-0 phone-{i}") == "OK" }
    expect ask("ann", "DEVICE friend-0 tablet") == "ERR full"
  })
}

test "words after OBJECT are ignored, though not after another request" {
  with_attempt(scene: _ => {
    expect ask("ann", "FRIENDS please") == "ERR args"
    expect ask("ann", "OBJECT that is not me") == "OK 1"
    expect receive("claimant").last() == "* ATTEMPT 1 ended objected"
  })
}

test "a key is only good for its own account and role" {
  with_relay(() => {
    key = enroll_ann()
    _ = key_in(ask("team", "ENROLL zed"))
    for greeting in ["OWNER zed {key}", "OWNER nobody {key}", "OWNER ann guess", "TEAM {key}"] {
      expect ask(greeting, greeting) == "ERR denied"
    }

    expect ask("ann", "ENROLL yan") == "ERR unknown"
    expect ask("team", "ADD bob elm") == "ERR unknown"
  })
}

test "enrolling again signs the owner out, and is refused once there's a friend" {
  with_relay(() => {
    _ = enroll_ann()
    key = key_in(ask("team", "ENROLL ann"))
    reply = write_bytes("ann", "ADD eve cave\n", 1s)
    expect reply.bytes() == "ERR denied\n" and reply.is_closed()

    expect ask("again", "OWNER ann {key}") == "OK"
    _ = key_in(ask("again", "ADD bob elm"))
    expect ask("team", "ENROLL ann") == "ERR exists"
  })
}

test "an account that's enrolled again can be claimed while its earlier attempts are still kept" {
  with_relay(() => {
    _ = enroll_ann()
    _ = name_friends(["bob elm", "cy oak"])
    _ = open_claim("first")
    for name in ["bob", "cy"] { expect ask("ann", "REMOVE {name}").starts_with("OK") }
    for connection in ["ann", "bob", "cy"] { close(connection) }

    _ = enroll_ann()
    _ = name_friends(["bob elm", "cy oak"])
    expect ask("second", "CLAIM ann call me").starts_with("OK 2 ")
    expect ask("team", "REPORT ann 1").contains("stage ended superseded")
  })
}
