// Connections, signing in, and what survives a failure.
import tasks
import server/scenarios {
  checkpoint, close, count_writes_containing, power_loss, send_sigterm, start, write_bytes,
}
import ./scene { ask, enroll_ann, key_in, report, with_attempt, with_relay }

with scenarios

test "an account and its friends outlast a power failure, and no key is saved" {
  with_relay(() => {
    key = enroll_ann()
    invitation = key_in(ask("ann", "ADD bob elm-street"))
    expect count_writes_containing("elm-street") > 0
    expect count_writes_containing(key) == 0 and count_writes_containing(invitation) == 0

    power_loss()
    start([])
    expect ask("later", "OWNER ann {key}") == "OK"
    expect ask("later", "FRIENDS").starts_with("OK 1\nbob ")
  })
}

test "a bad greeting closes the connection, and the lines after it aren't run" {
  with_relay(() => {
    for (line, refusal) in [("HELLO", "unknown"), ("TEAM", "args"), ("TEAM guess", "denied")] {
      reply = write_bytes(refusal, "{line}\nENROLL ann\n", 1s)
      expect reply.bytes() == "ERR {refusal}\n"
      expect reply.is_closed()
    }
  })
}

test "a bad request is told why, and only an overlong one closes the connection" {
  with_relay(() => {
    expect ask("team", "") == "ERR unknown"
    expect ask("team", "ENROLL") == "ERR args"
    expect ask("team", "ENROLL Ann") == "ERR bad"

    reply = write_bytes("team", "{"a".repeat(3_000)}\n", 1s)
    expect reply.bytes() == "ERR long\n"
    expect reply.is_closed()
  })
}

test "a name may have 64 bytes and a contact 256, and no more" {
  with_attempt(scene: _ => {
    _ = key_in(ask("team", "ENROLL {"a".repeat(64)}"))
    expect ask("team", "ENROLL {"a".repeat(65)}") == "ERR bad"

    contact = "é".repeat(128)
    expect ask("longest", "CLAIM ann {contact}").starts_with("OK 2 ")
    expect report(2).has("contact {contact}")
    reply = write_bytes("too long", "CLAIM ann {contact}a\n", 1s)
    expect reply.bytes() == "ERR bad\n" and reply.is_closed()
  })
}

test "a shutdown doesn't wait for an idle client" {
  with_relay(() => {
    since = checkpoint()
    send_sigterm()
    expect since.exit_codes() == [0]
    expect checkpoint().at - since.at < 1_000
  })
}
