// Connections, signing in, and what survives a failure.
import tasks
import server/scenarios {
  checkpoint, close, count_writes_containing, power_loss, send_sigterm, start, write_bytes,
}
import ./scene { ask, key_in, sign_in_team, with_relay }

with scenarios

test "an account is enrolled once, and outlasts a power failure" {
  with_relay(() => {
    key = key_in(ask("team", "ENROLL ann"))
    expect key.size == 32
    expect count_writes_containing(key) == 0

    power_loss()
    start([])
    close("team")
    sign_in_team()
    expect ask("team", "ENROLL ann") == "ERR exists"
  })
}

test "a bad greeting closes the connection, and the lines after it aren't run" {
  with_relay(() => {
    for (line, refusal) in [("HELLO", "unknown"), ("TEAM", "args"), ("TEAM guess", "denied")] {
      reply = write_bytes(refusal, "{line}\nENROLL ann\n", 1s)
      expect reply.bytes() == "ERR {refusal}\n"
      expect reply.is_closed()
    }
  })
}

test "a bad request is told why, and only an overlong one closes the connection" {
  with_relay(() => {
    expect ask("team", "") == "ERR unknown"
    expect ask("team", "ENROLL") == "ERR args"
    expect ask("team", "ENROLL Ann") == "ERR bad"

    reply = write_bytes("team", "{"a".repeat(3_000)}\n", 1s)
    expect reply.bytes() == "ERR long\n"
    expect reply.is_closed()
  })
}

test "a shutdown doesn't wait for an idle client" {
  with_relay(() => {
    since = checkpoint()
    send_sigterm()
    expect since.exit_codes() == [0]
    expect checkpoint().at - since.at < 1_000
  })
}
