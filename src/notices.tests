import server/scenarios { kill, move_clock, start, wait, write_bytes }
import ./scene { ask, enroll_ann, name_friends, open_claim, pass, skip, receive, send, with_relay }

with scenarios

test "the owner hears of an attempt at once, or on signing in, and the claimant of an objection" {
  with_relay(() => {
    key = enroll_ann()
    _ = name_friends(["bob elm", "cy oak"])
    _ = open_claim("claimant")
    expect receive("ann") == ["* ATTEMPT 1 gathering"]
    expect send("laptop", "OWNER ann {key}") == ["OK", "* ATTEMPT 1 gathering"]

    expect send("laptop", "OBJECT") == ["OK 1", "* ATTEMPT 1 closed"]
    expect receive("ann") == ["* ATTEMPT 1 closed"]
    last = write_bytes("claimant", "", 1s)
    expect last.bytes().ends_with("* ATTEMPT 1 ended objected\n") and last.is_closed()
  })
}

test "an attempt lapses after a week, even across a restart, and is forgotten 90 days later" {
  with_relay(() => {
    _ = enroll_ann()
    _ = name_friends(["bob elm", "cy oak"])
    ticket = open_claim("claimant")
    kill()
    move_clock(167h)
    start([])
    expect send("back", "RESUME ann 1 {ticket}").has("* ATTEMPT 1 gathering")
    pass(1h)
    expect receive("back").has("* ATTEMPT 1 ended lapsed")

    skip(2_159h)
    expect send("late", "RESUME ann 1 {ticket}") == ["OK", "* ATTEMPT 1 ended lapsed"]
    pass(1h)
    expect ask("too late", "RESUME ann 1 {ticket}") == "ERR denied"
  })
}
