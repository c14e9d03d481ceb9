// When an invitation works, and from when a friend counts.
import time
import server/scenarios { checkpoint, move_clock }
import ./scene {
  accept_invitation, ask, befriend, enroll_ann, invite, no_probation, report, send, sign_in,
  with_flags, with_relay,
}

with scenarios

const at_once = "{no_probation} --wait 2s"

// Returns the words of a friend's line in the owner's list.
fn listed(name: Str) -> List<Text> {
  list = ask("ann", "FRIENDS")
  line = list.lines().first_where(each => each.starts_with("{name} ")) else panic("they're listed")
  line.words().map(word => copy word)
}

test "whoever finds two old invitations can't claim the account, or join with them" {
  with_relay(() => {
    _ = enroll_ann()
    invitations = [invite("bob elm"), invite("cy oak")]
    move_clock(720h)
    expect ask("thief", "CLAIM ann hello") == "ERR few"
    for seat, name in ["bob", "cy"] {
      expect ask(name, "JOIN ann {name} {invitations[seat]}") == "ERR denied"
    }
  })
}

test "a claim needs friends who have signed in, and not just joined" {
  with_flags(at_once, () => {
    _ = enroll_ann()
    (for_bob, for_cy) = (invite("bob elm"), invite("cy oak"))
    expect ask("first", "CLAIM ann hello") == "ERR few"
    (bob_key, cy_key) = (accept_invitation("bob", for_bob), accept_invitation("cy", for_cy))
    expect ask("second", "CLAIM ann hello") == "ERR few"
    sign_in("bob", bob_key)
    sign_in("cy", cy_key)
    expect ask("third", "CLAIM ann hello").starts_with("OK 1 ")
  })
}

test "a friend who first signs in during an attempt has no say in it" {
  with_flags(at_once, () => {
    _ = enroll_ann()
    invitation = invite("bob elm")
    for friend in ["cy oak", "di ash"] { befriend(friend) }
    expect send("claimant", "CLAIM ann hello")[1..]
      == ["* ATTEMPT 1 gathering", "* CALL 2 here", "* CALL 3 here"]

    sign_in("bob", accept_invitation("bob", invitation))
    expect ask("bob", "VERDICT 1 yes") == "ERR closed"
    expect report().has("friend bob 0 wasn't asked (hadn't signed in when the attempt opened)")
  })
}

test "an invitation lasts 7 days, and a friend's age counts from their first sign-in" {
  with_relay(() => {
    _ = enroll_ann()
    (for_bob, for_cy, for_di) = (invite("bob elm"), invite("cy oak"), invite("di ash"))
    move_clock(144h)
    sign_in("bob", accept_invitation("bob", for_bob))
    sign_in("cy", accept_invitation("cy", for_cy))
    expect listed("di")[..3] == ["di", "invited", "named"]

    move_clock(24h)
    expect ask("di", "JOIN ann di {for_di}") == "ERR denied"
    expect listed("di")[..3] == ["di", "expired", "named"]

    move_clock(552h)
    expect ask("on day 30", "CLAIM ann hello") == "ERR few"
    move_clock(144h)
    expect ask("on day 36", "CLAIM ann hello").starts_with("OK 1 ")
  })
}

test "a key outlasts its invitation, and a friend who is added again gets a fresh one" {
  with_relay(() => {
    _ = enroll_ann()
    key = accept_invitation("bob", invite("bob elm"))
    _ = invite("cy oak")
    move_clock(720h)
    expect listed("bob")[1] == "expired"

    first = Moment.from_ms(checkpoint().at)
    sign_in("bob", key)
    move_clock(1h)
    expect ask("laptop", "FRIEND ann bob {key} bob-laptop") == "OK"
    [_, "joined", joined, "named", ..] = listed("bob") else panic("bob has joined")
    expect time.parse(joined) is some(at) and first <= at < first + 1s

    expect ask("ann", "REMOVE cy") == "OK 0"
    befriend("cy oak")
  })
}
