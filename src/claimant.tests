import codec
import tasks
import server/scenarios
import ./accounts { Account, Friend }
import ./scene { ask, befriend, enroll_ann, name_friends, open_claim, with_relay }

with scenarios

test "a claim is refused if it couldn't succeed" {
  with_relay(() => {
    _ = enroll_ann()
    _ = name_friends(["bob elm", "cy elm"])
    befriend("di oak")
    for (line, refusal) in [
      ("CLAIM zed call me", "missing"),
      ("CLAIM ann", "args"),
      ("CLAIM ann call\rme", "bad"),
      ("CLAIM ann call me", "few"),
    ] {
      expect ask(refusal, line) == "ERR {refusal}"
    }
  })
}

test "a claimant comes back with the ticket, which is good for nothing else" {
  with_relay(() => {
    _ = enroll_ann()
    _ = name_friends(["bob elm", "cy oak"])
    ticket = open_claim("first")
    _ = open_claim("second")
    expect ask("back", "RESUME ann 1 {ticket}") == "OK"
    expect ask("back", "OBJECT") == "ERR unknown"
    for line in ["RESUME ann 2 {ticket}", "RESUME ann 3 {ticket}", "OWNER ann {ticket}"] {
      expect ask(line, line) == "ERR denied"
    }
  })
}

test "an objection, or a change of friends, stops every open attempt" {
  with_relay(() => {
    _ = enroll_ann()
    _ = name_friends(["bob elm", "cy oak"])
    for connection in ["first", "second"] { _ = open_claim(connection) }
    expect ask("ann", each("OBJECT", "ADD di ash", "REMOVE cy")).starts_with("OK 2")
    expect ask("ann", "OBJECT") == "OK 0"
  })
}

test "of five claims at once from one address, three are opened" {
  with_relay(() => {
    _ = enroll_ann()
    _ = name_friends(["bob elm", "cy oak"])
    replies = simulate(only: [], () => tasks.map_index(5, i => ask("c{i}", "CLAIM ann call me")))
    expect replies.map(reply => reply.first_bytes(4)).sorted()
      == ["ERR ", "ERR ", "OK 1", "OK 2", "OK 3"]
    expect replies.count(reply => reply == "ERR full") == 2
  })
}

test "an address that tries too many accounts has to wait" {
  with_relay(() => {
    for i in 0..60 {
      expect ask("c{i}", "CLAIM guess-{i} call me") == "ERR missing"
    }

    expect ask("last", "CLAIM ann call me") == "ERR later"
  })
}

fn two_friends() -> List<Friend> {
  ["bob", "cy"].map(name => Friend {
    name,
    named: Moment.epoch(),
    ties: [:household(name)],
    invitation: none,
    joined: Moment.epoch(),
  })
}

// Enrolling an account again used to reset its count, and stores from then may still be in use.
test "an account whose count is behind its kept attempts can still be claimed" {
  friends = two_friends()
  var state = State {}
  for number in 1..=3 {
    state.accounts.put("ann", Account { owner_key: access_keys.hash("owner"), friends })
    applicant = Applicant { ticket: access_keys.hash("{number}"), contact: "me", source: "here" }
    expect open_case(edit state, "ann", applicant, Policy {}, Moment.epoch() + 720h)
      == ("ann", number)
  }
}

test "a claimant's code is six digits that never change, and nobody else is told them" {
  with_relay(() => {
    _ = scene.gather(["bob elm", "cy oak", "di ash"])
    since = scenarios.checkpoint()
    ticket = open_claim("claimant")
    others: List<Text> = ["ann", "bob", "cy", "di", "team"]
    for other in others { _ = scene.receive(other) }

    code = scene.ask_code()
    expect code.size == 6 and code.bytes.all(c => c.is_digit())
    for other in others {
      expect scene.receive(other) == [] and ask(other, "CODE") == "ERR unknown"
    }

    expect ask("claimant", "CODE 1") == "ERR args"
    expect not ask("team", "REPORT ann 1").contains(code) and not since.was_logged(code)

    scene.vouch("bob", 1)
    scenarios.power_loss()
    scenarios.start([])
    expect ask("back", "RESUME ann 1 {ticket}") == "OK" and scene.ask_code("back") == code
  })
}

test "a ticket is drawn again if an open attempt has its code" {
  var state = State {}
  state.accounts.put("ann", Account {
    owner_key: access_keys.hash("owner"),
    friends: two_friends(),
  })

  (first, second) = (List.filled(16, u8(1)), List.filled(16, u8(2)))
  ticket = access_keys.hash(codec.hex(first))
  applicant = Applicant { ticket, contact: "me", source: "here" }
  _ = open_case(edit state, "ann", applicant, Policy {}, Moment.epoch() + 720h)

  for bytes in [first, second] { Random.bytes.answer_next(bytes) }
  expect draw_ticket(state, "ann") == codec.hex(second)
}
