import server/scenarios
import ./scene { accept_invitation, ask, enroll_ann, invite, name_friends, with_relay }

with scenarios

test "an invitation is traded for a key, and is spent once that key is used" {
  with_relay(() => {
    _ = enroll_ann()
    invitation = invite("bob elm")
    _ = invite("cy oak")
    lost_key = accept_invitation("bob", invitation)
    key = accept_invitation("bob", invitation)
    expect ask("ann", "FRIENDS").contains("bob invited")
    expect ask("bob", "FRIEND ann bob {key} phone") == "OK"
    expect ask("ann", "FRIENDS").contains("bob joined")

    for line in [
      "JOIN ann bob {invitation}",
      "JOIN ann cy {invitation}",
      "JOIN zed bob {invitation}",
      "FRIEND ann bob {invitation} phone",
      "FRIEND ann bob {lost_key} phone",
      "FRIEND ann cy {key} phone",
      "OWNER ann {key}",
    ] {
      expect ask(line, line) == "ERR denied"
    }
  })
}

test "friends who have ever dialed in from the same device count as one" {
  with_relay(() => {
    _ = enroll_ann()
    keys = name_friends(["bob elm", "cy oak"])
    expect ask("bob's tablet", "FRIEND ann bob {keys[0]} tablet") == "OK"
    expect ask("bob again", "FRIEND ann bob {keys[0]} phone") == "OK"
    expect ask("cy's tablet", "FRIEND ann cy {keys[1]} tablet") == "OK"
    expect ask("claimant", "CLAIM ann call me") == "ERR few"
  })
}

test "a friend can't use so many devices that the owner can't declare one" {
  with_relay(() => {
    _ = enroll_ann()
    key = accept_invitation("bob", invite("bob elm"))
    for i in 1..32 {
      expect ask("bob {i}", "FRIEND ann bob {key} phone-{i}") == "OK"
    }

    expect ask("new", "FRIEND ann bob {key} tablet") == "ERR full"
    expect ask("known", "FRIEND ann bob {key} phone-1") == "OK"
    expect ask("ann", "DEVICE bob tablet") == "OK"
  })
}

test "a friend who is removed is signed out, even if the name is used again" {
  with_relay(() => {
    _ = enroll_ann()
    key = accept_invitation("bob", invite("bob elm"))
    expect ask("bob", "FRIEND ann bob {key} phone") == "OK"
    expect ask("ann", "REMOVE bob") == "OK 0"
    _ = accept_invitation("bob", invite("bob elm"))
    expect ask("bob", "VERDICT 1 no") == "ERR denied"
  })
}
