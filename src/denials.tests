// A friend's "no" counts in every attempt on the account.
import server/scenarios
import ./scene {
  ask, gather, no_probation, open_claim, pass, receive, report, skip, vouch, with_flags,
}

with scenarios

const at_once = "{no_probation} --wait 2s"

test "claiming again doesn't wash away a no" {
  with_flags(at_once, () => {
    _ = gather(["bob elm", "cy oak", "di ash"])
    _ = open_claim("first try")
    expect ask("cy", "VERDICT 1 no") == "OK"

    _ = open_claim("claimant")
    expect ask("cy", "VERDICT 2 unsure") == "OK"
    vouch("bob", 1, attempt: 2)
    vouch("di", 3, attempt: 2)
    pass(2s)
    expect receive("team") == ["* RECOMMENDED ann 2 investigate"]
    expect report(2).last_items(2) == [
      "denied by cy in attempt 1",
      "history 1 other attempt, 0 stopped by the owner, 1 denied by a friend",
    ]

    expect ask("team", "APPROVE ann 2 restore") == "ERR changed"
    expect ask("team", "APPROVE ann 2 investigate") == "OK"
  })
}

test "a no in a later attempt changes a recommendation at once, and only the team is told" {
  with_flags(at_once, () => {
    _ = gather(["bob elm", "cy oak"])
    _ = open_claim("claimant")
    vouch("bob", 1)
    vouch("cy", 2)
    pass(2s)
    expect receive("team") == ["* RECOMMENDED ann 1 restore"]
    _ = receive("claimant")

    _ = open_claim("impostor")
    expect ask("bob", "VERDICT 2 no") == "OK"
    expect receive("team") == ["* RECOMMENDED ann 1 investigate"]
    expect report().has("support 200 of the 200 points needed")
    expect receive("claimant") == []

    // The relay forgets attempt 2 90 days after it has ended, and the no along with it.
    skip(2_159h)
    expect receive("team") == []
    pass(1h)
    expect receive("team") == ["* RECOMMENDED ann 1 restore"]
  })
}
