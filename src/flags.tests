// Each flag of the policy, at a value that isn't its default.
import server/scenarios { kill, start }
import ./scene {
  ask, befriend, enroll_ann, gather, is_waiting, open_claim, pass, receive, reconnect_team, report,
  vouch, with_flags,
}

with scenarios

test "with --needed 3, two independent friends aren't enough" {
  set_time_limit(120s)
  with_flags("--needed 3", () => {
    _ = gather(["bob elm", "cy oak", "di ash"])
    _ = open_claim("claimant")
    vouch("bob", 1)
    vouch("cy", 2)
    pass(72h)
    expect report().has("stage gathering") and report().has("support 200 of the 300 points needed")
    vouch("di", 3)
    expect is_waiting()

    expect ask("ann", "REMOVE di") == "OK 1"
    expect ask("again", "CLAIM ann call me") == "ERR few"
  })
}

test "--patience says when another friend is asked, and --wait when the team is told" {
  set_time_limit(120s)
  with_flags("--patience 5m --wait 100h", () => {
    _ = gather(["bob elm", "cy oak", "di ash"])
    _ = open_claim("claimant")
    vouch("bob", 1)
    pass(4m)
    expect receive("di") == ["* CALL 1 unasked"]
    pass(1m)
    expect receive("di") == ["* CALL 1 here"]

    vouch("di", 3)
    pass(100h - 1m)
    expect receive("team") == []
    pass(1m)
    expect receive("team") == ["* RECOMMENDED ann 1 restore"]
  })
}

test "--half-after and --full-after say how long a new friend counts for less" {
  with_flags("--half-after 1h --full-after 3h", () => {
    _ = enroll_ann()
    for (name, time) in [("bob", 0s), ("cy", 2m), ("di", 118m), ("ed", 2m), ("flo", 59m)] {
      befriend("{name} {name}-flat")
      pass(time)
    }

    _ = open_claim("claimant")
    expect report().filter(line => line.starts_with("friend ")) == [
      "friend bob 0 was asked, and hasn't given a verdict",
      "friend cy 0 was asked, and hasn't given a verdict",
      "friend di 0 wasn't asked (named recently, so counts for half)",
      "friend ed 0 wasn't asked (named recently, so counts for half)",
      "friend flo 0 wasn't asked (named too recently to count)",
    ]
  })
}

test "an attempt keeps its flags when the relay is restarted with others" {
  set_time_limit(120s)
  with_flags("--needed 3 --wait 100h", () => {
    _ = gather(["bob elm", "cy oak", "di ash"])
    _ = open_claim("claimant")
    for index, name in ["bob", "cy", "di"] { vouch(name, index + 1) }
    kill()
    start(["--listen", "127.0.0.1:8090", "--wait", "1h"])
    reconnect_team()

    _ = open_claim("second")
    expect report(2).has("support 0 of the 200 points needed")
    pass(100h - 1m)
    expect is_waiting() and report().has("support 300 of the 300 points needed")
    pass(1m)
    expect report().has("stage recommended")
  })
}
