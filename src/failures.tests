// What the relay has confirmed has to hold through crashes, a bad disk and races.
import tasks
import server/scenarios { power_loss, set_disk_fault, start }
import ./scene {
  ask, converse, gather, is_waiting, open_claim, pass, reconnect_team, report, start_after,
  two_friends, vouch, with_flags, with_relay, with_wait,
}

with scenarios

test "whatever fails, a confirmed objection is kept" {
  with_wait("--wait 1m", two_friends, _ => {
    reply = simulate(() => ask("ann", "OBJECT"))
    pass(1m)
    reconnect_team()
    lines = report()
    expect lines.has("stage ended objected") or (lines.has("stage recommended") and reply != "OK 1")
  })
}

test "whatever fails, a confirmed withdrawal is kept" {
  with_wait("--wait 1m", two_friends, _ => {
    reply = simulate(() => ask("claimant", "WITHDRAW"))
    pass(1m)
    reconnect_team()
    lines = report()
    expect lines.has("stage ended withdrawn") or (lines.has("stage recommended") and reply != "OK")
  })
}

test "whatever fails, the account changes hands exactly if the approval is saved" {
  with_wait("--wait 1m", two_friends, opened => {
    pass(1m)
    reply = simulate(() => ask("team", "APPROVE ann 1 restore"))
    reconnect_team()
    is_approved = report().has("stage ended approved")
    expect is_approved or reply != "OK"
    expect (ask("recovered", "OWNER ann {opened.ticket}") == "OK") == is_approved
  })
}

// This fault fails every write, even one to the space that the store reserves for objections.
// full_store.tests has a disk that's merely full.
test "an objection that can't be saved isn't confirmed, and can be sent again" {
  with_relay(() => {
    key = scene.enroll_ann()
    _ = scene.name_friends(["bob elm", "cy oak"])
    _ = open_claim("claimant")
    set_disk_fault(:full)
    expect ask("impostor", "CLAIM ann call me") == "ERR down"
    expect ask("laptop", "OWNER ann {key}") == "OK"
    expect ask("laptop", "OBJECT") == "ERR down"
    set_disk_fault(:ok)
    expect ask("ann", "OBJECT") == "OK 1"
    expect report().has("stage ended objected")
  })
}

test "conversations, vouches and the wait outlast a power failure" {
  set_time_limit(120s)
  with_relay(() => {
    keys = gather(["bob elm", "cy oak"])
    _ = open_claim("claimant")
    vouch("bob", 1)
    converse("cy", 2)
    power_loss()
    start([])
    expect scene.send("cy again", "FRIEND ann cy {keys[1]} cy-phone")
      == ["OK", "* CALL 1 away", "* VERDICT 1 wanted"]
    expect ask("cy again", "VERDICT 1 yes") == "OK"

    power_loss()
    start_after(72h)
    pass(72h - 1m)
    expect is_waiting()
    pass(1m)
    expect report().has("stage recommended")
  })
}

test "when the last vouch and an objection come at once, the objection stands" {
  with_flags("--wait 2s", () => {
    _ = gather(["bob elm", "cy oak"])
    _ = open_claim("claimant")
    vouch("bob", 1)
    converse("cy", 2)
    (verdict, objection) = simulate(
      only: [],
      () => tasks.all(() => ask("cy", "VERDICT 1 yes"), () => ask("ann", "OBJECT")),
    )
    expect verdict is "OK" | "ERR ended" and objection == "OK 1"
    pass(2s)
    expect report().has("stage ended objected")
  })
}

test "friends who talk and vouch at the same time are each heard and counted" {
  with_relay(() => {
    names: List<Text> = ["bob", "cy"]
    _ = gather(["bob elm", "cy oak"])
    _ = open_claim("claimant")
    simulate(only: [], () => {
      _ = tasks.map(names, name => ask(name, "SAY 1 This is {name}"))
      expect scene.receive("claimant").sorted() == ["* FROM 1 This is bob", "* FROM 2 This is cy"]
      expect ask("claimant", "SAY 1 Hello\nSAY 2 Hello") == "OK\nOK"
      expect tasks.map(names, name => ask(name, "VERDICT 1 yes")) == ["OK", "OK"]
    })

    expect report().has("support 200 of the 200 points needed")
  })
}
