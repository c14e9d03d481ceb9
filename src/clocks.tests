// A wrong clock or a pause never shortens a wait, and never lengthens a later one.
import server/scenarios { close, kill, main_host, move_clock, start, wait }
import ./scene {
  ask, date, gather, key_in, open_claim, pass, receive, sign_in_team, time_in, vouch, with_flags,
}

with scenarios

const year = 8_760h

// Starts the scene just as attempt 1 on ann's account begins to wait.
fn with_wait(length: Duration, scene: fn()) {
  with_flags("--half-after 0s --full-after 0s --wait {length}", () => {
    _ = gather(["bob elm", "cy oak", "di ash"])
    _ = open_claim("claimant")
    vouch("bob", 1)
    vouch("cy", 2)
    scene()
  })
}

// Kills the relay, and starts it again with its clock this far on.
fn restart(clock_change: Duration = 0s) {
  kill()
  move_clock(clock_change)
  start([])
  close("team")
  sign_in_team()
}

fn pause(length: Duration) {
  main_host().pause(length)
  wait(length)
}

// Takes a new account's first attempt as far as its last vouch, which `begin_wait` gives.
fn prepare(account: Str) {
  key = key_in(ask("team", "ENROLL {account}"))
  expect ask(account, "OWNER {account} {key}") == "OK"
  for name in ["al", "bo"] {
    invitation = key_in(ask(account, "ADD {name} {name}-flat"))
    own = key_in(ask("{account} {name} joins", "JOIN {account} {name} {invitation}"))
    expect ask("{account} {name}", "FRIEND {account} {name} {own} {name}-phone") == "OK"
  }

  _ = key_in(ask("{account} claims", "CLAIM {account} call me"))
  for seat, name in ["al", "bo"] {
    expect ask("{account} {name}", "SAY 1 Hello") == "OK"
    expect ask("{account} claims", "SAY {seat + 1} Hello") == "OK"
  }

  expect ask("{account} al", "VERDICT 1 yes") == "OK"
}

fn begin_wait(account: Str) { expect ask("{account} bo", "VERDICT 1 yes") == "OK" }

fn expect_early() { expect ask("team", "APPROVE ann 1 restore") == "ERR early" }

test "a slow clock at the start, which is then put right, doesn't skip the wait" {
  with_wait(72h, () => {
    behind = each(year, 72h)
    pass(1m)
    restart(96h - behind)
    wait(5s)
    move_clock(behind)
    expect_early()
    pass(71h + 58m)
    expect_early()
    pass(4m - 10s)
    expect receive("team") == ["* RECOMMENDED ann 1 restore"]
  })
}

type Upset = paused | set_forward | set_back

test "a pause or a clock change leaves the owner the rest of the wait, even after a crash" {
  with_wait(10m, () => {
    pass(1m)
    match each(Upset.all) {
      :paused => pause(20m)
      :set_forward => move_clock(20m)
      :set_back => move_clock(-24h)
    }

    expect_early()
    if each(false, true) {
      wait(5s)
      restart()
      expect_early()
    }

    pass(8m)
    expect_early()
    pass(5m - 15s)
    expect receive("team") == ["* RECOMMENDED ann 1 restore"]
  })
}

test "a fast clock at the start, which is then put right, doesn't lengthen later waits" {
  with_wait(10m, () => {
    restart(8h)
    wait(5s)
    move_clock(-8h)
    nine = date()
    prepare("zed")
    wait(nine + 2m - date())
    begin_wait("zed")
    expect nine + 12m <= time_in(receive("zed").last()) < nine + 12m + 1s

    wait(nine + 9m - date())
    expect_early()
    wait(nine + 13m - date())
    expect receive("team") == ["* RECOMMENDED ann 1 restore", "* RECOMMENDED zed 1 restore"]
  })
}
