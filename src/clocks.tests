// A wrong clock or a pause never shortens a wait, and never lengthens a later one.
import server/scenarios { checkpoint, kill, main_host, move_clock, start, wait }
import ./scene {
  ask, date, key_in, no_probation, pass, receive, reconnect_team, skip, start_after, time_in,
  with_flags, with_wait,
}

with scenarios

const year = 8_760h

fn pause(length: Duration) {
  main_host().pause(length)
  wait(length)
}

// Takes a new account's first attempt as far as its last vouch, which `begin_wait` gives.
fn prepare(account: Str) {
  key = key_in(ask("team", "ENROLL {account}"))
  expect ask(account, "OWNER {account} {key}") == "OK"
  for name in ["al", "bo"] {
    invitation = key_in(ask(account, "ADD {name} {name}-flat"))
    own = key_in(ask("{account} {name} joins", "JOIN {account} {name} {invitation}"))
    expect ask("{account} {name}", "FRIEND {account} {name} {own} {name}-phone") == "OK"
  }

  _ = key_in(ask("{account} claims", "CLAIM {account} call me"))
  for seat, name in ["al", "bo"] {
    expect ask("{account} {name}", "SAY 1 Hello") == "OK"
    expect ask("{account} claims", "SAY {seat + 1} Hello") == "OK"
  }

  expect ask("{account} al", "VERDICT 1 yes") == "OK"
}

fn begin_wait(account: Str) { expect ask("{account} bo", "VERDICT 1 yes") == "OK" }

fn expect_early() { expect ask("team", "APPROVE ann 1 restore") == "ERR early" }

test "a slow clock at the start, which is then put right, doesn't skip the wait" {
  set_time_limit(120s)
  with_wait("--wait 72h", scene: _ => {
    behind = each(year, 72h)
    pass(1m)
    kill()
    start_after(96h - behind)
    wait(5s)
    move_clock(behind)
    expect_early()
    pass(71h + 58m)
    expect_early()
    pass(4m - 10s)
    expect receive("team") == ["* RECOMMENDED ann 1 restore"]
  })
}

type Upset = paused | set_forward | set_back

test "a pause or a clock change leaves the owner the rest of the wait, even after a crash" {
  with_wait("--wait 10m", scene: _ => {
    pass(1m)
    match each(Upset.all) {
      :paused => pause(20m)
      :set_forward => move_clock(20m)
      :set_back => move_clock(-24h)
    }

    expect_early()
    if each(false, true) {
      wait(5s)
      kill()
      start_after(0s)
      expect_early()
    }

    pass(8m)
    expect_early()
    pass(5m - 15s)
    expect receive("team") == ["* RECOMMENDED ann 1 restore"]
  })
}

test "a fast clock at the start, which is then put right, doesn't lengthen later waits" {
  with_wait("{no_probation} --wait 10m", scene: _ => {
    kill()
    start_after(8h)
    wait(5s)
    move_clock(-8h)
    nine = date()
    prepare("zed")
    wait(nine + 2m - date())
    begin_wait("zed")
    expect nine + 12m <= time_in(receive("zed").last()) < nine + 12m + 1s

    wait(nine + 9m - date())
    expect_early()
    wait(nine + 13m - date())
    expect receive("team") == ["* RECOMMENDED ann 1 restore", "* RECOMMENDED zed 1 restore"]
  })
}

test "a short wait that begins after a long one ends first, and on time" {
  with_wait("{no_probation} --wait 10m", scene: _ => {
    kill()
    start([
      "--listen", "127.0.0.1:8090", "--half-after", "0s", "--full-after", "0s", "--wait", "1m",
    ])
    reconnect_team()
    prepare("zed")
    begin_wait("zed")
    wait(59s)
    expect receive("team") == []
    wait(1s)
    expect receive("team") == ["* RECOMMENDED zed 1 restore"]
    expect_early()
  })
}

table Shift  | by: Duration {
  far_on     | year
  far_back   | -year
  just_on    | 61s
  just_back  | -61s
  hours_on   | 8h
  not_at_all | 0s
}

type Step =
  | clock_is_set(Shift)
  | restarts(Shift)
  | is_paused(for_long: Bool)
  | runs(for_long: Bool)
  | wait_begins

type Steps = List<Step> where it.size <= 7

const drawn_wait = 4m

// A wait, timed from outside the relay. It has to be over by `latest`.
data Timed { account: Text, began: Duration, latest: Duration, is_over: Bool = false }

type Observer { waits: List<Timed> = [], paused: Duration = 0s }

// Returns how long the relay has really been running, whatever its clock says.
fn Observer.running_time(self) -> Duration { Duration.from_ms(checkpoint().since) - @paused }

fn Observer.check(edit self) {
  for i in 0..@waits.size {
    (timed, asked) = (copy @waits[i], @running_time())
    is_over = ask("team", "ATTEMPTS {timed.account}") == "OK 1\n1 recommended"
    expect if is_over { @running_time() >= timed.began + drawn_wait } else { asked < timed.latest }
    expect is_over or not timed.is_over
    @waits[i].is_over = is_over
  }
}

fn Observer.step(edit self, step: Step) {
  match step {
    :clock_is_set(shift) => move_clock(shift.by)
    :restarts(shift) => {
      kill()
      start_after(shift.by)
    }
    :is_paused(for_long) => {
      length = if for_long { 9m } else { 61s }
      pause(length)
      @paused += length
    }
    :runs(for_long) => return wait(if for_long { 100s } else { 5s })
    :wait_begins => {
      account = "user-{@waits.size}"
      prepare(account)
      (began, earliest) = (@running_time(), date() + drawn_wait)
      begin_wait(account)
      expect earliest <= time_in(receive(account).last()) < earliest + 1s
      return @waits.push(Timed { account, began, latest: began + drawn_wait + 1s })
    }
  }

  // Each wait may start again, and take a minute longer than that.
  latest = @running_time() + drawn_wait + 1m
  for edit timed in @waits { timed.latest = latest }
}

const fast_then_slow: List<Step> = [
  :restarts(:hours_on),
  :clock_is_set(:far_back),
  :wait_begins,
  :runs(true),
  :is_paused(false),
  :clock_is_set(:just_on),
  :wait_begins,
]

test "whatever the clock does, each wait gets its time with the relay running" (drawn: Steps) {
  steps: List<Step> = each(drawn, fast_then_slow)
  with_flags("{no_probation} --wait {drawn_wait}", () => {
    var observer = Observer {}
    observer.step(:wait_begins)
    for step in steps {
      observer.step(step)
      observer.check()
    }

    while not observer.waits.all(timed => timed.is_over) {
      wait(5s)
      observer.check()
    }
  })
}

test "the owner is told the new end of the wait when the clock is set" {
  with_wait("--wait 10m", scene: _ => {
    until = time_in(receive("ann").last())
    jump = each(20m, -24h)
    skip(jump)
    expect until + jump <= time_in(receive("ann").last()) <= until + jump + 1s
    pass(1m)
    expect receive("ann") == []
  })
}

test "a recommendation stands when the clock is set, and a clock change of 50 seconds counts" {
  with_wait("--wait 1m", scene: _ => {
    skip(50s)
    pass(5s)
    expect receive("team") == ["* RECOMMENDED ann 1 restore"]
    skip(each(year, -year))
    expect ask("team", "APPROVE ann 1 restore") == "OK"
  })
}
