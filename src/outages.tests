// Time that the relay is down doesn't count toward a wait.
import server/scenarios {
  DiskFault, close, kill, main_host, move_clock, power_loss, send_sigterm, set_disk_fault,
  stored_rows, wait, write_bytes,
}
import ./scene {
  ask, date, fill_disk, open_claim, pass, receive, reconnect_team, reserve_size, send, sign_in,
  skip, start_after, three_friends, time_in, two_friends, waiting_until, with_wait,
}

with scenarios

test "an outage that outlasts the wait leaves the owner the rest of it" {
  with_wait("--wait 10m", two_friends, opened => {
    noon = time_in(receive("ann").last()) - 10m
    wait(noon + 4m - date())
    kill()
    start_after(56m)

    until = time_in(send("laptop", "OWNER ann {opened.owner_key}").last())
    expect noon + 66m <= until <= noon + 67m
    wait(noon + 65m - date())
    expect ask("team", "APPROVE ann 1 restore") == "ERR early"
    wait(until - date())
    expect receive("team") == ["* RECOMMENDED ann 1 restore"]
  })
}

fn expect_recommended_at(until: Moment) {
  pass(until - date() - 5s)
  expect ask("team", "APPROVE ann 1 restore") == "ERR early"
  wait(2s)
  expect receive("team") == ["* RECOMMENDED ann 1 restore"]
}

table Span | time: Duration {
  instant  | 0s
  seconds  | 25s
  minutes  | 4m
  hours    | 1h
}

type Stop = killed | loses_power | is_stopped
type Interruption { runs: Span, stop: Stop, is_down: Span }
type Interruptions = List<Interruption> where it.size <= 4

test "each outage adds its length to the wait, and at most a minute more" (drawn: Interruptions) {
  with_wait("--wait 5h", two_friends, _ => {
    var until = waiting_until()
    for step in drawn {
      pass(step.runs.time)
      expect waiting_until() == until
      stopped = date()
      match step.stop {
        :killed => kill()
        :loses_power => power_loss()
        :is_stopped => send_sigterm()
      }

      move_clock(step.is_down.time * 10)
      down = date() - stopped
      start_after(0s)
      later = waiting_until()
      expect down <= later - until <= down + 1m
      until = later
    }

    expect_recommended_at(until)
  })
}

test "an hour's outage adds under 61 minutes, however long after a heartbeat it begins" {
  with_wait("--wait 10m", scene: _ => {
    until = waiting_until()
    wait(until - 10m + each(29s, 59s, 85s) - date())
    kill()
    start_after(1h)
    expect until + 60m <= time_in(ask("team", "ATTEMPTS ann")) <= until + 61m
  })
}

test "after an outage, no verdict or new device brings the recommendation forward" {
  with_wait("--wait 10m", two_friends, opened => {
    kill()
    start_after(1h)
    until = waiting_until()
    expect ask("laptop", "FRIEND ann bob {opened.friend_keys[0]} bob-laptop") == "OK"
    expect ask("laptop", "VERDICT 1 yes") == "OK"
    expect waiting_until() == until
    expect_recommended_at(until)
  })
}

test "a wait that begins after an outage isn't lengthened by it, and patience ran on during it" {
  with_wait("--wait 10m", three_friends, opened => {
    ticket = open_claim("second")
    kill()
    start_after(1h)
    for connection in ["second", "bob", "di"] { close(connection) }
    expect ask("second", "RESUME ann 2 {ticket}") == "OK"
    for (name, seat) in [("bob", 0), ("di", 2)] {
      sign_in(name, opened.friend_keys[seat])
      expect ask(name, "SAY 2 Hello") == "OK" and ask("second", "SAY {seat + 1} Hello") == "OK"
      expect ask(name, "VERDICT 2 yes") == "OK"
    }

    now = date()
    expect now + 10m - 1s <= waiting_until(attempt: 2) <= now + 10m
  })
}

test "a recommendation outlasts an outage" {
  with_wait("--wait 10m", two_friends, _ => {
    pass(10m)
    kill()
    start_after(1h)
    expect ask("team", "APPROVE ann 1 restore") == "OK"
  })
}

test "the owner keeps the rest of the wait if the clock went back during the outage" {
  with_wait("--wait 10h", two_friends, _ => {
    pass(4h)
    kill()
    start_after(-1h)
    now = date()
    expect now + 6h - 5s <= waiting_until() <= now + 6h + 1m
  })
}

test "whatever fails after an outage, the owner keeps the rest of the wait" {
  set_time_limit(120s)
  with_wait("--wait 10m", two_friends, _ => {
    kill()
    start_after(1h)
    until = waiting_until()
    simulate(() => pass(40s))
    reconnect_team()
    expect waiting_until() >= until
  })
}

test "a wait doesn't end while the relay shuts down, when the owner can't dial in" {
  with_wait("--wait 10m", two_friends, _ => {
    until = waiting_until()
    pass(until - date() - 10s)

    // A client that has stopped reading holds up the shutdown.
    _ = write_bytes("ann", "FRIENDS\n".repeat(1_000), 0s)
    pass(until - date() - 5s)
    send_sigterm()
    expect date() > until
    start_after(1h)
    expect ask("team", "APPROVE ann 1 restore") == "ERR early"
  })
}

test "an outage counts on a full disk, where keeping track takes none of the reserve" {
  with_wait("--wait 10h", two_friends, opened => {
    pass(4h)
    fill_disk()
    (rows, reserve) = (stored_rows(), reserve_size())
    var until = waiting_until()
    for _ in 0..2 {
      for _ in 0..3 { pass(1h) }
      kill()
      start_after(100h)
      expect until + 100h <= waiting_until() <= date() + 10h
      until = waiting_until()
    }

    expect stored_rows() == rows and reserve_size() >= reserve
    expect ask("team", "APPROVE ann 1 restore") == "ERR early"
    if each(true, false) {
      expect ask("laptop", "OWNER ann {opened.owner_key}") == "OK"
        and ask("laptop", "OBJECT") == "OK 1"
    } else {
      main_host().edit_disk(disk => { disk.free_bytes = 1 << 30 })
      pass(2m)
      expect_recommended_at(until)
    }
  })
}

test "an objection is saved on a full disk, even as a heartbeat is refused" {
  with_wait("--wait 10h", two_friends, _ => {
    fill_disk()
    move_clock(1m)
    wait(each(0..12) * 100ms)
    expect ask("ann", "OBJECT") == "OK 1"
  })
}

test "an outage counts, and the owner can sign in, on a disk that refuses every write" {
  with_wait("--wait 10m", two_friends, opened => {
    until = waiting_until()
    set_disk_fault(:full)
    pass(1m)
    kill()
    start_after(1h)
    expect time_in(send("laptop", "OWNER ann {opened.owner_key}").last()) >= until + 1h
  })
}

test "a wait goes on while the relay can't save, but not through a clock change" {
  with_wait("--wait 10m", two_friends, _ => {
    until = waiting_until()
    set_disk_fault(each(DiskFault.full, :error))
    expect ask("ann", "ADD di ash") == "ERR down"
    pass(3m)
    jump = each(0s, 1h)
    skip(jump)
    pass(3m)
    set_disk_fault(:ok)
    pass(1m)
    expect until + jump <= waiting_until() <= until + jump + 5s
    expect_recommended_at(waiting_until())
  })
}
