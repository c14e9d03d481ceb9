// Moves attempts along as time passes. Deadlines are saved, so they outlast a restart.
import tasks
import server/jobs
import server/saved_state { Tx }
import ./attempts { end_of_wait }
import ./older_data
import ./state { State, database }
import ./ticker
import ./uptime { Reading }
import ./words { AttemptId }

// An outage is measured from the last heartbeat, and may only be a minute too long.
const heartbeat = 30s

const retry_after = 10s
const max_waits_per_change = 100

// Call this once, as the relay starts. Returns its first reading, whatever state the disk is in.
pub fn start() -> Reading {
  state.change((draft, _) => older_data.carry_over_waits(edit draft)) catch e {
    Log.line("any waits in older data will start again: {e}")
  }

  // The relay's other times are whole milliseconds.
  database.state().uptime.read(Clock.now().round_down(1ms))
}

// Once the relay is told to stop, the owner can't dial in, so it counts as down.
pub fn run() {
  tasks.cancel_when(
    () => { _ = Signal.wait_for_term() },
    () => {
      _ = tasks.all(ticker.run, send_heartbeats, end_waits, meet_deadlines)
    },
  )
}

// Saves the count, while any attempt waits. A full disk refuses these changes, which leaves the
// reserve to objections.
fn send_heartbeats() {
  var last = Clock.monotonic()
  while tasks.sleep(ticker.interval) is :woke {
    now = Clock.monotonic()
    if now - last < heartbeat or database.state().first_wait_end() is none { continue }
    last = now
    state.change((draft, _) => draft.uptime.save()) catch e {
      Log.line("can't record that the relay is running: {e}")
    }
  }
}

fn end_waits() {
  loop {
    var nap = time_to_sleep(database.state(), Clock.now())
    if nap <= 0s {
      state.change((draft, tx) => end_first_waits(edit draft, tx.now)) catch e {
        Log.line("can't record that a wait is over: {e}")
        nap = retry_after
      }
    }

    if tasks.sleep(max(nap, 1ms)) is not :woke { return }
  }
}

// Returns how long the timer may sleep. A wait may begin meanwhile, so it's never over a tick.
fn time_to_sleep(saved: State, now: Moment) -> Duration {
  // The timer's next deadline is never later than the end of any wait.
  claim every id: AttemptId {
    if saved.cases.row(id) is some(case) and end_of_wait(case.attempt) is some(end) {
      result <= end - saved.uptime.read(now).total
    }
  }

  end = saved.first_wait_end() else return ticker.interval
  min(end - saved.uptime.read(now).total, ticker.interval)
}

fn end_first_waits(edit state: State, now: Moment) {
  claim before State.apply(_, _, event, _) { event is :time_passed }

  running = state.uptime.read(now).total
  over = state.cases.all_by(it => it.waiting).through(running).limit(max_waits_per_change).keys()
  for id in over {
    invariant state.has_moved_on_from(old state) and identical(state.accounts, (old state).accounts)
    invariant if (old state).is_valid() { state.is_valid() }

    state.apply(id, :time_passed, now) catch _ { panic("time can pass for any open attempt") }
  }
}

fn meet_deadlines() {
  jobs.when_due(database, state => state.cases.times(it => it.due), step)
}

fn step(edit state: State, edit tx: Tx, id: AttemptId) {
  claim before State.apply(_, _, event, _) { event is :time_passed }

  case = state.cases.get(id) else panic("a row that's due is there")
  if not case.attempt.is_open() { return state.forget_if_expired(id, tx.now) }

  state.apply(id, :time_passed, tx.now) catch _ { panic("time can pass for any open attempt") }
}
