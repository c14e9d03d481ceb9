// Moves attempts along as time passes. Deadlines are saved, so they outlast a restart.
import tasks
import server/jobs
import server/saved_state { Tx }
import ./state { State, database }
import ./uptime { Outage }
import ./words { AttemptId }

// An outage is measured from the last heartbeat, and may only be a minute too long.
const heartbeat = 30s

// Call this once, as the relay starts. It saves nothing, so it works whatever state the disk is in.
pub fn find_outages() -> List<Outage> {
  saved = database.state()
  now = Clock.now().round_up(1ms)  // The relay's other times are whole milliseconds.
  saved.uptime.outages(saved.oldest_wait() else return [], now)
}

// Once the relay is told to stop, the owner can't dial in, so it counts as down.
pub fn run(outages: [Outage]) {
  tasks.cancel_when(
    () => { _ = Signal.wait_for_term() },
    () => {
      _ = tasks.all(() => meet_deadlines(outages), () => send_heartbeats(outages))
    },
  )
}

fn meet_deadlines(outages: [Outage]) {
  jobs.when_due(
    database,
    state => state.cases.times(it => it.due),
    (state, tx, id) => step(edit state, edit tx, id, outages),
  )
}

// Saves that the relay is running, while any attempt waits. It looks at the clock each second,
// since that can jump. A full disk refuses these changes, which leaves the reserve to objections.
fn send_heartbeats(outages: [Outage]) {
  var last = Clock.now()
  while tasks.sleep(1s) is :woke {
    now = Clock.now()
    if (now - last).abs() < heartbeat or database.state().oldest_wait() is none { continue }
    last = now
    state.change((draft, tx) => draft.uptime.record(outages, tx.now)) catch e {
      Log.line("can't record that the relay is running: {e}")
    }
  }
}

fn step(edit state: State, edit tx: Tx, id: AttemptId, outages: [Outage]) {
  claim before State.apply(_, _, event, _) { event is :time_passed(given) and given == outages }

  case = state.cases.get(id) else panic("a row that's due is there")
  if not case.attempt.is_open() { return state.forget_if_expired(id, tx.now) }

  state.apply(id, :time_passed(outages), tx.now) catch _ {
    panic("time can pass for any open attempt")
  }
}
