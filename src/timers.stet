// Moves attempts along as time passes. Deadlines are saved, so they outlast a restart.
import tasks
import server/jobs
import server/saved_state { Tx }
import ./state { State, database }
import ./words { AttemptId }

// An outage is measured from the last heartbeat, and may only be a minute too long.
const heartbeat = 30s

// Call this before serving anyone, or a wait could end by the time that the relay was down.
pub fn note_start() {
  state.change((draft, tx) => {
    tx.allow_when_full()  // Nothing here is saved, so it takes none of the disk's reserve.
    if draft.oldest_wait() is some(since) { draft.uptime.note_start(since, tx.now) }
  })
}

// Once the relay is told to stop, the owner can't dial in, so it counts as down.
pub fn run() {
  tasks.cancel_when(
    () => { _ = Signal.wait_for_term() },
    () => {
      _ = tasks.all(
        () => jobs.when_due(database, saved => saved.cases.times(it => it.due), step),
        send_heartbeats,
      )
    },
  )
}

// Saves that the relay is running, while any attempt waits. It looks at the clock each second,
// since that can jump. A full disk refuses these changes, which leaves the reserve to objections.
fn send_heartbeats() {
  var last = Clock.now()
  while tasks.sleep(1s) is :woke {
    now = Clock.now()
    if (now - last).abs() < heartbeat or database.state().oldest_wait() is none { continue }
    last = now
    state.change((draft, tx) => draft.uptime.note_running(tx.now)) catch e {
      Log.line("can't record that the relay is running: {e}")
    }
  }
}

fn step(edit state: State, edit tx: Tx, id: AttemptId) {
  claim before State.apply(_, _, event, _) { event is :time_passed }

  case = state.cases.get(id) else panic("a row that's due is there")
  if not case.attempt.is_open() { return state.forget_if_expired(id, tx.now) }

  state.apply(id, :time_passed, tx.now) catch _ { panic("time can pass for any open attempt") }
}
