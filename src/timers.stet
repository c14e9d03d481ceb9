// Moves attempts along as time passes. Deadlines are saved, so they outlast a restart.
import server/jobs
import server/saved_state { Tx }
import ./state { State, database }
import ./words { AttemptId }

pub fn run() {
  jobs.when_due(database, state => state.cases.times(it => it.due), step)
}

fn step(edit state: State, edit tx: Tx, id: AttemptId) {
  claim before State.apply(_, _, event, _) { event is :time_passed }

  case = state.cases.get(id) else panic("a row that's due is there")
  if not case.attempt.is_open() { return state.forget_if_expired(id, tx.now) }

  state.apply(id, :time_passed, tx.now) catch _ { panic("time can pass for any open attempt") }
}
