// What's only needed for stores that earlier builds wrote. Nothing here affects a new store.
import server/store
import ./attempts { Attempt }
import ./state { State }
import ./words { Name }

// Before the relay counted its running time, it saved the times at which it had been down.
pub type OldDowntime { last_running: Moment, outages: List<OldOutage> }

pub OldDowntime is store.Row

data OldOutage { from: Moment, until: Moment }

fn OldDowntime.time_run_since(self, since: Moment) -> Duration {
  var total = @last_running - since
  for outage in @outages { total -= max(outage.until - max(outage.from, since), 0s) }

  max(total, 0s)
}

// Credits each wait with the time that it had before the count began. That's only done once, since
// it removes the old downtime. A store from before that was saved has none, so its waits start
// again.
pub fn carry_over_waits(edit state: State) {
  downtime = state.uptime.take_old_downtime() else return
  for id in state.cases.all_by(it => it.waiting).keys() {
    invariant state.has_moved_on_from(old state)
    invariant if (old state).is_valid() { state.is_valid() }

    var case = state.case(id)
    :waiting(since) = case.attempt.stage else panic("it's indexed as waiting")
    case.attempt.carry_over(downtime.time_run_since(since))
    state.cases.put(id, case)
  }
}

// An attempt from before there were codes may have `had_joined` for a friend who hadn't, since the
// oldest have it for everyone. So for those attempts, the date in the account has to agree.
pub fn signed_in_too_late(state: State, account: Name, attempt: Attempt, friend: Name) -> Bool {
  if attempt.knows_sign_ins { return false }
  joined = state.joined(account, friend) else return true
  joined > attempt.opened
}
