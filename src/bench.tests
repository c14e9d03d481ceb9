// Helpers for tests that call the commands on a State, with no connections, disk or timers.
import server/saved_state
import ./access_keys { hash }
import ./accounts { Account }
import ./attempts { Party }
import ./claimant
import ./friend
import ./owner
import ./protocol { OwnerRequest }
import ./state { Applicant, State }
import ./support { Policy }
import ./ticker { Ticker }
import ./words { AttemptId }

// Has the relay run without a break until `now`.
pub fn run_until(edit state: State, now: Moment) {
  last = state.uptime.latest() else state.uptime.read(now)
  Ticker { last, missed: now - last.at }.tick(edit state.uptime, now)
}

// A State, and the time by its clock.
pub data Bench { state: State = State {}, now: Moment = Moment.epoch(), claim_count: Int = 0 }

pub fn Bench.enroll(edit self, account: Str) {
  @state.accounts.put(account, Account { owner_key: hash("owner") })
}

// Returns the reply.
pub fn Bench.ask_as_owner(edit self, account: Str, request: OwnerRequest) -> ignorable Text {
  var tx = saved_state.fake_tx("", @now)
  owner.run(edit @state, edit tx, account, request)
}

// Adds a friend who shares nothing with the others, and signs in at once.
pub fn Bench.befriend(edit self, account: Str, name: Str) {
  @ask_as_owner(account, :add(name, name))
  friend.record_sign_in(edit @state, account, name, name, @now)
}

// Opens an attempt, with a ticket and an address of its own.
pub fn Bench.open(edit self, account: Str, policy: Policy) -> AttemptId {
  @claim_count += 1
  name = "{@claim_count}"
  applicant = Applicant { ticket: hash(name), contact: "call me", source: name }
  claimant.open_case(edit @state, account, applicant, policy, @now)
}

// Has the first two friends talk and vouch, and lets the whole wait pass.
pub fn Bench.recommend(edit self, id: AttemptId) {
  for seat in 0..2 {
    for to in Party.all { @state.apply(id, :delivered(seat, to), @now) }
    @state.apply(id, :verdict(seat, :yes), @now)
  }

  @now += @state.case(id).attempt.policy.wait
  run_until(edit @state, @now)
  @state.apply(id, :time_passed, @now)
}
