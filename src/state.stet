// The stored data. state_rules.stet has the rules that every change to it has to follow.
part state_rules

import server/rules
import server/saved_state { Tx }
import server/store
import ./access_keys { KeyHash }
import ./accounts { Account, Friend }
import ./attempts { Attempt, Event, end_of_wait }
import ./circles { Tie }
import ./codes { Code }
import ./refusal { Refusal }
import ./switchboard { Switchboard }
import ./uptime { Uptime }
import ./witnesses { Witness, has_independent_vouches }
import ./words { AttemptId, Contact, Name }

const keep_ended_for = 2_160h  // 90 days

pub type Advice = restore | investigate

// Who is making an attempt.
pub data Applicant {
  ticket: KeyHash,
  contact: Contact,
  source: Text,  // The network that it was opened from.
}

pub data Case { attempt: Attempt, applicant: Applicant }

pub fn Case.code(self) -> Code { codes.of_ticket(@applicant.ticket) }

// Returns what the event makes of this case, or none if it's refused. Only claims call it.
fn Case.after(self, event: Event, now: Moment, uptime: Uptime) -> Case? {
  var attempt = copy @attempt
  attempt.apply(event, now, uptime.read(now).total) catch _ { return none }
  Case { ..self, attempt }
}

pub data CaseIndexes {
  open: store.Index<Name>,
  disputed: store.Index<Name>,
  waiting: store.Index<Duration>,
  recommended: store.Index<Moment>,
  due: store.Due,
}

pub CaseIndexes is store.Indexes<AttemptId, Case> {
  fn add_keys(edit self, id: AttemptId, case: Case) {
    if case.attempt.is_disputed() { @disputed.add(id.0) }
    if case.attempt.stage is :ended(_, at) { return @due.add(at + keep_ended_for) }
    if case.attempt.stage is :waiting(_) { @waiting.add(case.attempt.wait_end()) }
    if case.attempt.stage is :recommended(at) { @recommended.add(at) }
    @open.add(id.0)
    @due.add(case.attempt.next_deadline())
  }
}

pub type State {
  pub accounts: store.Table<Name, Account> = store.Table(),
  pub cases: store.Table<AttemptId, Case, store.InMemory, CaseIndexes> = store.Table(),
  pub switchboard: Switchboard = Switchboard(),
  pub uptime: Uptime = Uptime(),
}

pub State is store.Tables

pub const database = saved_state.Database<State>.new()

// Makes one change, and returns once it's on disk. If it's refused, none of its edits are kept.
pub fn change<T: Copy + Owned>(apply: fn(edit State, edit Tx) -> T fails Refusal) -> T {
  database.change(rules.no_caller(), (state, tx) => apply(edit state, edit tx))
}

pub fn State.account(self, name: Name) -> Account { @accounts.get(name) else fail Refusal.missing }

pub fn State.edit_account(edit self, name: Name, make_edit: fn(edit Account) fails Refusal) {
  if not @accounts.update(name, account => make_edit(edit account)) { fail Refusal.missing }
}

pub spec fn State.has_tie(self, account: Name, friend: Name, tie: Tie) -> Bool {
  @accounts.row(account) is some(found) and found.has_tie(friend, tie)
}

// Returns when this friend first signed in.
pub fn State.joined(self, account: Name, name: Name) -> Moment? {
  (try (try @accounts.get(account)).friends.first_where(friend => friend.name == name)).joined
}

pub fn State.case(self, id: AttemptId) -> Case { @cases.get(id) else fail Refusal.missing }

// Whether a friend said no in any of the account's attempts that the relay still keeps.
pub spec fn State.keeps_a_no(self, account: Name) -> Bool {
  any id: AttemptId {
    id.0 == account
      and @cases.row(id) is some(case)
      and any witness in case.attempt.witnesses { witness.call is :answered(:no) }
  }
}

// A friend's "no" isn't a veto, but the team is told to look into it, whichever attempt it was in.
pub fn State.advice(self, id: AttemptId) -> Advice? {
  claim (result is not none) == (@cases.row(id)?.attempt.stage is some(:recommended(_)))
  claim if result is some(advice) { (advice is :investigate) == @keeps_a_no(id.0) }

  if (try @cases.get(id)).attempt.stage is not :recommended(_) { return none }
  if @cases.count_by(it => it.disputed, id.0) > 0 { :investigate } else { :restore }
}

pub fn State.open_cases(self, account: Name) -> List<(AttemptId, Case)> {
  claim every (id, case) in result {
    id.0 == account and @cases.row(id) == case and case.attempt.is_open()
  }

  claim every id: AttemptId {
    if id.0 == account and @cases.row(id) is some(case) and case.attempt.is_open() {
      result.has((id, case))
    }
  }

  @cases.all_with_key(it => it.open, account).to_list()
}

// Returns how long the relay will have run when the next wait is over.
pub fn State.first_wait_end(self) -> Duration? {
  // It's never later than the end of any wait.
  claim every id: AttemptId {
    if @cases.row(id) is some(case) and end_of_wait(case.attempt) is some(end) {
      result is some(first) and first <= end
    }
  }

  first = @cases.all_by(it => it.waiting).limit(1).values()
  (try first.first()).attempt.wait_end()
}

// The row is only written if the event changes it, so that most messages never touch the disk.
pub fn State.apply(edit self, id: AttemptId, event: Event, now: Moment) {
  // The event reaches this attempt, and nothing else changes, but that a new wait is noted.
  claim identical(self, State { ..old self, cases: @cases, uptime: @uptime })
  claim @uptime.read(now) == (old @uptime).read(now)
  claim if @cases.row(id) is some(case)
      and case.attempt.stage is :waiting(_)
      and (old @cases).row(id)?.attempt.stage is not some(:waiting(_)) {
    case.attempt.wait_began == @uptime.saved_total()
      and case.attempt.wait_began == @uptime.latest()?.total
  } else {
    identical(@uptime, old @uptime)
  }

  claim every other: AttemptId {
    other == id or identical(@cases.row(other), (old @cases).row(other))
  }

  claim if succeeds {
    (old @cases).row(id) is some(was) and @cases.row(id) == was.after(event, now, old @uptime)
  }

  claim if fails { identical(self, old self) }
  claim if (old @cases).row(id) is some(was) and was.after(event, now, old @uptime) is not none {
    succeeds
  }

  // This follows from the above, and keeps the proof of an approval short.
  claim if succeeds and event is :approval {
    (old @cases).row(id)?.attempt.stage is some(:recommended(_))
      and @cases.row(id) is some(case)
      and case.attempt.stage == :ended(:approved, now)
  }

  claim if (old self).is_valid() and event is not :regrouped(_) { @is_valid() }

  case = @case(id)
  var attempt = copy case.attempt
  attempt.apply(event, now, @uptime.read(now).total)
  if attempt.stage is :waiting(_) and case.attempt.stage is not :waiting(_) {
    @uptime.begin_wait(now)
  }

  if attempt != case.attempt { @cases.put(id, Case { ..case, attempt }) }
}

// Returns how many attempts were open.
pub fn State.apply_to_open(edit self, account: Name, event: Event, now: Moment) -> ignorable Size {
  claim identical(self, State { ..old self, cases: @cases, uptime: @uptime })
  claim if event is :objection { succeeds }
  claim if succeeds {
    every id: AttemptId {
      if id.0 == account and (old @cases).row(id) is some(was) and was.attempt.is_open() {
        @cases.row(id) is some(case) and was.after(event, now, old @uptime) == case
      } else {
        identical(@cases.row(id), (old @cases).row(id))
      }
    }
  }

  ids = @cases.all_with_key(it => it.open, account).keys()
  for done, id in ids {
    invariant @uptime.read(now) == (old @uptime).read(now)
    invariant every other: AttemptId {
      if ids[..done].has(other) {
        (old @cases).row(other) is some(was)
          and @cases.row(other) is some(case)
          and was.after(event, now, old @uptime) == case
      } else {
        identical(@cases.row(other), (old @cases).row(other))
      }
    }

    @apply(id, event, now)
  }

  ids.size
}

// Call this after adding a tie, so that it counts in the attempts that are under way.
pub fn State.regroup(edit self, account: Name, now: Moment) {
  @apply_to_open(account, :regrouped(@account(account).circles()), now)
}

pub fn State.forget_if_expired(edit self, id: AttemptId, now: Moment) {
  if @cases.get(id) is some(case)
      and case.attempt.stage is :ended(_, at)
      and now >= at + keep_ended_for {
    @cases.remove(id)
  }
}

// Whether every case is as it was, or was open and has only moved on, with the same friends.
pub spec fn State.has_moved_on_from(self, before: State) -> Bool {
  every id: AttemptId {
    @cases.row(id) == before.cases.row(id)
      or (before.cases.row(id) is some(was)
        and was.attempt.is_open()
        and @cases.row(id) is some(case)
        and case.applicant == was.applicant
        and case.attempt.opened == was.attempt.opened
        and case.attempt.policy == was.attempt.policy)
  }
}
