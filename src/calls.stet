// The private conversation between a claimant and one friend.
import ./access_keys { KeyHash }
import ./attempts { Party }
import ./callers { Caller }
import ./circles { Seat }
import ./refusal { Refusal }
import ./state { State }
import ./switchboard { Message, Session }
import ./witnesses { has_open_call }
import ./words { AttemptId }

// Returns the key of whoever is on one side of a call. A friend has none until they've joined.
pub fn key_of(state: State, id: AttemptId, seat: Seat, side: Party) -> KeyHash? {
  match side {
    :claimant => (try state.cases.get(id)).applicant.ticket
    :friend => (try state.accounts.get(id.0)).friends[seat].key
  }
}

// All that a speaker may learn of a call. `backlog` counts only that call's undelivered messages.
pub spec type CallStatus = missing | ended | closed | away | open(backlog: Int)

pub spec fn status(state: State, id: AttemptId, seat: Seat, to: Party) -> CallStatus {
  case = state.cases.row(id) else return :missing
  if case.attempt.stage is :ended(_, _) { return :ended }
  witness = case.attempt.witnesses.get(seat) else return :closed
  if not has_open_call(witness) { return :closed }
  listener: KeyHash? = match to {
    :claimant => case.applicant.ticket
    :friend => state.accounts.row(id.0)?.friends.get(seat)?.key
  }

  key = listener else return :away
  inbox = state.switchboard.inbox(key) else return :away
  :open(inbox.count(message => message.attempt == id and message.seat == seat))
}

pub fn say(edit state: State, to: Party, take message: Message) {
  claim match status(old state, message.attempt, message.seat, to) {
    :missing => fails Refusal.missing
    :ended => fails Refusal.ended
    :closed => fails Refusal.closed
    :away => fails Refusal.away
    :open(backlog) => if backlog < 16 { succeeds } else { fails Refusal.later }
  }

  // Nothing that's said is saved.
  claim identical(state, State { ..old state, switchboard: state.switchboard })
  claim if succeeds {
    state.cases.row(message.attempt) is some(case) and match to {
      :claimant =>
        state.switchboard.has_posted((old state).switchboard, case.applicant.ticket, message)
      :friend => state.accounts.row(message.attempt.0) is some(account)
        and account.friends.get(message.seat) is some(friend)
        and state.switchboard.has_posted((old state).switchboard, friend.key, message)
    }
  } else {
    state.switchboard.differs_only_at((old state).switchboard, none)
  }

  attempt = state.case(message.attempt).attempt
  if not attempt.is_open() { fail Refusal.ended }
  witness = attempt.witnesses.get(message.seat) else fail Refusal.closed
  if not witness.is_on_call() { fail Refusal.closed }

  key = key_of(state, message.attempt, message.seat, to)
  state.switchboard.post(key, message)
}

// A message only counts toward a conversation once it has been sent on to the other side.
pub fn confirm_delivery(
  edit state: State,
  session: Session,
  to: Party,
  messages: [Message],
  now: Moment,
) {
  // Each message is recorded on its own call, for the side that got it.
  claim before State.apply(_, id, event, _) {
    any message in messages {
      id == message.attempt and event == :delivered(message.seat, to)
    }
  }

  state.switchboard.remove_oldest(session, messages.size)
  for message in messages {
    invariant state.has_moved_on_from(old state)
    invariant if (old state).is_valid() { state.is_valid() }

    // The call may have closed while the message was on its way.
    state.apply(message.attempt, :delivered(message.seat, to), now) catch e {
      if e is not :closed | :ended { fail e }
    }
  }
}

// A friend knows a call by its attempt's number, and a claimant by the friend's seat, from 1.
pub fn number_for(side: Party, id: AttemptId, seat: Seat) -> Int {
  match side {
    :friend => id.1
    :claimant => seat + 1
  }
}

// Whether each inbox is as it was, or has gained one message from the other side of its call.
pub spec fn is_private(before: State, after: State, sender: Caller) -> Bool {
  every key: KeyHash {
    after.switchboard.inbox(key) == before.switchboard.inbox(key)
      or (before.switchboard.inbox(key) is some(earlier)
        and after.switchboard.inbox(key) is some(messages)
        and messages.last() is some(message)
        and messages == earlier + [message]
        and is_between(before, message, sender, key))
  }
}

// Whether the sender is on one side of this message's call, and the key's holder on the other.
spec fn is_between(state: State, message: Message, sender: Caller, key: KeyHash) -> Bool {
  case = state.cases.row(message.attempt) else return false
  account = state.accounts.row(message.attempt.0) else return false
  called = account.friends.get(message.seat) else return false
  match sender {
    :claimant(id, _) => id == message.attempt and called.key == key
    :friend(own_account, name, _) =>
      own_account == message.attempt.0 and name == called.name and case.applicant.ticket == key
    :team(_) | :owner(_, _) => false
  }
}
