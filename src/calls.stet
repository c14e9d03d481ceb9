// The private conversation between a claimant and one friend.
import ./access_keys { KeyHash }
import ./attempts { Party }
import ./circles { Seat }
import ./refusal { Refusal }
import ./state { State }
import ./switchboard { Message, Session }
import ./words { AttemptId }

// Returns the key of whoever is on one side of a call. A friend has none until they've joined.
pub fn key_of(state: State, id: AttemptId, seat: Seat, side: Party) -> KeyHash? {
  match side {
    :claimant => (try state.cases.get(id)).applicant.ticket
    :friend => (try state.accounts.get(id.0)).friends[seat].key
  }
}

pub fn say(edit state: State, to: Party, take message: Message) {
  attempt = state.case(message.attempt).attempt
  if not attempt.is_open() { fail Refusal.ended }
  witness = attempt.witnesses.get(message.seat) else fail Refusal.closed
  if not witness.is_on_call() { fail Refusal.closed }

  key = key_of(state, message.attempt, message.seat, to)
  state.switchboard.post(key, message)
}

// A message only counts toward a conversation once it has been sent on to the other side.
pub fn confirm_delivery(
  edit state: State,
  session: Session,
  to: Party,
  messages: [Message],
  now: Moment,
) {
  state.switchboard.remove_oldest(session, messages.size)
  for message in messages {
    invariant state.has_moved_on_from(old state)
    invariant if (old state).is_valid() { state.is_valid() }

    // The call may have closed while the message was on its way.
    state.apply(message.attempt, :delivered(message.seat, to), now) catch e {
      if e is not :closed | :ended { fail e }
    }
  }
}

// A friend knows a call by its attempt's number, and a claimant by the friend's seat, from 1.
pub fn number_for(side: Party, id: AttemptId, seat: Seat) -> Int {
  match side {
    :friend => id.1
    :claimant => seat + 1
  }
}
