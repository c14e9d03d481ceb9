// What a named friend can do.
import server/saved_state { Tx }
import ./access_keys { KeyHash }
import ./accounts { Friend }
import ./attempts { Attempt }
import ./calls
import ./older_data
import ./protocol { FriendRequest }
import ./refusal { Refusal }
import ./state { State }
import ./switchboard { Message, Switchboard }
import ./words { Name }

// Returns the reply.
pub fn run(
  edit state: State,
  edit tx: Tx,
  account: Name,
  name: Name,
  request: FriendRequest,
) -> Text {
  // A verdict or an offer is recorded as given, for this friend and in the attempt that they named.
  claim before State.apply(current, id, event, _) {
    current.accounts.row(account) is some(found) and match request {
      :verdict(number, given) => id == (account, number)
        and event is :verdict(seat, verdict)
        and verdict == given
        and found.friends.get(seat)?.name == name
      :offer(number, code) => id == (account, number)
        and event is :offer(seat, has_code)
        and has_code == (current.cases.row(id)?.code() == code)
        and found.friends.get(seat)?.name == name
      :say(_, _) => false
    }
  }

  claim if succeeds and request is :verdict(_, _) | :offer(_, _) { State.apply returned _ }

  // Whatever the other friends have said, an offer is only refused for the reasons that are listed,
  // and a friend who had signed in can always say no. The oldest attempts refuse more.
  claim if (old state).accounts.row(account)?.seat_of(name) is some(seat) {
    match request {
      :offer(number, code) => match (old state).cases.row((account, number)) {
        none => fails Refusal.missing
        some(case) => if case.attempt.knows_sign_ins {
          match attempts.why_offer_refused(case.attempt, seat, case.code() == code) {
            some(expected) => fails reason and reason == expected
            none => succeeds
          }
        }
      }
      :verdict(number, :no) => if (old state).cases.row((account, number)) is some(case)
          and case.attempt.is_open()
          and case.attempt.knows_sign_ins
          and case.attempt.witnesses.get(seat)?.had_joined == true {
        succeeds
      }
      else => true
    }
  }

  // Only a verdict may use the room that's reserved for objections.
  claim before Tx.allow_when_full(_) { request is :verdict(_, _) }

  // What's posted is what the friend said, in the attempt that they named.
  claim before Switchboard.post(_, _, message) { request == :say(message.attempt.1, message.text) }
  claim every key: KeyHash {
    calls.is_private(old state, state, :friend(account, name, key))
  }

  claim if succeeds { state.may_follow(old state, tx.now) }
  claim if succeeds and (old state).is_valid() { state.is_valid() }

  seat = state.account(account).seat_of(name) else fail Refusal.denied
  match request {
    :say(number, text) =>
      calls.say(edit state, :claimant, Message { attempt: (account, number), seat, text })
    :verdict(number, verdict) => {
      case = state.case((account, number))
      if is_left_out(state, account, case.attempt, seat) { fail Refusal.closed }
      tx.allow_when_full()
      state.apply((account, number), :verdict(seat, verdict), tx.now)
    }
    :offer(number, code) => {
      case = state.case((account, number))
      if is_left_out(state, account, case.attempt, seat) { fail Refusal.closed }
      has_code = case.code() == code
      state.apply((account, number), :offer(seat, has_code), tx.now)
    }
  }

  "OK"
}

// Whether the friend in this seat is told nothing of an open attempt, and has no say in it. That's
// one who hadn't signed in when it opened, unless the relay has asked them, as it may in older
// data.
pub fn is_left_out(state: State, account: Name, attempt: Attempt, seat: Int) -> Bool {
  spec own = attempt.witnesses.get(seat)
  claim if attempt.is_open()
      and own is some(witness)
      and not witness.had_joined
      and not witness.is_taking_part() {
    result
  }

  claim if attempt.knows_sign_ins and own is some(witness) and witness.had_joined { not result }
  claim if own is some(witness)
      and witness.had_joined
      and state.joined(account, witness.name) is some(at) {
    at > attempt.opened or not result
  }

  witness = attempt.witnesses.get(seat) else return false
  if not attempt.is_open() or witness.is_taking_part() { return false }
  not witness.had_joined or older_data.signed_in_too_late(state, account, attempt, witness.name)
}

// Returns the friend's new key.
pub fn join(edit state: State, account: Name, name: Name, invitation: Str, now: Moment) -> Text {
  // Only the friend whose invitation it is gets a key, within 7 days, and nothing else changes.
  claim if succeeds {
    (old state).accounts.row(account) is some(was)
      and state.accounts.row(account) is some(kept)
      and kept.friends.size == was.friends.size
      and every seat, friend in was.friends {
        kept.friends[seat] == friend
          or (friend.name == name
            and friend.invitation == access_keys.hash(invitation)
            and now - friend.named < 168h
            and kept.friends[seat] == Friend { ..friend, key: kept.friends[seat].key })
      }
  }

  var inviter = state.accounts.get(account) else fail Refusal.denied
  key = access_keys.generate()
  inviter.join(name, access_keys.hash(invitation), access_keys.hash(key), now)
  state.accounts.put(account, inviter)
  key
}

// Whether this friend has been asked, or has stepped forward, in any attempt that's still open.
pub fn is_taking_part(state: State, account: Name, name: Name) -> Bool {
  state.open_cases(account).any(((_, case)) => {
    case.attempt.witnesses.any(witness => witness.name == name and witness.is_taking_part())
  })
}

pub fn record_sign_in(edit state: State, account: Name, name: Name, device: Name, now: Moment) {
  claim if succeeds { state.has_tie(account, name, :device(device)) }
  claim before State.apply(_, _, event, _) { event is :regrouped(_) }

  before = state.account(account)
  var after = copy before
  after.record_sign_in(name, device, now)
  if after == before { return }

  state.accounts.put(account, after)
  state.regroup(account, now)
}
