// What someone who is locked out can do.
import ./access_keys { KeyHash }
import ./attempts
import ./calls
import ./codes
import ./protocol { ClaimantRequest }
import ./refusal { Refusal }
import ./state { Applicant, Case, State }
import ./support { Policy }
import ./switchboard { Message, Switchboard }
import ./words { AttemptId, Name }

// Attempts run side by side, so that an impostor's can't keep the real owner's from starting.
const max_open_per_account = 30
const max_open_per_source = 3

// Returns the reply.
pub fn run(edit state: State, id: AttemptId, request: ClaimantRequest, now: Moment) -> Text {
  claim every ticket: KeyHash { calls.is_private(old state, state, :claimant(id, ticket)) }

  // What's posted is what the claimant said, on the call that they named.
  claim before Switchboard.post(_, _, message) {
    message.attempt == id and request == :say(message.seat, message.text)
  }

  // A claimant is told their own attempt's code, and asking for it changes nothing.
  claim if request is :code {
    identical(state, old state) and match state.cases.row(id) {
      some(case) if case.attempt.is_open() => succeeds and result == code_reply(case)
      else => fails
    }
  }

  // An open attempt can always be withdrawn, and nothing but that attempt changes.
  claim if request is :withdraw {
    match (old state).cases.row(id) {
      some(was) if was.attempt.is_open() => succeeds
        and result == "OK"
        and state.cases.row(id)?.attempt.stage == :ended(:withdrawn, now)
      some(_) => fails Refusal.ended
      none => fails Refusal.missing
    }
  }

  claim if request is :withdraw { identical(state, State { ..old state, cases: state.cases }) }
  claim every other: AttemptId {
    other == id or identical(state.cases.row(other), (old state).cases.row(other))
  }

  claim before State.apply(_, target, event, _) {
    request is :withdraw and target == id and event is :withdrawal
  }

  // A claimant who has been found out can't wash away a friend's "no".
  claim if (old state).keeps_a_no(id.0) { state.keeps_a_no(id.0) }

  claim if succeeds { state.may_follow(old state, now) }
  claim if succeeds and (old state).is_valid() { state.is_valid() }

  match request {
    :say(seat, text) => {
      calls.say(edit state, :friend, Message { attempt: id, seat, text })
      "OK"
    }
    :code => {
      case = state.case(id)
      if not case.attempt.is_open() { fail Refusal.ended }
      code_reply(case)
    }
    :withdraw => {
      state.apply(id, :withdrawal, now)
      "OK"
    }
  }
}

fn code_reply(case: Case) -> Text { "OK {codes.format(case.code())}" }

// Returns a ticket for a new attempt, whose code none of the account's open attempts has.
pub fn draw_ticket(state: State, account: Name) -> Text {
  taken = state.open_cases(account).map(((_, case)) => case.code())
  loop {
    ticket = access_keys.generate()
    if not taken.has(codes.of_ticket(access_keys.hash(ticket))) { return ticket }
  }
}

pub fn open_case(
  edit state: State,
  account: Name,
  applicant: Applicant,
  policy: Policy,
  now: Moment,
) -> AttemptId {
  claim if succeeds {
    result.0 == account
      and state.cases.row(result) is some(case)
      and case.applicant == applicant
      and case.attempt.policy == policy
      and case.attempt.opened == now
  }

  others = state.open_cases(account)
  from_source = others.count(((_, case)) => case.applicant.source == applicant.source)
  if others.size >= max_open_per_account or from_source >= max_open_per_source { fail Refusal.full }

  var claimed = state.account(account)
  attempt = attempts.open(claimed, policy, now)
  claimed.attempt_count += 1

  // In an older store, an account that was enrolled again may have attempts beyond its count.
  while state.cases.has((account, claimed.attempt_count)) { claimed.attempt_count += 1 }
  id = (account, claimed.attempt_count)
  state.accounts.put(account, claimed)

  // Whatever the store holds, a new attempt's number is free.
  prove state.cases.row(id) is none
  state.cases.insert(id, Case { attempt, applicant })
  id
}
