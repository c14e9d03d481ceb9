// Proves what claimants and friends can't learn. Each proof takes two states that look alike to one
// caller, however else they differ, and shows that the caller is told the same in both. Nothing
// calls this code.
part of notices

// A claimant may know the attempt's stage, when its wait will be over, which calls are open, and
// whether the friend on each is connected. So the friends' names, ties, weights and verdicts may
// all differ.
spec fn alike_to_claimant(a: State, b: State, id: AttemptId) -> Bool {
  a.cases.row(id) is some(first)
    and b.cases.row(id) is some(second)
    and first.attempt.stage == second.attempt.stage
    and first.attempt.wait_end() == second.attempt.wait_end()
    and first.attempt.witnesses.size == second.attempt.witnesses.size
    and every seat, witness in first.attempt.witnesses {
      has_open_call(witness) == has_open_call(second.attempt.witnesses[seat])
        and (not has_open_call(witness) or is_here(a, id, seat) == is_here(b, id, seat))
    }
}

spec fn is_here(state: State, id: AttemptId, seat: Int) -> Bool {
  state.accounts.row(id.0) is some(account)
    and account.friends.get(seat)?.key is some(key)
    and is_connected(state, key)
}

pub proof fn claimant_gets_the_same_notices(
  a: State,
  b: State,
  id: AttemptId,
  ticket: KeyHash,
  origin: Moment,
) {
  require alike_to_claimant(a, b, id)

  spec caller = Caller.claimant(id, ticket)
  claim if board(a, caller, origin) returns first and board(b, caller, origin) returns second {
    identical(first, second)
  }
}

// A friend may know which attempts are open, their own part in each, and whether its claimant is
// connected if their call is open. So the other friends, their calls, their verdicts, the codes and
// every message may all differ.
spec fn alike_to_friend(
  a: State,
  b: State,
  first: [(AttemptId, Case)],
  second: [(AttemptId, Case)],
  account: Name,
  name: Name,
) -> Bool {
  first.size == second.size and every i, (id, case) in first {
    (other_id, other) = second[i]
    id == other_id
      and part_in(case, name) == part_in(other, name)
      and is_left_out_of(a, account, case, name) == is_left_out_of(b, account, other, name)
      and (not is_on_call_in(case, name)
        or is_connected(a, case.applicant.ticket) == is_connected(b, other.applicant.ticket))
  }
}

spec fn part_in(case: Case, name: Name) -> Witness? {
  case.attempt.witnesses.first_where(witness => witness.name == name)
}

spec fn is_left_out_of(state: State, account: Name, case: Case, name: Name) -> Bool {
  case.attempt.witnesses.find_where(witness => witness.name == name) is some(seat)
    and friend.is_left_out(state, account, case.attempt, seat)
}

spec fn is_on_call_in(case: Case, name: Name) -> Bool {
  part_in(case, name) is some(witness) and has_open_call(witness)
}

spec fn is_connected(state: State, key: KeyHash) -> Bool {
  state.switchboard.inbox(key) is not none
}

pub proof fn friend_gets_the_same_notices(
  a: State,
  b: State,
  account: Name,
  name: Name,
  key: KeyHash,
  origin: Moment,
) {
  spec caller = Caller.friend(account, name, key)
  claim if alike_to_friend(a, b, a.open_cases(account), b.open_cases(account), account, name)
      and board(a, caller, origin) returns first
      and board(b, caller, origin) returns second {
    identical(first, second)
  }
}
