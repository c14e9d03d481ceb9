// The rules that every change to the stored data has to follow. Each is proved for every command
// and timer. They're also checked after every change, and nothing is saved if one is broken.
part of state

pub State is saved_state.Stored {
  fn rules(before: State, after: State, edit tx: Tx) {
    cases_follow =
      after.cases.all_changes(before.cases, (_, was, case) => may_become(was, case, tx.now))
    kept_cases_follow =
      tx.keeps_rule("an attempt is never swapped, revived or forgotten early", cases_follow)
    proved require kept_cases_follow

    friends_follow = after.accounts.all_changes(before.accounts, (_, was, account) => {
      account is some(kept) and kept.friends.all(friend => may_be_friend(was, friend, tx.now))
    })

    kept_friends_follow =
      tx.keeps_rule("a friend's ties, dates and spent invitation are never undone", friends_follow)
    proved require kept_friends_follow

    keys_are_earned = after.accounts.all_changes(before.accounts, (name, _, account) => {
      account is some(kept) and may_be_owner(before, after, name, kept.owner_key)
    })

    kept_keys_are_earned =
      tx.keeps_rule("an account with friends only passes to an approved claimant", keys_are_earned)
    proved require kept_keys_are_earned

    numbers_rise = after.accounts.all_changes(
      before.accounts,
      (_, was, account) => (account?.attempt_count else 0) >= (was?.attempt_count else 0),
    )
    kept_numbers_rise = tx.keeps_rule("an account's count of attempts never falls", numbers_rise)
    proved require kept_numbers_rise

    // Finding circles is slow, so they're found once for an account that changed, and not at all
    // for an attempt whose friends are as they were.
    friends_match = after.accounts.all_changes(
      before.accounts,
      (name, _, _) => after.is_in_step(name),
    )
      and after.cases.all_changes(before.cases, ((name, _), was, case) => {
        keeps_friends(was, case)
          or after.accounts.get(name) != before.accounts.get(name)
          or after.is_in_step(name)
      })

    tx.guard_rule("an open attempt has its account's friends and circles", friends_match)
    if not tx.skips_proof {
      proved require if before.is_valid() { after.is_valid() }
      proved require if before.is_valid() { friends_match }
    }
  }
}

// The first four rules in one term. Each role's commands claim it, which splits up a long proof.
pub spec fn State.may_follow(self, before: State, now: Moment) -> Bool {
  every id: AttemptId {
    @cases.row(id) == before.cases.row(id) or may_become(before.cases.row(id), @cases.row(id), now)
  }
    and every name: Name {
      was = before.accounts.row(name)
      @accounts.row(name) == was
        or (@accounts.row(name) is some(account)
          and account.friends.all(friend => may_be_friend(was, friend, now))
          and is_earned(before, self, name, account.owner_key)
          and account.attempt_count >= (was?.attempt_count else 0))
    }
}

// Each open attempt has its account's friends, in their present circles and with the weights that
// they had when it opened. One that's past gathering has vouches from two of those circles.
pub spec fn State.is_valid(self) -> Bool {
  every id: AttemptId {
    if @cases.row(id) is some(case) and case.attempt.is_open() {
      @accounts.row(id.0) is some(account)
        and has_friends_of(case.attempt, account)
        and (case.attempt.stage is :gathering or has_independent_vouches(case.attempt.witnesses))
    }
  }
}

pub spec fn has_friends_of(attempt: Attempt, account: Account) -> Bool {
  attempt.witnesses.size == account.friends.size and every seat, witness in attempt.witnesses {
    witness.name == account.friends[seat].name
      and has_weight_of(attempt, witness, account.friends[seat])
      and account.circles().of_seat.get(seat) == witness.circle
  }
}

// A friend who only signs in once the attempt is open goes on weighing nothing in it.
spec fn has_weight_of(attempt: Attempt, witness: Witness, friend: Friend) -> Bool {
  if not witness.had_joined { return witness.weight == 0 }
  friend.joined is not none
    and witness.weight == attempt.policy.weight(friend.joined, attempt.opened)
}

pub proof fn new_state_is_valid() { claim State {}.is_valid() }

// No one household or device can take an account, and nor can friends who hadn't signed in
// when the attempt opened, or had only just done so.
pub proof fn takes_two_unlinked_friends(
  state: State,
  id: AttemptId,
  attempt: Attempt,
  account: Account,
) {
  require state.is_valid()
  require state.cases.row(id)?.attempt == attempt and state.accounts.row(id.0) == account
  require attempt.stage is :waiting(_) | :recommended(_)

  claim any a, first in account.friends {
    any b, second in account.friends {
      a != b
        and has_vouched(attempt, a, first)
        and has_vouched(attempt, b, second)
        and every tie in first.ties { not second.ties.has(tie) }
    }
  }
}

spec fn has_vouched(attempt: Attempt, seat: Int, friend: Friend) -> Bool {
  attempt.witnesses.get(seat) is some(witness)
    and witness.name == friend.name
    and witness.call is :answered(:yes)
    and witness.has_heard
    and witness.was_heard
    and witness.had_joined
    and friend.joined is some(joined)
    and attempt.opened - joined >= attempt.policy.half_after
}

fn may_become(before: Case?, after: Case?, now: Moment) -> Bool {
  was = before else return after is some(case) and case.is_fresh(now)
  if was.attempt.stage is :ended(_, at) { return after is none and now >= at + 2_160h }
  after is some(case)
    and case.applicant == was.applicant
    and case.attempt.opened == was.attempt.opened
    and case.attempt.policy == was.attempt.policy
}

fn Case.is_fresh(self, now: Moment) -> Bool {
  @attempt.opened == now
    and @attempt.stage is :gathering
    and @attempt.witnesses.all(witness => not witness.has_heard and not witness.was_heard)
}

// A friend is either named just now, or follows from the one who had that name before. Their first
// sign-in is never backdated or moved.
fn may_be_friend(before: Account?, friend: Friend, now: Moment) -> Bool {
  is_new = friend.named == now and friend.joined is none
  account = before else return is_new
  if account.friends.all(was => was.name != friend.name) { return is_new }
  account.friends.any(was => {
    was.name == friend.name
      and was.named == friend.named
      and (was.joined == friend.joined or (was.joined is none and friend.joined == now))
      and was.ties.all(tie => friend.ties.has(tie))
      and (was.invitation is not none or (friend.invitation is none and friend.key == was.key))
  })
}

spec fn is_earned(before: State, after: State, name: Name, key: KeyHash) -> Bool {
  account = before.accounts.row(name) else return true
  account.owner_key == key or account.friends.is_empty() or any id: AttemptId {
    id.0 == name
      and before.cases.row(id) is some(was)
      and was.applicant.ticket == key
      and was.attempt.stage is :recommended(_)
      and after.cases.row(id) is some(case)
      and case.attempt.stage is :ended(:approved, _)
  }
}

fn may_be_owner(before: State, after: State, name: Name, key: KeyHash) -> Bool {
  claim if is_earned(before, after, name, key) { result }

  account = before.accounts.get(name) else return true
  account.owner_key == key
    or account.friends.is_empty()
    or before.open_cases(name).any(((id, was)) => {
      was.applicant.ticket == key
        and was.attempt.stage is :recommended(_)
        and after.cases.get(id) is some(case)
        and case.attempt.stage is :ended(:approved, _)
    })
}

fn keeps_friends(before: Case?, after: Case?) -> Bool {
  case = after else return true
  earlier = before else return false
  (was, now) = (earlier.attempt.witnesses, case.attempt.witnesses)
  was.size == now.size and every seat, witness in now {
    witness.name == was[seat].name and witness.circle == was[seat].circle
  }
}

fn State.is_in_step(self, name: Name) -> Bool {
  claim if @is_valid() and @accounts.row(name) is not none { result }

  account = @accounts.get(name) else return false
  names = account.friends.map(friend => friend.name)
  circles = account.circles().of_seat
  @open_cases(name).all(((_, case)) => {
    case.attempt.witnesses.map(witness => witness.name) == names
      and case.attempt.witnesses.map(witness => witness.circle) == circles
  })
}
