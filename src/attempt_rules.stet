// The rules that attempts.stet is proved to keep. Each is written apart from the code that it
// checks, with its own numbers, so that one slip can't change both. None of this is ever run.
part of attempts

// **Stages.** These compare an attempt `before` and `after` an event, which it may have refused.

// An objection stops an attempt at any stage, and nothing revives an attempt that has ended.
spec fn stops_for_good_at_an_objection(
  before: Attempt,
  event: Event,
  now: Moment,
  after: Attempt,
  is_accepted: Bool,
) -> Bool {
  if before.stage is :ended(_, _) { return not is_accepted }
  event is not :objection or (is_accepted and after.stage == :ended(:objected, now))
}

// Each ending has its own cause.
spec fn ends_only_for_its_cause(event: Event, now: Moment, after: Attempt) -> Bool {
  :ended(ending, at) = after.stage else return true
  at == now and match ending {
    :objected => event is :objection
    :superseded => event is :supersession
    :rejected => event is :rejection
    :withdrawn => event is :withdrawal
    :approved => event is :approval
    :lapsed => now >= after.opened + 168h
    :unsupported => not has_enough_support(after, :possible)
  }
}

// An attempt only waits or is recommended with enough support, and so from at least two circles. It
// only gathers while it's short of that, and has time and hope.
spec fn stage_fits_the_support(now: Moment, after: Attempt) -> Bool {
  match after.stage {
    :waiting(_) | :recommended(_) =>
      has_enough_support(after, :given) and has_independent_vouches(after.witnesses)
    :gathering => not has_enough_support(after, :given)
      and has_enough_support(after, :possible)
      and now < after.opened + 168h
    :ended(:unsupported, _) => not has_enough_support(after, :given)
    :ended(_, _) => true
  }
}

// An approval needs a recommendation, and that needs a whole wait, which is never backdated.
spec fn skips_no_stage(
  before: Attempt,
  event: Event,
  now: Moment,
  running: Duration,
  after: Attempt,
) -> Bool {
  after.stage == before.stage or match after.stage {
    :waiting(since) => since == now
    :recommended(_) => event is :time_passed and is_wait_over(before, running)
    :ended(:approved, _) => before.stage is :recommended(_) and event is :approval
    :gathering | :ended(_, _) => true
  }
}

// An attempt isn't kept waiting for longer than it should be.
spec fn ends_a_wait_that_is_over(
  before: Attempt,
  event: Event,
  running: Duration,
  after: Attempt,
  is_accepted: Bool,
) -> Bool {
  if event is not :time_passed or not is_wait_over(before, running) { return true }
  is_accepted and (after.stage is :recommended(_) or not has_enough_support(after, :given))
}

// A wait counts from when it begins, whatever came before, and nothing moves that.
spec fn counts_a_wait_from_its_start(before: Attempt, running: Duration, after: Attempt) -> Bool {
  has_begun = after.stage is :waiting(_) and before.stage is not :waiting(_)
  after.wait_began == if has_begun { some(running) } else { before.wait_began }
}

// While the support stands, the wait doesn't start again and a recommendation isn't undone.
spec fn never_goes_back_with_support(before: Attempt, event: Event, after: Attempt) -> Bool {
  if is_decision(event) or not has_enough_support(after, :given) { return true }
  match before.stage {
    :waiting(_) => after.stage == before.stage or after.stage is :recommended(_)
    :recommended(_) => after.stage == before.stage
    :gathering | :ended(_, _) => true
  }
}

spec fn has_enough_support(attempt: Attempt, outlook: Outlook) -> Bool {
  points(attempt.witnesses, outlook) >= attempt.policy.friends_needed * 100
}

spec fn is_wait_over(attempt: Attempt, running: Duration) -> Bool {
  end_of_wait(attempt) is some(end) and running >= end
}

// How long the relay will have run when this attempt's wait is over, or none if it isn't waiting.
pub spec fn end_of_wait(attempt: Attempt) -> Duration? {
  if attempt.stage is :waiting(_) {
    (attempt.wait_began else 0s) + attempt.policy.wait
  } else {
    none
  }
}

spec fn is_decision(event: Event) -> Bool {
  event is :objection | :supersession | :rejection | :withdrawal | :approval
}

// **Friends.** The rules on one friend compare how they were with how they are after the event.

// An offer opens that friend's call, if it isn't open already, and changes nothing else.
spec fn only_opens_that_call(before: Attempt, seat: Seat, after: Attempt) -> Bool {
  identical(after, Attempt { ..before, witnesses: after.witnesses })
    and after.witnesses.size == before.witnesses.size
    and after.witnesses.get(seat) is some(witness)
    and has_open_call(witness)
    and points(after.witnesses, :given) == points(before.witnesses, :given)
    and every at, was in before.witnesses {
      after.witnesses[at] == was
        or (at == seat
          and not has_open_call(was)
          and after.witnesses[at] == Witness { ..was, stepped_forward: true })
    }
}

// A delivery, a verdict or a new link is never lost.
spec fn has_recorded(event: Event, after: Attempt) -> Bool {
  match event {
    :delivered(seat, :friend) => after.witnesses.get(seat)?.has_heard == true
    :delivered(seat, :claimant) => after.witnesses.get(seat)?.was_heard == true
    :verdict(seat, verdict) => after.witnesses.get(seat)?.call == :answered(verdict)
    :regrouped(circles) => every seat, witness in after.witnesses {
      circles.of_seat.get(seat) == witness.circle
    }
    else => true
  }
}

spec fn keeps_what_it_opened_with(before: Attempt, after: Attempt) -> Bool {
  after.policy == before.policy
    and after.opened == before.opened
    and after.knows_sign_ins == before.knows_sign_ins
    and after.witnesses.size == before.witnesses.size
}

// These are fixed when the attempt opens, except that a new link can change a circle.
spec fn keeps_name_weight_and_circle(event: Event, was: Witness, witness: Witness) -> Bool {
  witness.name == was.name
    and witness.weight == was.weight
    and witness.had_joined == was.had_joined
    and (witness.circle == was.circle or event is :regrouped(_))
}

// Each side of a conversation takes a delivery on that friend's own call, and then stays.
spec fn is_only_heard_by_delivery(event: Event, seat: Int, was: Witness, witness: Witness) -> Bool {
  (witness.has_heard == was.has_heard
      or (witness.has_heard and event is :delivered(at, :friend) and at == seat))
    and (witness.was_heard == was.was_heard
      or (witness.was_heard and event is :delivered(at, :claimant) and at == seat))
}

// A new vouch takes that friend's own "yes", after a message each way.
spec fn only_vouches_after_talking(
  event: Event,
  seat: Int,
  was: Witness,
  witness: Witness,
) -> Bool {
  witness.call is not :answered(:yes)
    or was.call is :answered(:yes)
    or (event is :verdict(at, :yes) and at == seat and was.has_heard and was.was_heard)
}

// A call stays open, and a verdict stands, until that friend gives one. A "no" stands for good.
spec fn keeps_call_until_own_verdict(
  event: Event,
  seat: Int,
  was: Witness,
  witness: Witness,
) -> Bool {
  is_own_verdict = event is :verdict(at, _) and at == seat
  match was.call {
    :unasked => witness.call is not :answered(_) or is_own_verdict
    :expected(_) | :overdue => witness.call is :expected(_) | :overdue or is_own_verdict
    :answered(:no) => witness.call is :answered(:no)
    :answered(_) => witness.call == was.call or (is_own_verdict and witness.call is :answered(_))
  }
}

// A friend only steps forward by their own offer, with the code, or by a verdict other than "yes".
spec fn only_steps_forward_by_own_act(
  event: Event,
  seat: Int,
  was: Witness,
  witness: Witness,
) -> Bool {
  witness.stepped_forward == was.stepped_forward
    or (witness.stepped_forward and was.call is :unasked and was.had_joined and match event {
      :offer(at, has_code) => at == seat and has_code
      :verdict(at, verdict) =>
        at == seat and verdict is not :yes and witness.call == :answered(verdict)
      else => false
    })
}

// **Refusals.**

// The voices of all the account's friends. An attempt isn't opened unless they'd be enough.
spec fn everyone_of(account: Account, policy: Policy, now: Moment) -> [Voice] {
  range_list(0, account.friends.size).map(seat => Voice {
    circle: account.circles().of_seat[seat],
    weight: policy.weight(account.friends[seat].joined, now),
  })
}

// Whether an open attempt has to accept this event.
pub spec fn is_acceptable(attempt: Attempt, event: Event) -> Bool {
  match event {
    :delivered(seat, _) => attempt.witnesses.get(seat) is some(witness) and has_open_call(witness)
    :offer(seat, has_code) => why_offer_refused(attempt, seat, has_code) is none
    :verdict(seat, verdict) =>
      attempt.witnesses.get(seat) is some(witness) and may_answer(witness, verdict)
    :approval => attempt.stage is :recommended(_)
    :time_passed | :regrouped(_) | :objection | :supersession | :rejection | :withdrawal => true
  }
}

spec fn may_answer(witness: Witness, verdict: Verdict) -> Bool {
  match witness.call {
    :unasked if not witness.stepped_forward => witness.had_joined and verdict is not :yes
    :unasked | :expected(_) | :overdue =>
      verdict is not :yes or (witness.has_heard and witness.was_heard)
    :answered(:yes) => true
    :answered(:unsure) => verdict is not :yes
    :answered(:no) => verdict is :no
  }
}

// What a friend is told if their verdict is refused.
pub spec fn why_refused(attempt: Attempt, seat: Seat) -> Refusal {
  if attempt.stage is :ended(_, _) { return :ended }
  if attempt.witnesses.get(seat) is some(witness) and has_open_call(witness) {
    :silent
  } else {
    :closed
  }
}

// What a friend is told if their offer is refused. No other friend comes into it.
pub spec fn why_offer_refused(attempt: Attempt, seat: Seat, has_code: Bool) -> Refusal? {
  if attempt.stage is :ended(_, _) { return :ended }
  witness = attempt.witnesses.get(seat) else return :closed
  if witness.call is :answered(_) or not witness.had_joined { return :closed }
  if not has_code { return :wrong }
  if witness.weight == 0 { :few } else { none }
}
