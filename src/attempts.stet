// One attempt to recover an account. Other modules can't write its fields, and everything that
// happens to it goes through `apply`.
import server/store
import ./accounts { Account }
import ./circles { Circles, Link, Seat }
import ./refusal { Refusal }
import ./support { Policy, Voice }
import ./witnesses { Verdict, Witness, follow_up, has_independent_vouches, has_open_call, points }

const time_to_gather = 168h

pub type Ending =
  | objected     // The owner objected.
  | superseded   // The owner changed the list of friends, or another attempt was approved.
  | lapsed       // It didn't gather enough support in time.
  | unsupported  // The friends who are left couldn't give enough.
  | approved     // The team approved it.
  | rejected     // The team rejected it.
  | withdrawn    // Its claimant took it back.

pub type Stage =
  | gathering
  | waiting(since: Moment)  // This is by the clock. The wait itself goes by `wait_began`.
  | recommended(at: Moment)
  | ended(Ending, at: Moment)

pub type Party = claimant | friend

pub type Event =
  | time_passed  // Only this can end a wait, and it isn't sent while the relay shuts down.
  | delivered(seat: Seat, to: Party)  // A message on that friend's call has reached one side.
  | verdict(seat: Seat, verdict: Verdict)
  // That friend steps forward, with this attempt's code or not.
  | offer(seat: Seat, has_code: Bool)
  | regrouped(Circles)
  | objection
  | supersession
  | approval
  | rejection
  | withdrawal

pub type Attempt {
  pub readonly policy: Policy,
  pub readonly opened: Moment,
  pub readonly witnesses: List<Witness>,  // The account's friends, by seat.
  pub readonly links: List<Link>,
  pub readonly stage: Stage = :gathering,
  pub readonly knows_sign_ins: Bool = false,  // This is only false in older data.

  // How long the relay had run when the latest wait began. A date can't time a wait, since the
  // clock may be set. But older data has only the stage's `since`, so that's kept to work this out
  // from.
  pub readonly wait_began: Duration? = none,
}
  // Every vouch came after a two-way conversation.
  claim every witness in @witnesses {
    if witness.call is :answered(:yes) { witness.has_heard and witness.was_heard }
  }

pub Attempt is store.Row { removed = ["delay"] }
pub Attempt is Equal

pub fn open(account: Account, policy: Policy, now: Moment) -> Attempt {
  claim if succeeds {
    result.policy == policy and result.opened == now and result.knows_sign_ins
  }

  // It's only refused if it wouldn't have enough support even with every friend's vouch.
  claim fails == (support.total(everyone_of(account, policy, now)) < policy.friends_needed * 100)

  // An attempt starts from nothing, with the friends who have been named by then.
  claim if succeeds {
    result.stage is :gathering
      and result.witnesses.size == account.friends.size
      and every seat, witness in result.witnesses {
        witness.name == account.friends[seat].name
          and witness.weight == policy.weight(account.friends[seat].joined, now)
          and witness.had_joined == (account.friends[seat].joined is not none)
          and witness.circle == account.circles().of_seat[seat]
          and witness.call is not :answered(_)
          and not witness.has_heard
          and not witness.was_heard
          and not witness.stepped_forward
      }
  }

  Circles { of_seat, links } = account.circles()
  var friends = List.filled_by(account.friends.size, seat => Witness {
    name: account.friends[seat].name,
    weight: policy.weight(account.friends[seat].joined, now),
    circle: of_seat[seat],
    had_joined: account.friends[seat].joined is not none,
  })

  if points(friends, :possible) < policy.points_needed() { fail Refusal.few }

  follow_up(edit friends, policy, now)
  Attempt { policy, opened: now, witnesses: friends, links, knows_sign_ins: true }
}

spec fn everyone_of(account: Account, policy: Policy, now: Moment) -> [Voice] {
  range_list(0, account.friends.size).map(seat => Voice {
    circle: account.circles().of_seat[seat],
    weight: policy.weight(account.friends[seat].joined, now),
  })
}

pub fn Attempt.is_open(self) -> Bool {
  // The rules and the code both call this, so only this claim would notice a mistake in it.
  claim result == (@stage is :gathering | :waiting(_) | :recommended(_))

  @stage is not :ended(_, _)
}

pub fn Attempt.is_disputed(self) -> Bool {
  @witnesses.any(witness => witness.call is :answered(:no))
}

pub fn Attempt.is_withdrawn(self) -> Bool { @stage is :ended(:withdrawn, _) }

// `running` is how long the relay has run, which is all that a wait goes by.
pub fn Attempt.apply(edit self, event: Event, now: Moment, running: Duration) {
  // **Objections.** One stops an attempt at any stage, and nothing revives an attempt that's ended.
  claim if old @stage is :ended(_, _) {
    fails
  } else if event is :objection {
    succeeds and @stage == :ended(:objected, now)
  }

  claim if fails { identical(self, old self) }

  // **Offers.** One opens that friend's call, if it isn't open already, and changes nothing else.
  claim if succeeds and event is :offer(seat, _) {
    identical(self, Attempt { ..old self, witnesses: @witnesses })
      and has_open_call(@witnesses[seat])
      and points(@witnesses, :given) == points(old @witnesses, :given)
      and every at, was in old @witnesses {
        @witnesses[at] == was
          or (at == seat
            and not has_open_call(was)
            and @witnesses[at] == Witness { ..was, stepped_forward: true })
      }
  }

  // Any other event that it accepts, short of a decision, has it work out its stage afresh.
  spec is_reviewed = event is not :offer(_, _)

  // **Waiting.** It only goes on while there's enough support, and so from at least two circles.
  claim if succeeds and is_reviewed and @stage is :waiting(_) | :recommended(_) {
    points(@witnesses, :given) >= @policy.friends_needed * 100
      and has_independent_vouches(@witnesses)
  }

  // An attempt that has enough support isn't kept gathering, or waiting for longer than it should.
  claim if succeeds and is_reviewed and @stage is :gathering | :ended(:unsupported, _) {
    points(@witnesses, :given) < @policy.friends_needed * 100
  }

  spec is_wait_over = running >= (old @wait_began else 0s) + (old @policy).wait
  claim if event is :time_passed and old @stage is :waiting(_) and is_wait_over {
    succeeds
      and (@stage is :recommended(_) or points(@witnesses, :given) < @policy.friends_needed * 100)
  }

  // No step is skipped, and the wait is never backdated or cut short, whatever the clock says.
  claim if @stage != old @stage {
    match @stage {
      :waiting(since) => since == now
      :recommended(_) => old @stage is :waiting(_) and event is :time_passed and is_wait_over
      :ended(:approved, _) => old @stage is :recommended(_) and event is :approval
      :gathering | :ended(_, _) => true
    }
  }

  // A wait counts from when it begins, whatever came before, and nothing moves that.
  claim @wait_began
    == if @stage is :waiting(_) and old @stage is not :waiting(_) {
      some(running)
    } else {
      old @wait_began
    }

  // While the support stands, the wait doesn't start again and a recommendation isn't undone.
  claim if not is_decision(event) and points(@witnesses, :given) >= @policy.friends_needed * 100 {
    match old @stage {
      :waiting(_) => @stage == old @stage or @stage is :recommended(_)
      :recommended(_) => @stage == old @stage
      :gathering | :ended(_, _) => true
    }
  }

  // **Endings.** Each has its own cause, and an attempt only gathers while it has time and hope.
  claim if succeeds and @stage is :ended(ending, at) {
    at == now and match ending {
      :objected => event is :objection
      :superseded => event is :supersession
      :rejected => event is :rejection
      :withdrawn => event is :withdrawal
      :approved => event is :approval
      :lapsed => now >= @opened + 168h
      :unsupported => points(@witnesses, :possible) < @policy.friends_needed * 100
    }
  }

  claim if succeeds and is_decision(event) { @stage is :ended(_, _) }
  claim if succeeds and is_reviewed and @stage is :gathering {
    now < @opened + 168h and points(@witnesses, :possible) >= @policy.friends_needed * 100
  }

  // **Refusals.** An open attempt accepts everything that it should, and nothing else.
  claim if old @stage is not :ended(_, _) { succeeds == is_acceptable(old self, event) }
  claim if fails reason and event is :verdict(seat, _) { reason == why_refused(old self, seat) }
  claim if event is :offer(seat, has_code) {
    match why_offer_refused(old self, seat, has_code) {
      some(expected) => fails reason and reason == expected
      none => succeeds
    }
  }

  // **Witnesses.** Only its own event makes a vouch or a side of a conversation, and none is lost.
  claim @policy == old @policy and @opened == old @opened
  claim @knows_sign_ins == old @knows_sign_ins
  claim @witnesses.size == old @witnesses.size
  claim every seat, was in old @witnesses { follows_from(event, seat, was, @witnesses[seat]) }
  claim every seat, was in old @witnesses { keeps_record(event, seat, was, @witnesses[seat]) }
  claim every seat, was in old @witnesses {
    steps_forward_fairly(event, seat, was, @witnesses[seat])
  }

  claim if succeeds {
    match event {
      :delivered(seat, :friend) => @witnesses[seat].has_heard
      :delivered(seat, :claimant) => @witnesses[seat].was_heard
      :verdict(seat, verdict) => @witnesses[seat].call == :answered(verdict)
      else => true
    }
  }

  claim if succeeds and event is :regrouped(circles) {
    every seat, witness in @witnesses { circles.of_seat.get(seat) == witness.circle }
  }

  if not @is_open() { fail Refusal.ended }
  match event {
    :objection => return @end(:objected, now)
    :supersession => return @end(:superseded, now)
    :rejection => return @end(:rejected, now)
    :withdrawal => return @end(:withdrawn, now)
    :approval => {
      if @stage is not :recommended(_) { fail Refusal.early }
      return @end(:approved, now)
    }
    :time_passed => {}
    :delivered(seat, to) => record_delivery(edit @witnesses, seat, to)
    :verdict(seat, verdict) => record_verdict(edit @witnesses, seat, verdict)
    :offer(seat, has_code) => return record_offer(edit @witnesses, seat, has_code)
    :regrouped(circles) => {
      for seat, edit witness in @witnesses { witness.circle = circles.of_seat[seat] }
      @links = circles.links
    }
  }

  next = @next_stage(event, now, running)
  if next is :waiting(_) and next != @stage { @wait_began = running }
  @stage = next
  if @is_open() { follow_up(edit @witnesses, @policy, now) }
}

spec fn follows_from(event: Event, seat: Int, was: Witness, witness: Witness) -> Bool {
  witness.weight == was.weight
    and witness.had_joined == was.had_joined
    and (witness.circle == was.circle or event is :regrouped(_))
    and (witness.has_heard == was.has_heard or (event is :delivered(at, :friend) and at == seat))
    and (witness.was_heard == was.was_heard or (event is :delivered(at, :claimant) and at == seat))
    and (witness.call is not :answered(:yes)
      or was.call is :answered(:yes)
      or (event is :verdict(at, :yes) and at == seat and was.has_heard and was.was_heard))
}

// A call stays open, and a verdict stands, until that friend gives one. A "no" stands for good.
spec fn keeps_record(event: Event, seat: Int, was: Witness, witness: Witness) -> Bool {
  is_own_verdict = event is :verdict(at, _) and at == seat
  witness.name == was.name
    and (witness.has_heard or not was.has_heard)
    and (witness.was_heard or not was.was_heard)
    and match was.call {
      :unasked => witness.call is not :answered(_) or is_own_verdict
      :expected(_) | :overdue => witness.call is :expected(_) | :overdue or is_own_verdict
      :answered(:no) => witness.call is :answered(:no)
      :answered(_) => witness.call == was.call or (is_own_verdict and witness.call is :answered(_))
    }
}

// A friend only steps forward by their own offer, with the code, or by a verdict that isn't a
// vouch.
spec fn steps_forward_fairly(event: Event, seat: Int, was: Witness, witness: Witness) -> Bool {
  witness.stepped_forward == was.stepped_forward
    or (witness.stepped_forward and was.call is :unasked and was.had_joined and match event {
      :offer(at, has_code) => at == seat and has_code
      :verdict(at, verdict) =>
        at == seat and verdict is not :yes and witness.call == :answered(verdict)
      else => false
    })
}

spec fn is_decision(event: Event) -> Bool {
  event is :objection | :supersession | :rejection | :withdrawal | :approval
}

// Whether an open attempt has to accept this event.
pub spec fn is_acceptable(attempt: Attempt, event: Event) -> Bool {
  match event {
    :delivered(seat, _) => attempt.witnesses.get(seat) is some(witness) and has_open_call(witness)
    :offer(seat, has_code) => why_offer_refused(attempt, seat, has_code) is none
    :verdict(seat, verdict) =>
      attempt.witnesses.get(seat) is some(witness) and may_answer(witness, verdict)
    :approval => attempt.stage is :recommended(_)
    :time_passed | :regrouped(_) | :objection | :supersession | :rejection | :withdrawal => true
  }
}

spec fn may_answer(witness: Witness, verdict: Verdict) -> Bool {
  match witness.call {
    :unasked if not witness.stepped_forward => witness.had_joined and verdict is not :yes
    :unasked | :expected(_) | :overdue =>
      verdict is not :yes or (witness.has_heard and witness.was_heard)
    :answered(:yes) => true
    :answered(:unsure) => verdict is not :yes
    :answered(:no) => verdict is :no
  }
}

// What a friend is told if their verdict is refused.
pub spec fn why_refused(attempt: Attempt, seat: Seat) -> Refusal {
  if attempt.stage is :ended(_, _) { return :ended }
  if attempt.witnesses.get(seat) is some(witness) and has_open_call(witness) {
    :silent
  } else {
    :closed
  }
}

// What a friend is told if their offer is refused. No other friend comes into it.
pub spec fn why_offer_refused(attempt: Attempt, seat: Seat, has_code: Bool) -> Refusal? {
  if attempt.stage is :ended(_, _) { return :ended }
  witness = attempt.witnesses.get(seat) else return :closed
  if witness.call is :answered(_) or not witness.had_joined { return :closed }
  if not has_code { return :wrong }
  if witness.weight == 0 { :few } else { none }
}

fn Attempt.end(edit self, ending: Ending, now: Moment) { @stage = :ended(ending, now) }

// Returns how long the relay will have run when the wait is over. One from older data starts again
// with the count, unless it has been carried over.
pub fn Attempt.wait_end(self) -> Duration { (@wait_began else 0s) + @policy.wait }

// Credits a wait from older data with the time that it had before the relay began its count. The
// count starts from 0, so a wait that was already under way began below that.
pub fn Attempt.carry_over(edit self, time_had: Duration) {
  claim identical(self, Attempt { ..old self, wait_began: @wait_began })
  claim if old @wait_began is not none { @wait_began == old @wait_began }

  if @wait_began is none { @wait_began = -time_had }
}

// Support can fall as well as rise, when a vouch is taken back or a link comes to light. If it
// falls short, the wait starts again from the beginning.
fn Attempt.next_stage(self, event: Event, now: Moment, running: Duration) -> Stage {
  needed = @policy.points_needed()
  has_enough = points(@witnesses, :given) >= needed
  match @stage {
    :waiting(_) if has_enough => {
      is_over = event is :time_passed and running >= @wait_end()
      if is_over { :recommended(now) } else { @stage }
    }
    :recommended(_) if has_enough => @stage
    _ if now >= @opened + time_to_gather => :ended(:lapsed, now)
    _ if has_enough => :waiting(now)
    _ if points(@witnesses, :possible) < needed => :ended(:unsupported, now)
    else => :gathering
  }
}

// Returns the next time at which `time_passed` would change something, apart from ending a wait.
pub fn Attempt.next_deadline(self) -> Moment? {
  // It's never later than the end of gathering, or than a friend's time runs out.
  claim if @stage is :gathering { result is some(time) and time <= @opened + 168h }
  claim every witness in @witnesses {
    if @is_open() and witness.call is :expected(until) { result is some(time) and time <= until }
  }

  var deadlines: List<Moment> = match @stage {
    :gathering => [@opened + time_to_gather]
    :waiting(_) | :recommended(_) => []
    :ended(_, _) => return none
  }

  for seat, witness in @witnesses {
    invariant every earlier in @witnesses[..seat] {
      if earlier.call is :expected(until) { deadlines.has(until) }
    }

    if witness.call is :expected(until) { deadlines.push(until) }
  }

  deadlines.min()
}

fn record_delivery(edit friends: List<Witness>, seat: Seat, to: Party) {
  edit witness = friends.get(seat) else fail Refusal.closed
  if not witness.is_on_call() { fail Refusal.closed }
  match to {
    :friend => witness.has_heard = true
    :claimant => witness.was_heard = true
  }
}

fn record_offer(edit friends: List<Witness>, seat: Seat, has_code: Bool) {
  edit witness = friends.get(seat) else fail Refusal.closed
  if witness.call is :answered(_) or not witness.had_joined { fail Refusal.closed }
  if not has_code { fail Refusal.wrong }
  if witness.weight == 0 { fail Refusal.few }
  if witness.call is :unasked { witness.stepped_forward = true }
}

// A friend can always turn against the claimant, but can never turn in their favor.
fn record_verdict(edit friends: List<Witness>, seat: Seat, verdict: Verdict) {
  edit witness = friends.get(seat) else fail Refusal.closed
  match (witness.call, verdict) {
    _ if witness.is_on_call() => if verdict is :yes and not witness.has_conversed() {
      fail Refusal.silent
    }
    (:unasked, :no | :unsure) if witness.had_joined => witness.stepped_forward = true
    (:answered(:yes), _) | (:answered(_), :no) => {}
    (:answered(:unsure), :unsure) => {}  // It's a retry.
    else => fail Refusal.closed
  }

  witness.call = :answered(verdict)
}
