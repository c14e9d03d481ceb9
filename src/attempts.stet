// One attempt to recover an account. Other modules can't write its fields, and everything that
// happens to it goes through `apply`. attempt_rules.stet spells out the rules that it's proved to
// keep.
part attempt_rules

import server/store
import ./accounts { Account }
import ./circles { Circles, Link, Seat }
import ./refusal { Refusal }
import ./support { Policy, Voice }
import ./witnesses {
  Outlook, Verdict, Witness, follow_up, has_independent_vouches, has_open_call, points,
}

const time_to_gather = 168h

pub type Ending =
  | objected     // The owner objected.
  | superseded   // The owner changed the list of friends, or another attempt was approved.
  | lapsed       // It didn't gather enough support in time.
  | unsupported  // The friends who are left couldn't give enough.
  | approved     // The team approved it.
  | rejected     // The team rejected it.
  | withdrawn    // Its claimant took it back.

pub type Stage =
  | gathering
  | waiting(since: Moment)  // This is by the clock. The wait itself goes by `wait_began`.
  | recommended(at: Moment)
  | ended(Ending, at: Moment)

pub type Party = claimant | friend

pub type Event =
  | time_passed  // Only this can end a wait, and it isn't sent while the relay shuts down.
  | delivered(seat: Seat, to: Party)  // A message on that friend's call has reached one side.
  | verdict(seat: Seat, verdict: Verdict)
  // That friend steps forward, with this attempt's code or not.
  | offer(seat: Seat, has_code: Bool)
  | regrouped(Circles)
  | objection
  | supersession
  | approval
  | rejection
  | withdrawal

pub type Attempt {
  pub readonly policy: Policy,
  pub readonly opened: Moment,
  pub readonly witnesses: List<Witness>,  // The account's friends, by seat.
  pub readonly links: List<Link>,
  pub readonly stage: Stage = :gathering,
  pub readonly knows_sign_ins: Bool = false,  // Older data's `had_joined`s may be wrong.

  // How long the relay had run when the latest wait began, which setting the clock can't upset.
  // Older data has only the stage's `since`, which is kept so that this can be worked out from it.
  pub readonly wait_began: Duration? = none,
}
  // Every vouch came after a two-way conversation.
  claim every witness in @witnesses {
    if witness.call is :answered(:yes) { witness.has_heard and witness.was_heard }
  }

pub Attempt is store.Row { removed = ["delay"] }
pub Attempt is Equal

pub fn open(account: Account, policy: Policy, now: Moment) -> Attempt {
  claim if succeeds {
    result.policy == policy and result.opened == now and result.knows_sign_ins
  }

  // It's only refused if it wouldn't have enough support even with every friend's vouch.
  claim fails == (support.total(everyone_of(account, policy, now)) < policy.friends_needed * 100)

  // An attempt starts from nothing, with the friends who have been named by then.
  claim if succeeds {
    result.stage is :gathering
      and result.witnesses.size == account.friends.size
      and every seat, witness in result.witnesses {
        witness.name == account.friends[seat].name
          and witness.weight == policy.weight(account.friends[seat].joined, now)
          and witness.had_joined == (account.friends[seat].joined is not none)
          and witness.circle == account.circles().of_seat[seat]
          and witness.call is not :answered(_)
          and not witness.has_heard
          and not witness.was_heard
          and not witness.stepped_forward
      }
  }

  Circles { of_seat, links } = account.circles()
  var friends = List.filled_by(account.friends.size, seat => Witness {
    name: account.friends[seat].name,
    weight: policy.weight(account.friends[seat].joined, now),
    circle: of_seat[seat],
    had_joined: account.friends[seat].joined is not none,
  })

  if points(friends, :possible) < policy.points_needed() { fail Refusal.few }

  follow_up(edit friends, policy, now)
  Attempt { policy, opened: now, witnesses: friends, links, knows_sign_ins: true }
}

pub fn Attempt.is_open(self) -> Bool {
  // The rules and the code both call this, so only this claim would notice a mistake in it.
  claim result == (@stage is :gathering | :waiting(_) | :recommended(_))

  @stage is not :ended(_, _)
}

pub fn Attempt.is_disputed(self) -> Bool {
  @witnesses.any(witness => witness.call is :answered(:no))
}

pub fn Attempt.is_withdrawn(self) -> Bool { @stage is :ended(:withdrawn, _) }

// `running` is how long the relay has run, which is all that a wait goes by.
pub fn Attempt.apply(edit self, event: Event, now: Moment, running: Duration) {
  claim stops_for_good_at_an_objection(old self, event, now, self, succeeds)
  claim if succeeds and is_decision(event) { @stage is :ended(_, _) }
  claim if succeeds { ends_only_for_its_cause(event, now, self) }
  claim if succeeds and event is not :offer(_, _) { stage_fits_the_support(now, self) }
  claim skips_no_stage(old self, event, now, running, self)
  claim ends_a_wait_that_is_over(old self, event, running, self, succeeds)
  claim counts_a_wait_from_its_start(old self, running, self)
  claim never_goes_back_with_support(old self, event, self)
  claim if succeeds and event is :offer(seat, _) { only_opens_that_call(old self, seat, self) }
  claim if succeeds { has_recorded(event, self) }
  claim keeps_what_it_opened_with(old self, self)
  claim every seat, was in old @witnesses {
    witness = @witnesses[seat]
    keeps_name_weight_and_circle(event, was, witness)
      and is_only_heard_by_delivery(event, seat, was, witness)
      and only_vouches_after_talking(event, seat, was, witness)
      and keeps_call_until_own_verdict(event, seat, was, witness)
      and only_steps_forward_by_own_act(event, seat, was, witness)
  }

  // An open attempt accepts everything that it should, and nothing else.
  claim if old @stage is not :ended(_, _) { succeeds == is_acceptable(old self, event) }
  claim if fails { identical(self, old self) }
  claim if fails reason and event is :verdict(seat, _) { reason == why_refused(old self, seat) }
  claim if event is :offer(seat, has_code) {
    match why_offer_refused(old self, seat, has_code) {
      some(expected) => fails reason and reason == expected
      none => succeeds
    }
  }

  if not @is_open() { fail Refusal.ended }
  match event {
    :objection => return @end(:objected, now)
    :supersession => return @end(:superseded, now)
    :rejection => return @end(:rejected, now)
    :withdrawal => return @end(:withdrawn, now)
    :approval => {
      if @stage is not :recommended(_) { fail Refusal.early }
      return @end(:approved, now)
    }
    :time_passed => {}
    :delivered(seat, to) => record_delivery(edit @witnesses, seat, to)
    :verdict(seat, verdict) => record_verdict(edit @witnesses, seat, verdict)
    :offer(seat, has_code) => return record_offer(edit @witnesses, seat, has_code)
    :regrouped(circles) => {
      for seat, edit witness in @witnesses { witness.circle = circles.of_seat[seat] }
      @links = circles.links
    }
  }

  next = @next_stage(event, now, running)
  if next is :waiting(_) and next != @stage { @wait_began = running }
  @stage = next
  if @is_open() { follow_up(edit @witnesses, @policy, now) }
}

fn Attempt.end(edit self, ending: Ending, now: Moment) { @stage = :ended(ending, now) }

// Support can fall as well as rise, when a vouch is taken back or a link comes to light. If it
// falls short, the wait starts again from the beginning.
fn Attempt.next_stage(self, event: Event, now: Moment, running: Duration) -> Stage {
  needed = @policy.points_needed()
  has_enough = points(@witnesses, :given) >= needed
  match @stage {
    :waiting(_) if has_enough => {
      is_over = event is :time_passed and running >= @wait_end()
      if is_over { :recommended(now) } else { @stage }
    }
    :recommended(_) if has_enough => @stage
    _ if now >= @opened + time_to_gather => :ended(:lapsed, now)
    _ if has_enough => :waiting(now)
    _ if points(@witnesses, :possible) < needed => :ended(:unsupported, now)
    else => :gathering
  }
}

fn record_delivery(edit friends: List<Witness>, seat: Seat, to: Party) {
  edit witness = friends.get(seat) else fail Refusal.closed
  if not witness.is_on_call() { fail Refusal.closed }
  match to {
    :friend => witness.has_heard = true
    :claimant => witness.was_heard = true
  }
}

fn record_offer(edit friends: List<Witness>, seat: Seat, has_code: Bool) {
  edit witness = friends.get(seat) else fail Refusal.closed
  if witness.call is :answered(_) or not witness.had_joined { fail Refusal.closed }
  if not has_code { fail Refusal.wrong }
  if witness.weight == 0 { fail Refusal.few }
  if witness.call is :unasked { witness.stepped_forward = true }
}

// A friend can always turn against the claimant, but can never turn in their favor.
fn record_verdict(edit friends: List<Witness>, seat: Seat, verdict: Verdict) {
  edit witness = friends.get(seat) else fail Refusal.closed
  match (witness.call, verdict) {
    _ if witness.is_on_call() => if verdict is :yes and not witness.has_conversed() {
      fail Refusal.silent
    }
    (:unasked, :no | :unsure) if witness.had_joined => witness.stepped_forward = true
    (:answered(:yes), _) | (:answered(_), :no) => {}
    (:answered(:unsure), :unsure) => {}  // It's a retry.
    else => fail Refusal.closed
  }

  witness.call = :answered(verdict)
}

// Returns how long the relay will have run when the wait is over. One from older data starts again
// with the count, unless it has been carried over.
pub fn Attempt.wait_end(self) -> Duration { (@wait_began else 0s) + @policy.wait }

// Returns the next time at which `time_passed` would change something, apart from ending a wait.
pub fn Attempt.next_deadline(self) -> Moment? {
  // It's never later than the end of gathering, or than a friend's time runs out.
  claim if @stage is :gathering { result is some(time) and time <= @opened + 168h }
  claim every witness in @witnesses {
    if @is_open() and witness.call is :expected(until) { result is some(time) and time <= until }
  }

  var deadlines: List<Moment> = match @stage {
    :gathering => [@opened + time_to_gather]
    :waiting(_) | :recommended(_) => []
    :ended(_, _) => return none
  }

  for seat, witness in @witnesses {
    invariant every earlier in @witnesses[..seat] {
      if earlier.call is :expected(until) { deadlines.has(until) }
    }

    if witness.call is :expected(until) { deadlines.push(until) }
  }

  deadlines.min()
}

// Credits a wait from older data with the time that it had before the relay began its count. The
// count starts from 0, so a wait that was already under way began below that.
pub fn Attempt.carry_over(edit self, time_had: Duration) {
  claim identical(self, Attempt { ..old self, wait_began: @wait_began })
  claim if old @wait_began is not none { @wait_began == old @wait_began }

  if @wait_began is none { @wait_began = -time_had }
}
