// One attempt to recover an account. Other modules can't write its fields, and everything that
// happens to it goes through `apply`.
import server/store
import ./accounts { Account }
import ./circles { Circles, Link, Seat }
import ./refusal { Refusal }
import ./support { Policy }
import ./witnesses { Verdict, Witness, follow_up, has_independent_vouches, points }

const time_to_gather = 168h

pub type Ending =
  | objected     // The owner objected.
  | superseded   // The owner changed the list of friends, or another attempt was approved.
  | lapsed       // It didn't gather enough support in time.
  | unsupported  // The friends who are left couldn't give enough.
  | approved     // The team approved it.
  | rejected     // The team rejected it.

pub type Stage =
  | gathering
  | waiting(since: Moment)
  | recommended(at: Moment)
  | ended(Ending, at: Moment)

pub type Advice = restore | investigate

pub type Party = claimant | friend

pub type Event =
  | time_passed
  | delivered(seat: Seat, to: Party)  // A message on that friend's call has reached one side.
  | verdict(seat: Seat, verdict: Verdict)
  | regrouped(Circles)
  | objection
  | supersession
  | approval(Advice)  // This has the advice that the team read, in case it has changed since.
  | rejection

pub type Attempt {
  pub readonly policy: Policy,
  pub readonly opened: Moment,
  pub readonly witnesses: List<Witness>,  // The account's friends, by seat.
  pub readonly links: List<Link>,
  pub readonly stage: Stage = :gathering,
}
  // Every vouch came after a two-way conversation.
  claim every witness in @witnesses {
    if witness.call is :answered(:yes) { witness.has_heard and witness.was_heard }
  }

pub Attempt is store.Row, Equal

pub fn open(account: Account, policy: Policy, now: Moment) -> Attempt {
  claim if succeeds { result.policy == policy and result.opened == now }

  // An attempt starts from nothing, with the friends who have been named by then.
  claim if succeeds {
    result.stage is :gathering
      and result.witnesses.size == account.friends.size
      and every seat, witness in result.witnesses {
        witness.name == account.friends[seat].name
          and witness.weight == policy.weight(account.friends[seat].named, now)
          and witness.circle == account.circles().of_seat[seat]
          and witness.call is not :answered(_)
          and not witness.has_heard
          and not witness.was_heard
      }
  }

  Circles { of_seat, links } = account.circles()
  var friends = List.filled_by(account.friends.size, seat => Witness {
    name: account.friends[seat].name,
    weight: policy.weight(account.friends[seat].named, now),
    circle: of_seat[seat],
  })

  if points(friends, :possible) < policy.points_needed() { fail Refusal.few }

  follow_up(edit friends, policy, now)
  Attempt { policy, opened: now, witnesses: friends, links }
}

pub fn Attempt.is_open(self) -> Bool { @stage is not :ended(_, _) }

pub fn Attempt.is_disputed(self) -> Bool {
  @witnesses.any(witness => witness.call is :answered(:no))
}

// A friend's "no" isn't a veto, but the team is told to look into it.
pub fn Attempt.advice(self) -> Advice? {
  if @stage is not :recommended(_) { return none }
  if @is_disputed() { :investigate } else { :restore }
}

pub fn Attempt.apply(edit self, event: Event, now: Moment) {
  // **Objections.** One stops an attempt at any stage, and nothing revives an attempt that's ended.
  claim if old @stage is :ended(_, _) {
    fails
  } else if event is :objection {
    succeeds and @stage == :ended(:objected, now)
  }

  claim if fails { identical(self, old self) }

  // **Waiting.** It only goes on while there's enough support, and so from at least two circles.
  claim if succeeds and @stage is :waiting(_) | :recommended(_) {
    points(@witnesses, :given) >= @policy.friends_needed * 100
      and has_independent_vouches(@witnesses)
  }

  // An attempt that has enough support isn't kept gathering, or waiting for longer than it should.
  claim if succeeds and @stage is :gathering | :ended(:unsupported, _) {
    points(@witnesses, :given) < @policy.friends_needed * 100
  }

  claim if event is :time_passed and old @stage is :waiting(since) and now >= since + @policy.wait {
    succeeds
      and (@stage is :recommended(_) or points(@witnesses, :given) < @policy.friends_needed * 100)
  }

  // No step is skipped, and the wait is never backdated or cut short.
  claim if @stage != old @stage {
    match @stage {
      :waiting(since) => since == now
      :recommended(_) => old @stage is :waiting(since) and now >= since + @policy.wait
      :ended(:approved, _) => old @stage is :recommended(_) and event is :approval(_)
      :gathering | :ended(_, _) => true
    }
  }

  // **Witnesses.** Only its own event makes a vouch or a side of a conversation.
  claim @policy == old @policy and @witnesses.size == old @witnesses.size
  claim every seat, was in old @witnesses { follows_from(event, seat, was, @witnesses[seat]) }
  claim if succeeds and event is :regrouped(circles) {
    every seat, witness in @witnesses { circles.of_seat.get(seat) == witness.circle }
  }

  if not @is_open() { fail Refusal.ended }
  match event {
    :objection => return @end(:objected, now)
    :supersession => return @end(:superseded, now)
    :rejection => return @end(:rejected, now)
    :approval(advice) => {
      if (@advice() else fail Refusal.early) != advice { fail Refusal.changed }
      return @end(:approved, now)
    }
    :time_passed => {}
    :delivered(seat, to) => record_delivery(edit @witnesses, seat, to)
    :verdict(seat, verdict) => record_verdict(edit @witnesses, seat, verdict)
    :regrouped(circles) => {
      for seat, edit witness in @witnesses { witness.circle = circles.of_seat[seat] }
      @links = circles.links
    }
  }

  @stage = @next_stage(now)
  if @is_open() { follow_up(edit @witnesses, @policy, now) }
}

spec fn follows_from(event: Event, seat: Int, was: Witness, witness: Witness) -> Bool {
  witness.weight == was.weight
    and (witness.circle == was.circle or event is :regrouped(_))
    and (witness.has_heard == was.has_heard or (event is :delivered(at, :friend) and at == seat))
    and (witness.was_heard == was.was_heard or (event is :delivered(at, :claimant) and at == seat))
    and (witness.call is not :answered(:yes)
      or was.call is :answered(:yes)
      or (event is :verdict(at, :yes) and at == seat and was.has_heard and was.was_heard))
}

fn Attempt.end(edit self, ending: Ending, now: Moment) { @stage = :ended(ending, now) }

// Support can fall as well as rise, when a vouch is taken back or a link comes to light. If it
// falls short, the wait starts again from the beginning.
fn Attempt.next_stage(self, now: Moment) -> Stage {
  needed = @policy.points_needed()
  has_enough = points(@witnesses, :given) >= needed
  match @stage {
    :waiting(since) if has_enough => if now >= since + @policy.wait {
      :recommended(now)
    } else {
      @stage
    }
    :recommended(_) if has_enough => @stage
    _ if now >= @opened + time_to_gather => :ended(:lapsed, now)
    _ if has_enough => :waiting(now)
    _ if points(@witnesses, :possible) < needed => :ended(:unsupported, now)
    else => :gathering
  }
}

// Returns the next time at which `time_passed` would change something.
pub fn Attempt.next_deadline(self) -> Moment? {
  var deadlines: List<Moment> = match @stage {
    :gathering => [@opened + time_to_gather]
    :waiting(since) => [since + @policy.wait]
    :recommended(_) => []
    :ended(_, _) => return none
  }

  for witness in @witnesses {
    if witness.call is :expected(until) { deadlines.push(until) }
  }

  deadlines.min()
}

fn record_delivery(edit friends: List<Witness>, seat: Seat, to: Party) {
  edit witness = friends.get(seat) else fail Refusal.closed
  if not witness.is_on_call() { fail Refusal.closed }
  match to {
    :friend => witness.has_heard = true
    :claimant => witness.was_heard = true
  }
}

// A friend can always turn against the claimant, but can never turn in their favor.
fn record_verdict(edit friends: List<Witness>, seat: Seat, verdict: Verdict) {
  edit witness = friends.get(seat) else fail Refusal.closed
  match (witness.call, verdict) {
    (:expected(_) | :overdue, :yes) => if not witness.has_conversed() { fail Refusal.silent }
    (:expected(_) | :overdue, _) | (:answered(:yes), _) | (:answered(_), :no) => {}
    (:answered(:unsure), :unsure) => {}  // It's a retry.
    (:unasked | :answered(_), _) => fail Refusal.closed
  }

  witness.call = :answered(verdict)
}
