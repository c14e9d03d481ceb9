// The friends in one attempt: how much they support it, and whom to ask next.
import ./circles { Seat }
import ./support { Policy, Voice, Weight }
import ./words { Name }

pub type Verdict = yes | no | unsure

// How far the relay has got in asking a friend. An offer doesn't move this on, so whom the relay
// asks, and when, can't depend on one.
pub type Call =
  | unasked
  | expected(until: Moment)
  | overdue  // The friend may still answer, but the relay no longer counts on it.
  | answered(Verdict)

pub data Witness {
  name: Name,
  weight: Weight,
  circle: Seat,
  call: Call = :unasked,
  has_heard: Bool = false,        // Something that the claimant said has reached this friend.
  was_heard: Bool = false,        // Something that this friend said has reached the claimant.
  had_joined: Bool = true,        // This friend had signed in when the attempt opened.
  stepped_forward: Bool = false,  // They opened their call or gave a verdict before being asked.
}

pub fn Witness.has_conversed(self) -> Bool { @has_heard and @was_heard }

pub fn Witness.is_taking_part(self) -> Bool { @call is not :unasked or @stepped_forward }

// Whether this friend and the claimant may talk.
pub fn Witness.is_on_call(self) -> Bool {
  claim result == has_open_call(self)

  @call is :expected(_) | :overdue or (@call is :unasked and @stepped_forward)
}

// A call is open from when the relay asks a friend, or they step forward, until their verdict.
pub spec fn has_open_call(witness: Witness) -> Bool {
  match witness.call {
    :unasked => witness.stepped_forward
    :expected(_) | :overdue => true
    :answered(_) => false
  }
}

// Three ways to count support, from the most certain to the most hopeful.
pub type Outlook = given | promised | possible

table counts(outlook: Outlook, call: Call) -> Bool {
  _                      | :answered(:yes) => true
  _                      | :answered(_)    => false
  :promised or :possible | :expected(_)    => true
  :possible              | _               => true
  _                      | _               => false
}

fn voices(witnesses: [Witness], outlook: Outlook) -> List<Voice> {
  witnesses.map(witness => Voice {
    circle: witness.circle,
    weight: if counts(outlook, witness.call) { witness.weight } else { 0 },
  })
}

pub fn points(witnesses: [Witness], outlook: Outlook) -> Int {
  claim if outlook is :given { result == support.total(witnesses.map(vouch_of)) }
  claim if outlook is :possible { result == support.total(witnesses.map(hope_of)) }

  // More than one friend's worth takes vouches from two circles.
  claim if outlook is :given and result > 100 { has_independent_vouches(witnesses) }

  support.total(voices(witnesses, outlook))
}

pub spec fn vouch_of(witness: Witness) -> Voice {
  Voice {
    circle: witness.circle,
    weight: if witness.call is :answered(:yes) { witness.weight } else { 0 },
  }
}

// Anyone who hasn't declined may yet vouch.
pub spec fn hope_of(witness: Witness) -> Voice {
  Voice {
    circle: witness.circle,
    weight: if witness.call is :answered(:no | :unsure) { 0 } else { witness.weight },
  }
}

pub spec fn has_independent_vouches(witnesses: [Witness]) -> Bool {
  any a in witnesses {
    any b in witnesses {
      a.call is :answered(:yes)
        and b.call is :answered(:yes)
        and a.circle != b.circle
        and a.weight > 0
        and b.weight > 0
    }
  }
}

// Returns the friend whose vouch would add the most to what's been given or promised. Among equals
// it prefers the circle that has been troubled least, and then the friend who was named first.
pub fn next_to_ask(witnesses: [Witness]) -> Size? {
  claim if result is some(seat) { seat < witnesses.size and witnesses[seat].call is :unasked }

  promised = voices(witnesses, :promised)
  var best: Size? = none, best_rank = (0, 0)
  for seat, witness in witnesses {
    if witness.call is not :unasked { continue }
    gain = witness.weight - support.strongest(promised, witness.circle)
    asked = witnesses.count(other => other.circle == witness.circle and other.call is not :unasked)
    if gain > 0 and (gain, -asked) > best_rank {
      best = seat
      best_rank = (gain, -asked)
    }
  }

  best
}

// Stops counting on friends who are late, and asks just enough others to make up the shortfall.
pub fn follow_up(edit witnesses: List<Witness>, policy: Policy, now: Moment) {
  claim only_calls_moved(old witnesses, witnesses)

  for edit witness in witnesses {
    if witness.call is :expected(until) and now >= until { witness.call = :overdue }
  }

  while points(witnesses, :promised) < policy.points_needed() {
    seat = next_to_ask(witnesses) else return
    witnesses[seat].call = :expected(now + policy.patience)
  }
}

// No verdict was given or taken back, and nothing but the calls changed.
pub spec fn only_calls_moved(before: [Witness], after: [Witness]) -> Bool {
  after.size == before.size and every seat, was in before {
    after[seat] == was
      or (was.call is not :answered(_)
        and after[seat].call is :expected(_) | :overdue
        and after[seat] == Witness { ..was, call: after[seat].call })
  }
}

// Who has stepped forward, and who has talked, make no difference to whether the relay asks another
// friend, or to whom it picks.
pub proof fn offers_leave_the_asking_alone(a: [Witness], b: [Witness]) {
  require a.size == b.size and every seat, witness in a {
    witness.call == b[seat].call
      and witness.weight == b[seat].weight
      and witness.circle == b[seat].circle
  }

  claim points(a, :promised) == points(b, :promised)
  claim next_to_ask(a) == next_to_ask(b)
}
