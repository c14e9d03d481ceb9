// Finds which friends aren't independent. A circle is a group of friends who are linked by shared
// households and devices, directly or through others.
import graph { UnionFind }
import ./words { Name }

pub const max_friends = 16

// A friend's place in the account's list.
pub type Seat = Int where 0 <= it < max_friends

// Never show a device's name, since whoever knows it can sign in as that device.
pub type Tie = household(Name) | device(Name)

// Why two friends are in the same circle.
pub data Link { first: Seat, second: Seat, tie: Tie }

pub data Circles {
  of_seat: List<Seat>,  // Each friend's circle, which is known by its first member's seat.
  links: List<Link>,    // Just enough links to explain them.
}

pub spec fn share_a_tie(first: [Tie], second: [Tie]) -> Bool {
  any tie in first { second.has(tie) }
}

// Whether this way of sorting friends into groups never parts two who share something.
pub spec fn keeps_ties(ties: [List<Tie>], group: [Seat]) -> Bool {
  group.size == ties.size and every a in 0..ties.size {
    every b in 0..a {
      if share_a_tie(ties[a], ties[b]) { group[a] == group[b] }
    }
  }
}

// `ties` has each friend's ties, by seat.
pub fn find(ties: [List<Tie>]) -> Circles {
  require ties.size <= max_friends

  // Friends who share something are in the same circle, and so is any chain of such friends.
  claim keeps_ties(ties, result.of_seat)

  // Nobody else is: any other grouping that keeps ties also keeps each circle together.
  claim every group: List<Seat> {
    if keeps_ties(ties, group) {
      every seat in 0..ties.size { group[seat] == group[result.of_seat[seat]] }
    }
  }

  var sets = UnionFind.new(), links = List<Link>()
  for second in 0..ties.size {
    for first in 0..second {
      invariant joins_ties(ties[..second], sets), joins_no_others(ties, sets)
      invariant every other in 0..first {
        if share_a_tie(ties[second], ties[other]) { are_joined(sets, second, other) }
      }

      tie = ties[second].first_where(each => ties[first].has(each)) else continue
      if sets.union(first, second) { links.push(Link { first, second, tie }) }
    }
  }

  Circles { of_seat: sets.labels(ties.size).map(root => Seat(root)), links }
}

spec fn are_joined(sets: UnionFind, a: Int, b: Int) -> Bool {
  sets.smallest_in_set(a) == sets.smallest_in_set(b)
}

spec fn joins_ties(ties: [List<Tie>], sets: UnionFind) -> Bool {
  every a in 0..ties.size {
    every b in 0..a {
      if share_a_tie(ties[a], ties[b]) { are_joined(sets, a, b) }
    }
  }
}

spec fn joins_no_others(ties: [List<Tie>], sets: UnionFind) -> Bool {
  every seat in 0..ties.size { 0 <= sets.smallest_in_set(seat) <= seat }
    and every group: List<Seat> {
      if keeps_ties(ties, group) {
        every seat in 0..ties.size { group[seat] == group[sets.smallest_in_set(seat)] }
      }
    }
}
