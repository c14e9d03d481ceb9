// How much a friend's word is worth, and how the words of several add up.
import ./circles { Seat, max_friends }

// Support is counted in points.
pub const full_weight = 100
pub const half_weight = 50

pub type Weight = Int where 0 <= it <= full_weight

// It's never one, because then a single household could take an account.
pub type FriendsNeeded = Int where 2 <= it <= max_friends

// The operator's choices. An attempt keeps those that it was opened under.
pub data Policy {
  friends_needed: FriendsNeeded = 2,  // How many independent friends of full weight are enough.
  half_after: Duration = 168h,        // A friend who joined more recently counts for nothing.
  full_after: Duration = 720h,        // One who joined more recently counts for half.
  patience: Duration = 30m,           // How long a friend has before another is asked as well.
  wait: Duration = 72h,               // How long the owner has to object, once there's enough.
}

pub fn Policy.points_needed(self) -> Int { @friends_needed * full_weight }

// The weight of a friend who first signed in at `joined`, in an attempt that opens at `opened`.
pub fn Policy.weight(self, joined: Moment?, opened: Moment) -> Weight {
  claim if joined is none { result == 0 }
  claim if joined is some(at) and opened - at < @half_after { result == 0 }
  claim if joined is some(at) and opened - at < @full_after { result <= 50 }
  claim if joined is some(at) and opened - at >= @half_after { result >= 50 }
  claim if joined is some(at) and opened - at >= max(@half_after, @full_after) { result == 100 }

  age = opened - (joined else return 0)
  if age < @half_after { 0 } else if age < @full_after { half_weight } else { full_weight }
}

// One friend's word.
pub data Voice { circle: Seat, weight: Weight }

// A circle counts as one friend: the weightiest of those in it who spoke.
pub fn strongest(voices: [Voice], circle: Int) -> Weight {
  claim every voice in voices {
    if voice.circle == circle { voice.weight <= result }
  }

  claim result == 0 or any voice in voices { voice.circle == circle and voice.weight == result }

  var best: Weight = 0
  for voice in voices {
    if voice.circle == circle and voice.weight > best { best = voice.weight }
  }

  best
}

pub fn total(voices: [Voice]) -> Int {
  claim result == range_list(0, max_friends).sum(circle => strongest(voices, circle))

  // However many of them speak, one circle is never worth more than one friend.
  claim if result > full_weight {
    any a in voices {
      any b in voices { a.circle != b.circle and a.weight > 0 and b.weight > 0 }
    }
  }

  var points = 0
  for circle in 0..max_friends { points += strongest(voices, circle) }

  points
}
