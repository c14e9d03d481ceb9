// An account, and the friends whom its owner has named.
import ./access_keys { KeyHash }
import ./circles { Circles, Seat, Tie, max_friends }
import ./refusal { Refusal }
import ./words { Name }

const max_ties = 48

pub data Friend {
  name: Name,
  named: Moment,
  ties: List<Tie>,  // None is ever removed, since that could part friends who are linked.
  invitation: KeyHash?,
}

pub data Account {
  owner_key: KeyHash,
  friends: List<Friend> = [],  // In the order they were named.
  attempt_count: Int = 0,
} where friends.size <= max_friends

pub fn Account.seat_of(self, name: Name) -> Seat? {
  Seat(try @friends.find_where(friend => friend.name == name))
}

pub fn Account.circles(self) -> Circles { circles.find(@friends.map(friend => friend.ties)) }

pub fn Account.add_friend(edit self, take friend: Friend) {
  if @seat_of(friend.name) is not none { fail Refusal.exists }
  if @friends.size >= max_friends { fail Refusal.full }
  @friends.push(friend)
}

pub fn Account.remove_friend(edit self, name: Name) {
  _ = @friends.remove(@seat_of(name) else fail Refusal.missing)
}

// Records a household or a device that the owner knows of.
pub fn Account.declare_tie(edit self, name: Name, tie: Tie) {
  seat = @seat_of(name) else fail Refusal.missing
  @friends[seat].add_tie(tie, max_ties)
}

fn Friend.add_tie(edit self, tie: Tie, limit: Size) {
  if @ties.has(tie) { return }
  if @ties.size >= limit { fail Refusal.full }
  @ties.push(tie)
}
