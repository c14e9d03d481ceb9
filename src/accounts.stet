// An account, and the friends whom its owner has named.
import ./access_keys { KeyHash }
import ./circles { Circles, Seat, Tie, max_friends }
import ./refusal { Refusal }
import ./words { Name }

// A friend's own devices stop short of the limit, so they can't crowd out what the owner declares.
const max_ties = 48
const max_ties_by_sign_in = 32

pub data Friend {
  name: Name,
  named: Moment,
  ties: List<Tie>,  // None is ever removed, since that could part friends who are linked.
  invitation: KeyHash?,
  key: KeyHash? = none,
}

pub data Account {
  owner_key: KeyHash,
  friends: List<Friend> = [],  // In the order they were named.
  attempt_count: Int = 0,
} where friends.size <= max_friends

pub fn Account.seat_of(self, name: Name) -> Seat? {
  Seat(try @friends.find_where(friend => friend.name == name))
}

pub fn Account.circles(self) -> Circles { circles.find(@friends.map(friend => friend.ties)) }

pub fn Account.add_friend(edit self, take friend: Friend) {
  if @seat_of(friend.name) is not none { fail Refusal.exists }
  if @friends.size >= max_friends { fail Refusal.full }
  @friends.push(friend)
}

pub fn Account.remove_friend(edit self, name: Name) {
  _ = @friends.remove(@seat_of(name) else fail Refusal.missing)
}

// Records a household or a device that the owner knows of.
pub fn Account.declare_tie(edit self, name: Name, tie: Tie) {
  seat = @seat_of(name) else fail Refusal.missing
  @friends[seat].add_tie(tie, max_ties)
}

// A friend trades the invitation, which the owner has seen, for a key that nobody else has. That
// can be repeated until the key is used, in case the reply is lost.
pub fn Account.join(edit self, name: Name, invitation: KeyHash, key: KeyHash) {
  edit friend = @friends[@seat_of(name) else fail Refusal.denied]
  if friend.invitation != invitation { fail Refusal.denied }
  friend.key = key
}

pub fn Account.has_friend_key(self, name: Name, key: KeyHash) -> Bool {
  @friends.any(friend => friend.name == name and friend.key == key)
}

pub fn Account.record_sign_in(edit self, name: Name, device: Name) {
  edit friend = @friends[@seat_of(name) else fail Refusal.missing]
  friend.add_tie(:device(device), max_ties_by_sign_in)
  friend.invitation = none
}

fn Friend.add_tie(edit self, tie: Tie, limit: Size) {
  if @ties.has(tie) { return }
  if @ties.size >= limit { fail Refusal.full }
  @ties.push(tie)
}
