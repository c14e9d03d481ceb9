// An account, and the friends whom its owner has named.
import server/store
import ./access_keys { KeyHash }
import ./circles { Circles, Seat, Tie, keeps_ties, max_friends }
import ./refusal { Refusal }
import ./words { Name }

// A friend's own devices stop short of the limit, so they can't crowd out what the owner declares.
const max_ties = 48
const max_ties_by_sign_in = 32

const invitation_lasts = 168h

pub data Friend {
  name: Name,
  named: Moment,
  ties: List<Tie>,  // None is ever removed, since that could part friends who are linked.
  invitation: KeyHash?,
  key: KeyHash? = none,
  joined: Moment? = none,  // When they first signed in, which is what their age counts from.
}

pub Friend is store.Row {
  version = 2

  // The first sign-in wasn't saved, so those who had signed in count from when they were named.
  fn upgrade(take old: FriendV1) -> Friend {
    Friend {
      name: old.name,
      named: old.named,
      ties: old.ties,
      invitation: old.invitation,
      key: old.key,
      joined: if old.invitation is none { old.named } else { none },
    }
  }
}

data FriendV1 {
  name: Name,
  named: Moment,
  ties: List<Tie>,
  invitation: KeyHash?,
  key: KeyHash? = none,
}

pub FriendV1 is store.Row

pub fn Friend.is_invited(self, now: Moment) -> Bool {
  @invitation is not none and now - @named < invitation_lasts
}

pub data Account {
  owner_key: KeyHash,
  friends: List<Friend> = [],  // In the order they were named.
  attempt_count: Int = 0,
} where friends.size <= max_friends

pub fn Account.seat_of(self, name: Name) -> Seat? {
  claim match result {
    some(seat) => @friends.get(seat)?.name == name
    none => every friend in @friends { friend.name != name }
  }

  Seat(try @friends.find_where(friend => friend.name == name))
}

pub fn Account.circles(self) -> Circles {
  // The circles come from all of each friend's households and devices, and from nothing else.
  claim keeps_ties(ties_of(self), result.of_seat)
  claim every group: List<Seat> {
    if keeps_ties(ties_of(self), group) {
      every seat in 0..@friends.size { group[seat] == group[result.of_seat[seat]] }
    }
  }

  circles.find(@friends.map(friend => friend.ties))
}

spec fn ties_of(account: Account) -> [List<Tie>] { account.friends.map(friend => friend.ties) }

pub spec fn Account.has_tie(self, name: Name, tie: Tie) -> Bool {
  any friend in @friends { friend.name == name and friend.ties.has(tie) }
}

pub fn Account.add_friend(edit self, take friend: Friend) {
  if @seat_of(friend.name) is not none { fail Refusal.exists }
  if @friends.size >= max_friends { fail Refusal.full }
  @friends.push(friend)
}

pub fn Account.remove_friend(edit self, name: Name) {
  _ = @friends.remove(@seat_of(name) else fail Refusal.missing)
}

// Records a household or a device that the owner knows of.
pub fn Account.declare_tie(edit self, name: Name, tie: Tie) {
  claim if succeeds { @has_tie(name, tie) }

  seat = @seat_of(name) else fail Refusal.missing
  @friends[seat].add_tie(tie, max_ties)
}

// A friend trades the invitation, which the owner has seen, for a key that nobody else has. That
// can be repeated until the key is used or the invitation expires, in case the reply is lost.
pub fn Account.join(edit self, name: Name, invitation: KeyHash, key: KeyHash, now: Moment) {
  edit friend = @friends[@seat_of(name) else fail Refusal.denied]
  if not friend.is_invited(now) or friend.invitation != invitation { fail Refusal.denied }
  friend.key = key
}

pub fn Account.has_friend_key(self, name: Name, key: KeyHash) -> Bool {
  @friends.any(friend => friend.name == name and friend.key == key)
}

pub fn Account.record_sign_in(edit self, name: Name, device: Name, now: Moment) {
  claim if succeeds { @has_tie(name, :device(device)) }

  edit friend = @friends[@seat_of(name) else fail Refusal.missing]
  friend.add_tie(:device(device), max_ties_by_sign_in)
  friend.invitation = none
  if friend.joined is none { friend.joined = now }
}

fn Friend.add_tie(edit self, tie: Tie, limit: Size) {
  claim fails == (not (old @ties).has(tie) and old @ties.size >= limit)
  claim @ties == if succeeds and not (old @ties).has(tie) { old @ties + [tie] } else { old @ties }

  if @ties.has(tie) { return }
  if @ties.size >= limit { fail Refusal.full }
  @ties.push(tie)
}
