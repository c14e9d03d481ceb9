// Who is on a connection, and whether their key is still good.
import ./access_keys { KeyHash }
import ./refusal { Refusal }
import ./state { State }
import ./words { AttemptId, Name }

pub type Caller =
  | team(member: Text)
  | owner(account: Name, key: KeyHash)
  | friend(account: Name, name: Name, key: KeyHash)
  | claimant(id: AttemptId, ticket: KeyHash)

// Whether the key that they signed in with is the one that's stored for them now.
pub spec fn has_key(caller: Caller, state: State) -> Bool {
  match caller {
    :team(_) => true
    :owner(name, key) => state.accounts.row(name) is some(account) and account.owner_key == key
    :friend(account, name, key) => state.accounts.row(account) is some(found)
      and any friend in found.friends { friend.name == name and friend.key == some(key) }
    :claimant(id, ticket) => state.cases.row(id)?.applicant.ticket == ticket
  }
}

// A connection can outlive its key, so this is checked again with every request.
pub fn Caller.check(self, state: State) {
  if not @is_valid(state) { fail Refusal.denied }
}

pub fn Caller.is_valid(self, state: State) -> Bool {
  claim result == has_key(self, state)

  match self {
    :team(_) => true  // Its tokens don't change while the relay runs.
    :owner(account, key) => state.accounts.get(account)?.owner_key == key
    :friend(account, name, key) =>
      state.accounts.get(account) is some(found) and found.has_friend_key(name, key)
    :claimant(id, ticket) => state.cases.get(id) is some(case) and case.applicant.ticket == ticket
  }
}

// A claimant has nothing more to do or to hear once the attempt has ended.
pub fn Caller.is_finished(self, state: State) -> Bool {
  self is :claimant(id, _) and state.cases.get(id) is some(case) and not case.attempt.is_open()
}
