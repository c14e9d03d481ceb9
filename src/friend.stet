// What a named friend can do.
import ./access_keys
import ./refusal { Refusal }
import ./state { State }
import ./words { Name }

// Returns the friend's new key.
pub fn join(edit state: State, account: Name, name: Name, invitation: Str) -> Text {
  edit inviter = state.accounts.get_to_edit(account) else fail Refusal.denied
  key = access_keys.generate()
  inviter.join(name, access_keys.hash(invitation), access_keys.hash(key))
  key
}

pub fn record_sign_in(edit state: State, account: Name, name: Name, device: Name, now: Moment) {
  before = state.account(account)
  var after = copy before
  after.record_sign_in(name, device)
  if after == before { return }

  state.accounts.put(account, after)
  state.regroup(account, now)
}
