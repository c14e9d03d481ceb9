// What the recovery team can do.
import ./access_keys
import ./protocol { TeamRequest }
import ./refusal { Refusal }
import ./accounts { Account }
import ./state { State }
import ./words { Name }

// Returns the reply.
pub fn run(edit state: State, request: TeamRequest) -> Text {
  match request {
    :enroll(account) => enroll(edit state, account)
  }
}

// Until an account has friends it can be enrolled again, in case the reply with its key was lost.
fn enroll(edit state: State, name: Name) -> Text {
  if state.accounts.get(name) is some(account) and not account.friends.is_empty() {
    fail Refusal.exists
  }

  key = access_keys.generate()
  state.accounts.put(name, Account { owner_key: access_keys.hash(key) })
  "OK {key}"
}
