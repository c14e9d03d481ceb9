// What the recovery team can do.
import ./access_keys
import ./protocol { TeamRequest }
import ./refusal { Refusal }
import ./state { Account, State }
import ./words { Name }

// Returns the reply.
pub fn run(edit state: State, request: TeamRequest) -> Text {
  match request {
    :enroll(account) => enroll(edit state, account)
  }
}

fn enroll(edit state: State, name: Name) -> Text {
  if state.accounts.has(name) { fail Refusal.exists }
  key = access_keys.generate()
  state.accounts.insert(name, Account { owner_key: access_keys.hash(key) })
  "OK {key}"
}
