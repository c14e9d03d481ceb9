// What an account's owner can do.
import ./access_keys
import ./accounts { Account, Friend }
import ./protocol { OwnerRequest, listing }
import ./state { State }
import ./words { Name }

// Returns the reply.
pub fn run(edit state: State, account: Name, request: OwnerRequest, now: Moment) -> Text {
  match request {
    :add(name, household) => {
      invitation = access_keys.generate()
      state.account_to_edit(account).add_friend(Friend {
        name,
        named: now,
        ties: [:household(household)],
        invitation: access_keys.hash(invitation),
      })

      "OK {invitation}"
    }
    :remove(name) => {
      state.account_to_edit(account).remove_friend(name)
      "OK"
    }
    :tie(name, tie) => {
      state.account_to_edit(account).declare_tie(name, tie)
      "OK"
    }
    :friends => listing(describe_friends(state.account(account)))
  }
}

fn describe_friends(account: Account) -> List<Text> {
  circles = account.circles()
  List.filled_by(account.friends.size, seat => {
    friend = account.friends[seat]
    circle = account.friends[circles.of_seat[seat]].name
    ties = friend.ties.map(tie => tie.describe()).join(" ")
    "{friend.name} named {friend.named} circle {circle} {ties}"
  })
}
