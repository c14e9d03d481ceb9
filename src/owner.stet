// What an account's owner can do.
import server/saved_state { Tx }
import ./access_keys
import ./accounts { Account, Friend }
import ./circles { Tie }
import ./protocol { OwnerRequest, listing }
import ./state { State }
import ./words { AttemptId, Name }

// Returns the reply.
pub fn run(edit state: State, edit tx: Tx, account: Name, request: OwnerRequest) -> Text {
  // An objection is never refused. It ends each of this account's open attempts, and no other's.
  claim if request is :object {
    succeeds and every id: AttemptId {
      if id.0 == account and (old state).cases.row(id) is some(was) and was.attempt.is_open() {
        state.cases.row(id) is some(case) and case.attempt.stage is :ended(:objected, _)
      } else {
        state.cases.row(id) == (old state).cases.row(id)
      }
    }
  }

  // A household or a device that the owner declares is recorded for that friend.
  claim if succeeds and request is :add(name, home) {
    state.has_tie(account, name, :household(home))
  }

  claim if succeeds and request is :tie(name, tie) { state.has_tie(account, name, tie) }

  claim before State.apply(_, id, event, _) {
    id.0 == account and event is :objection | :supersession | :regrouped(_)
  }

  claim if succeeds { state.may_follow(old state, tx.now) }
  claim if succeeds and (old state).is_valid() { state.is_valid() }

  match request {
    :object => {
      tx.allow_when_full()
      "OK {state.apply_to_open(account, :objection, tx.now)}"
    }
    // An attempt is judged by the friends that it began with, so a change to them ends it.
    :add(name, household) => {
      invitation = access_keys.generate()
      friend = Friend {
        name,
        named: tx.now,
        ties: [:household(household)],
        invitation: access_keys.hash(invitation),
      }

      state.edit_account(account, own => own.add_friend(friend))
      "OK {state.apply_to_open(account, :supersession, tx.now)} {invitation}"
    }
    :remove(name) => {
      state.edit_account(account, own => own.remove_friend(name))
      "OK {state.apply_to_open(account, :supersession, tx.now)}"
    }
    :tie(name, tie) => {
      state.edit_account(account, own => own.declare_tie(name, tie))
      state.regroup(account, tx.now)
      "OK"
    }
    :friends => listing(describe_friends(state.account(account), tx.now))
  }
}

fn describe_friends(account: Account, now: Moment) -> List<Text> {
  circles = account.circles()
  var device_numbers = Map<Name, Int>()
  List.filled_by(account.friends.size, seat => {
    friend = account.friends[seat]
    circle = account.friends[circles.of_seat[seat]].name
    ties = friend.ties.map(tie => describe_tie(tie, edit device_numbers)).join(" ")
    "{friend.name} {describe_status(friend, now)} named {friend.named} circle {circle} {ties}"
  })
}

// Devices are numbered from 1, as they first appear in the listing.
fn describe_tie(tie: Tie, edit device_numbers: Map<Name, Int>) -> Text {
  match tie {
    :household(name) => "household {name}"
    :device(name) => {
      next = device_numbers.size + 1
      "device {device_numbers.get_or_insert(name, next)}"
    }
  }
}

fn describe_status(friend: Friend, now: Moment) -> Text {
  if friend.joined is some(time) { return "joined {time}" }
  if friend.is_invited(now) { "invited" } else { "expired" }
}
