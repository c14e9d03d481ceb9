// Runs one request for a caller who has signed in. Every request comes through here.
import server/saved_state { Tx }
import ./callers { Caller, has_key }
import ./calls
import ./claimant
import ./friend
import ./owner
import ./protocol
import ./refusal { Refusal }
import ./state { State }
import ./team

// Returns the reply.
pub fn answer(edit state: State, edit tx: Tx, caller: Caller, request: Str) -> Text {
  // Without the present key, nothing is done.
  claim if not has_key(caller, old state) { fails Refusal.denied and identical(state, old state) }

  // Callers only act in their own role, and as themselves.
  claim before team.run(_, _, member, _) { caller == :team(member) }
  claim before owner.run(_, _, account, _) { caller is :owner(own, _) and own == account }
  claim before claimant.run(_, id, _, _) { caller is :claimant(own, _) and own == id }
  claim before friend.run(_, _, account, name, _) {
    caller is :friend(own_account, own_name, _) and own_account == account and own_name == name
  }

  // The line OBJECT from the owner is always taken as an objection, and never refused.
  claim if caller is :owner(account, _) and has_key(caller, old state) and request == "OBJECT" {
    succeeds and owner.run(account: account, request: :object) returned _
  }

  // A claimant's request never takes the room that's reserved for objections.
  claim before Tx.allow_when_full(_) { caller is not :claimant(_, _) }

  // A request adds to nobody's inbox, except that a message goes to the other side of its call.
  claim calls.is_private(old state, state, caller)

  caller.check(state)
  match caller {
    :team(member) => team.run(edit state, edit tx, member, protocol.parse_team(request))
    :owner(account, _) => owner.run(edit state, edit tx, account, protocol.parse_owner(request))
    :friend(account, name, _) =>
      friend.run(edit state, edit tx, account, name, protocol.parse_friend(request))
    :claimant(id, _) => claimant.run(edit state, id, protocol.parse_claimant(request), tx.now)
  }
}
