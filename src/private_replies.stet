// Proves that a reply or a refusal gives nothing away, as private_notices.stet does for notices.
// Each proof makes one request in two states that look alike to its caller. Nothing calls this
// code.
import server/saved_state { Tx }
import ./calls { CallStatus }
import ./circles { Seat }
import ./claimant
import ./friend
import ./protocol { ClaimantRequest, FriendRequest }
import ./refusal { Refusal }
import ./state { State }
import ./witnesses { Witness }
import ./words { AttemptId, Name }

pub fn claimant_gets_the_same_reply(
  edit a: State,
  edit b: State,
  id: AttemptId,
  request: ClaimantRequest,
  now: Moment,
) -> Bool fails nothing {
  claim if alike_to_claimant(old a, old b, id, request) { result }

  outcome(() => claimant.run(edit a, id, request, now))
    == outcome(() => claimant.run(edit b, id, request, now))
}

pub fn friend_gets_the_same_reply(
  edit a: State,
  edit b: State,
  edit tx: Tx,
  account: Name,
  name: Name,
  request: FriendRequest,
) -> Bool fails nothing {
  claim if alike_to_friend(old a, old b, account, name)
      and gives_the_code(old a, account, request) == gives_the_code(old b, account, request) {
    result
  }

  first = outcome(() => friend.run(edit a, edit tx, account, name, request))
  first == outcome(() => friend.run(edit b, edit tx, account, name, request))
}

type Outcome = replied(Text) | refused(Refusal)

fn outcome(request: fn() -> Text fails Refusal) -> Outcome {
  :replied(request() catch reason { return :refused(reason) })
}

// A claimant who asks may also know their own code.
spec fn alike_to_claimant(a: State, b: State, id: AttemptId, request: ClaimantRequest) -> Bool {
  match request {
    :say(seat, _) => calls.status(a, id, seat, :friend) == calls.status(b, id, seat, :friend)
    :code => a.cases.row(id)?.code() == b.cases.row(id)?.code()
      and a.cases.row(id)?.attempt.is_open() == b.cases.row(id)?.attempt.is_open()
    :withdraw => a.cases.row(id)?.attempt.is_open() == b.cases.row(id)?.attempt.is_open()
  }
}

spec fn alike_to_friend(a: State, b: State, account: Name, name: Name) -> Bool {
  a.accounts.row(account)?.seat_of(name) is some(seat)
    and b.accounts.row(account)?.seat_of(name) == seat
    and every number: Int {
      own_call(a, (account, number), seat) == own_call(b, (account, number), seat)
        and is_left_out_of(a, (account, number), seat) == is_left_out_of(b, (account, number), seat)
    }
}

spec fn is_left_out_of(state: State, id: AttemptId, seat: Seat) -> Bool {
  state.cases.row(id) is some(case) and friend.is_left_out(state, id.0, case.attempt, seat)
}

// All that a friend learns of an attempt's code is whether it's the one that they gave.
spec fn gives_the_code(state: State, account: Name, request: FriendRequest) -> Bool {
  request is :offer(number, code) and state.cases.row((account, number))?.code() == code
}

// A friend also knows their own verdict, and how far their own conversation has got.
spec fn own_call(state: State, id: AttemptId, seat: Seat) -> (CallStatus, Witness?) {
  (calls.status(state, id, seat, :claimant), state.cases.row(id)?.attempt.witnesses.get(seat))
}
