// What each caller is told without asking. A caller's board has a status for each subject that
// concerns them, and their connection sends whatever has changed on it. The board is worked out
// from the state, so someone who reconnects misses nothing that still matters.
part private_notices

import ./access_keys { KeyHash }
import ./attempts { Attempt }
import ./callers { Caller }
import ./calls
import ./circles { Seat }
import ./friend
import ./state { Case, State }
import ./witnesses { Witness, has_open_call }
import ./words { AttemptId, Name }

const max_recommendations_shown = 100

pub type Board = Map<Text, Text>

pub fn board(state: State, caller: Caller, origin: Moment) -> Board {
  match caller {
    :team(_) => team_board(state)
    :owner(account, _) => Map.of(
      state.open_cases(account),
      ((id, case)) => ("ATTEMPT {id.1}", describe_stage(case.attempt, origin)),
    )
    :friend(account, name, _) => friend_board(friend_view(state, account, name))
    :claimant(id, _) => claimant_board(id, claimant_view(state, id, origin))
  }
}

// The team sees the oldest recommendations, and later ones as it deals with those.
fn team_board(state: State) -> Board {
  var statuses = Board()
  for row in state.cases.all_by(it => it.recommended).limit(max_recommendations_shown) {
    (account, number) = row.key()
    advice = state.advice((account, number)) else panic("a recommended attempt has advice")
    statuses["RECOMMENDED {account} {number}"] = advice.name
  }

  statuses
}

// A friend sees only their own call in each open attempt, and nothing of what other friends have
// said. They only see whether the claimant is connected while that call is open.
data FriendView { number: Int, own: Witness?, is_left_out: Bool, is_claimant_here: Bool }

fn friend_view(state: State, account: Name, name: Name) -> List<FriendView> {
  claim result.size == state.open_cases(account).size
  claim every i, (id, case) in state.open_cases(account) {
    result[i].number == id.1
      and result[i].own == part_in(case, name)
      and result[i].is_left_out == is_left_out_of(state, account, case, name)
      and result[i].is_claimant_here
        == (is_on_call_in(case, name) and is_connected(state, case.applicant.ticket))
  }

  state.open_cases(account).map(((id, case)) => {
    seat = case.attempt.witnesses.find_where(each => each.name == name)
    own = seat.map(at => copy case.attempt.witnesses[at])
    is_left_out = seat is some(at) and friend.is_left_out(state, account, case.attempt, at)
    is_claimant_here = own is some(witness)
      and witness.is_on_call()
      and state.switchboard.is_connected(case.applicant.ticket)
    FriendView { number: id.1, own, is_left_out, is_claimant_here }
  })
}

fn friend_board(views: [FriendView]) -> Board {
  var statuses = Board()
  for view in views {
    witness = view.own else continue
    if witness.is_on_call() {
      statuses["CALL {view.number}"] = describe_presence(view.is_claimant_here)
      if witness.has_conversed() { statuses["VERDICT {view.number}"] = "wanted" }
    } else if witness.call is :answered(verdict) {
      statuses["VERDICT {view.number}"] = verdict.name
    } else if not view.is_left_out {
      statuses["CALL {view.number}"] = "unasked"
    }
  }

  statuses
}

// A claimant may be anyone, so isn't shown the friends' names or their verdicts.
data ClaimantView {
  stage: Text,
  is_friend_here: List<Bool?>,  // By seat, and none if that call isn't open.
}

fn claimant_view(state: State, id: AttemptId, origin: Moment) -> ClaimantView? {
  claim if state.cases.row(id) is some(case) {
    result is some(view)
      and view.stage == describe_stage(case.attempt, origin)
      and view.is_friend_here.size == case.attempt.witnesses.size
      and every seat, witness in case.attempt.witnesses {
        view.is_friend_here[seat]
          == if case.attempt.is_open() and has_open_call(witness) {
            some(is_here(state, id, seat))
          } else {
            none
          }
      }
  }

  attempt = (try state.cases.get(id)).attempt
  is_friend_here: List<Bool?> = List.filled_by(attempt.witnesses.size, seat => {
    if not attempt.is_open() or not attempt.witnesses[seat].is_on_call() { return none }
    state.switchboard.is_connected(calls.key_of(state, id, Seat(seat), :friend))
  })

  ClaimantView { stage: describe_stage(attempt, origin), is_friend_here }
}

fn claimant_board(id: AttemptId, seen: ClaimantView?) -> Board {
  view = seen else return Board()
  var statuses = Board()
  statuses["ATTEMPT {id.1}"] = view.stage
  for seat, presence in view.is_friend_here {
    is_present = presence else continue
    statuses["CALL {calls.number_for(:claimant, id, Seat(seat))}"] = describe_presence(is_present)
  }

  statuses
}

fn describe_presence(is_here: Bool) -> Str {
  if is_here { "here" } else { "away" }
}

// `origin` is that of the relay's count of its running time.
pub fn describe_stage(attempt: Attempt, origin: Moment) -> Text {
  match attempt.stage {
    :gathering => "gathering"
    :waiting(_) => "waiting until {origin + attempt.wait_end()}"
    :recommended(_) => "recommended"
    :ended(ending, _) => "ended {ending.name}"
  }
}

// Returns the lines that bring a client from one board to the next.
pub fn changes(shown: Board, current: Board) -> Text {
  var lines = ""
  for subject, _ in shown {
    if not current.has(subject) { lines.add("* {subject} closed\n") }
  }

  for subject, status in current {
    if shown.get(subject) != status { lines.add("* {subject} {status}\n") }
  }

  lines
}
