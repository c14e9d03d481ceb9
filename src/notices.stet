// What each caller is told without asking. A caller's board has a status for each subject that
// concerns them, and their connection sends whatever has changed on it. The board is worked out
// from the state, so someone who reconnects misses nothing that still matters.
import ./access_keys { KeyHash }
import ./attempts { Attempt }
import ./callers { Caller }
import ./calls
import ./circles { Seat }
import ./state { State }
import ./words { AttemptId, Name }

const max_recommendations_shown = 100

pub type Board = Map<Text, Text>

pub fn board(state: State, caller: Caller) -> Board {
  match caller {
    :team(_) => team_board(state)
    :owner(account, _) => Map.of(
      state.open_cases(account),
      ((id, case)) => ("ATTEMPT {id.1}", describe_stage(case.attempt)),
    )
    :friend(account, name, _) => friend_board(state, account, name)
    :claimant(id, _) => claimant_board(state, id)
  }
}

// The team sees the oldest recommendations, and later ones as it deals with those.
fn team_board(state: State) -> Board {
  var statuses = Board()
  for row in state.cases.all_by(it => it.recommended).limit(max_recommendations_shown) {
    (account, number) = row.key()
    advice = row.value().attempt.advice() else panic("a recommended attempt has advice")
    statuses["RECOMMENDED {account} {number}"] = advice.name
  }

  statuses
}

// A friend sees only their own calls, and nothing of what other friends have said.
fn friend_board(state: State, account: Name, name: Name) -> Board {
  var statuses = Board()
  for (id, case) in state.open_cases(account) {
    witness = case.attempt.witnesses.first_where(each => each.name == name) else continue
    if witness.is_on_call() {
      statuses["CALL {id.1}"] = describe_presence(state, case.applicant.ticket)
      if witness.has_conversed() { statuses["VERDICT {id.1}"] = "wanted" }
    } else if witness.call is :answered(verdict) {
      statuses["VERDICT {id.1}"] = verdict.name
    }
  }

  statuses
}

// A claimant may be anyone, so isn't shown the friends' names or their verdicts.
fn claimant_board(state: State, id: AttemptId) -> Board {
  case = state.cases.get(id) else return Board()
  var statuses = Board()
  statuses["ATTEMPT {id.1}"] = describe_stage(case.attempt)
  if not case.attempt.is_open() { return statuses }

  for index, witness in case.attempt.witnesses {
    if not witness.is_on_call() { continue }
    seat = Seat(index)
    statuses["CALL {calls.number_for(:claimant, id, seat)}"] =
      describe_presence(state, calls.key_of(state, id, seat, :friend))
  }

  statuses
}

fn describe_presence(state: State, key: KeyHash?) -> Str {
  if state.switchboard.is_connected(key) { "here" } else { "away" }
}

pub fn describe_stage(attempt: Attempt) -> Text {
  match attempt.stage {
    :gathering => "gathering"
    :waiting(since) => "waiting until {since + attempt.policy.wait}"
    :recommended(_) => "recommended"
    :ended(ending, _) => "ended {ending.name}"
  }
}

// Returns the lines that bring a client from one board to the next.
pub fn changes(shown: Board, current: Board) -> Text {
  var lines = ""
  for subject, _ in shown {
    if not current.has(subject) { lines.add("* {subject} closed\n") }
  }

  for subject, status in current {
    if shown.get(subject) != status { lines.add("* {subject} {status}\n") }
  }

  lines
}
