// What each caller is told without asking. A caller's board has a status for each subject that
// concerns them, and their connection sends whatever has changed on it. The board is worked out
// from the state, so someone who reconnects misses nothing that still matters.
import ./attempts { Attempt }
import ./callers { Caller }
import ./state { State }

pub type Board = Map<Text, Text>

pub fn board(state: State, caller: Caller) -> Board {
  var statuses = Board()
  match caller {
    :team | :friend(_, _, _) => {}
    :owner(account, _) => for (id, case) in state.open_cases(account) {
      statuses["ATTEMPT {id.1}"] = describe_stage(case.attempt)
    }
    :claimant(id, _) => if state.cases.get(id) is some(case) {
      statuses["ATTEMPT {id.1}"] = describe_stage(case.attempt)
    }
  }

  statuses
}

pub fn describe_stage(attempt: Attempt) -> Text {
  match attempt.stage {
    :gathering => "gathering"
    :waiting(since) => "waiting until {since + attempt.policy.wait}"
    :recommended(_) => "recommended"
    :ended(ending, _) => "ended {ending.name}"
  }
}

// Returns the lines that bring a client from one board to the next.
pub fn changes(shown: Board, current: Board) -> Text {
  var lines = ""
  for subject, _ in shown {
    if not current.has(subject) { lines.add("* {subject} closed\n") }
  }

  for subject, status in current {
    if shown.get(subject) != status { lines.add("* {subject} {status}\n") }
  }

  lines
}
