// Explains an attempt to the recovery team. Each line begins with a word that says what it's about.
import ./attempts { Stage }
import ./notices { describe_stage }
import ./state { Advice, State }
import ./support { Weight }
import ./witnesses { Witness, points }
import ./words { AttemptId, Name }

pub fn explain(state: State, id: AttemptId, origin: Moment) -> List<Text> {
  case = state.case(id)
  attempt = case.attempt
  friends = attempt.witnesses
  var lines: List<Text> = [
    "advice {describe_advice(state.advice(id))}",
    "stage {describe_stage(attempt, origin)}",
    "opened {attempt.opened} from {case.applicant.source}",
    "contact {case.applicant.contact}",
    "support {points(friends, :given)} of the {attempt.policy.points_needed()} points needed",
  ]

  for seat, friend in friends {
    (counted, reason) = contribution(friends, seat)
    weight_note = describe_weight(friend.had_joined, friend.weight)
    step_note = if friend.stepped_forward { " (stepped forward)" } else { "" }
    lines.push("friend {friend.name} {counted} {reason}{weight_note}{step_note}")
  }

  for link in attempt.links {
    shared = match link.tie {
      :household(name) => "household {name}"
      :device(_) => "a device"
    }

    lines.push("link {friends[link.first].name} and {friends[link.second].name} share {shared}")
  }

  lines.append(describe_denials(state, id))
  lines.push("history {describe_history(state, id)}")
  lines
}

table describe_advice(advice: Advice?) -> Str {
  some(:restore)     => "restore - independent friends vouched, and the owner hasn't objected in the wait"
  some(:investigate) => "investigate - independent friends vouched, but a friend says it isn't the owner"
  none               => "none"
}

// Returns the points that this friend adds to the support, and why.
fn contribution(friends: [Witness], seat: Size) -> (Weight, Text) {
  friend = friends[seat]
  match friend.call {
    :unasked | :expected(_) | :overdue if friend.stepped_forward => (0, "hasn't given a verdict")
    :unasked => (0, "wasn't asked")
    :expected(_) | :overdue => (0, "was asked, and hasn't given a verdict")
    :answered(:no) => (0, "says that it isn't the owner")
    :answered(:unsure) => (0, "couldn't tell")
    :answered(:yes) => {
      speaker = speaker_for(friends, friend.circle)
      if speaker.name == friend.name {
        (friend.weight, "vouched after a two-way conversation")
      } else {
        (0, "vouched, but counts as one with {speaker.name}")
      }
    }
  }
}

fn speaker_for(friends: [Witness], circle: Int) -> Witness {
  vouchers = friends.filter(friend => friend.circle == circle and friend.call is :answered(:yes))
  vouchers.min_by(friend => -friend.weight) else panic("somebody in this circle vouched")
}

table describe_weight(had_joined: Bool, weight: Weight) -> Str {
  false | _                   => " (hadn't signed in when the attempt opened)"
  true  | 0                   => " (named too recently to count)"
  true  | support.full_weight => ""
  true  | _                   => " (named recently, so counts for half)"
}

// Names each friend who said no in another attempt, with the highest such attempt. A withdrawn
// attempt is left out, unless there's advice: its "no" still counts in that, so the team needs it.
fn describe_denials(state: State, id: AttemptId) -> List<Text> {
  has_advice = state.advice(id) is not none
  var highest = Map<Name, Int>()
  for row in state.cases.all_with_key(it => it.disputed, id.0) {
    if row.key() == id or (row.value().attempt.is_withdrawn() and not has_advice) { continue }
    for friend in row.value().attempt.witnesses {
      if friend.call is :answered(:no) { highest[friend.name] = row.key().1 }
    }
  }

  highest.keys().sorted().map(name => "denied by {name} in attempt {highest[name]}")
}

// An impostor who is found out can try again, so the team is shown how other attempts went.
fn describe_history(state: State, id: AttemptId) -> Text {
  var others = 0, stopped = 0, denied = 0, withdrawn = 0
  approvals = approval_times(state, id.0)
  for row in state.cases.all().under(id.0) {
    if row.key() == id { continue }
    attempt = row.value().attempt
    if attempt.is_withdrawn() {
      withdrawn += 1
      continue
    }

    others += 1
    if was_stopped_by_owner(attempt.stage, approvals) { stopped += 1 }
    if attempt.is_disputed() { denied += 1 }
  }

  noun = if others == 1 { "attempt" } else { "attempts" }
  withdrawn_note = if withdrawn > 0 { ", {withdrawn} withdrawn" } else { "" }
  "{others} other {noun}, {stopped} stopped by the owner, {denied} denied by a friend{withdrawn_note}"
}

fn approval_times(state: State, account: Name) -> List<Moment> {
  var times = List<Moment>()
  for row in state.cases.all().under(account) {
    if row.value().attempt.stage is :ended(:approved, at) { times.push(at) }
  }

  times
}

// An attempt is superseded when the owner changes the friends, or else in the same change as
// another attempt's approval.
fn was_stopped_by_owner(stage: Stage, approvals: [Moment]) -> Bool {
  stage is :ended(:objected, _) or (stage is :ended(:superseded, at) and not approvals.has(at))
}
