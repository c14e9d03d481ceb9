// Plays the same steps on two relays that differ in a secret, and compares every line that an
// outsider is sent. This covers the greeting and the connection, where the proofs stop.
import server/scenarios { checkpoint, count_writes_containing }
import ./scene { ask_code, gather, pass, receive, send, with_relay }
import ./witnesses { Verdict }

with scenarios

type Seat = Int where 0 <= it < 3

type Step =
  | friend_says(Seat)
  | claimant_says(Seat)
  | talk(Seat)
  | answer(Seat, Verdict)
  | offer(Seat)
  | half_hour

type Steps = List<Step> where it.size <= 8

data World {
  names: List<Text> = ["bob", "cy", "di"],
  other_words: Text = "the night ferry",  // What's said on every call but the first.
  swaps_doubts: Bool = false,             // Whether the other friends trade "no" and "unsure".
}

// Returns the requests that make up a step, each with its connection.
fn World.requests(self, step: Step, code: Str) -> List<(Text, Text)> {
  match step {
    :friend_says(seat) => [(@names[seat], "SAY 1 {@words(seat)}")]
    :claimant_says(seat) => [("claimant", "SAY {seat + 1} {@words(seat)}")]
    :talk(seat) => @requests(:friend_says(seat), code) + @requests(:claimant_says(seat), code)
    :answer(seat, verdict) => [(@names[seat], "VERDICT 1 {@verdict(seat, verdict).name}")]
    :offer(seat) => [(@names[seat], "OFFER 1 {code}")]
    :half_hour => []
  }
}

fn World.words(self, seat: Seat) -> Text {
  if seat == 0 { "hello" } else { @other_words }
}

fn World.verdict(self, seat: Seat, verdict: Verdict) -> Verdict {
  if seat == 0 or not @swaps_doubts or verdict is :yes { return verdict }
  if verdict is :no { :unsure } else { :no }
}

// Returns the lines that these connections get, less the ticket and the times, which always differ.
fn World.lines_sent_to(self, outsiders: [Text], steps: [Step]) -> List<Text> {
  var lines = List<Text>()
  with_relay(() => {
    _ = gather(@names.map(name => "{name} {name}-flat").map(friend => friend[..]))
    since = checkpoint()
    opening = send("claimant", "CLAIM ann call me")
    if outsiders.has("claimant") { lines.extend(opening[1..]) }
    code = ask_code()
    for step in steps {
      if step is :half_hour { pass(30m) }
      for (connection, request) in @requests(step, code) {
        reply = send(connection, request)
        if outsiders.has(connection) { lines.extend(reply) }
      }

      for outsider in outsiders { lines.extend(receive(outsider)) }
    }

    expect count_writes_containing(@other_words) == 0 and not since.was_logged(@other_words)
  })

  lines.map(line => copy line.cut_text(" until ").0)
}

// Short random runs seldom get as far as the wait, so each test plays this too.
const whole_story: List<Step> = [
  :talk(0),
  :talk(1),
  :answer(1, :no),
  :talk(1),
  :half_hour,
  :talk(2),
  :answer(2, :yes),
  :answer(0, :yes),
]

const story_with_offer: List<Step> = [:offer(2), :talk(2), :half_hour, :answer(2, :no)]

const secret_friends: World = World { names: ["xena", "al", "m"], swaps_doubts: true }

test "a claimant can't tell who the friends are, or a no from an unsure" (drawn: Steps) {
  steps: List<Step> = each(drawn, whole_story, story_with_offer)
  expect World {}.lines_sent_to(["claimant"], steps)
    == secret_friends.lines_sent_to(["claimant"], steps)
}

test "a friend, the owner and the team can't tell what's said on another call" (drawn: Steps) {
  steps: List<Step> = each(drawn, whole_story, story_with_offer)
  outsiders: List<Text> = ["bob", "ann", "team"]
  other = World { names: ["bob", "al", "m"], other_words: "a red bicycle", swaps_doubts: true }
  expect World {}.lines_sent_to(outsiders, steps) == other.lines_sent_to(outsiders, steps)
}

test "the two sides of a call do hear what's said on it" {
  for side in ["cy", "claimant"] {
    expect World {}.lines_sent_to([side], [:talk(1)]).any(line => line.ends_with("the night ferry"))
  }
}
