// Time that the relay is down doesn't count toward a wait.
import time
import server/scenarios {
  checkpoint, close, kill, move_clock, power_loss, send_sigterm, start, wait,
}
import ./scene {
  ask, enroll_ann, name_friends, open_claim, pass, receive, send, sign_in_team, vouch, with_flags,
}

with scenarios

fn date() -> Moment { Moment.from_ms(checkpoint().at) }

data Issued { owner: Text, friends: List<Text> }

// Takes attempt 1 to the start of its wait.
fn begin_waiting() -> Issued {
  keys = Issued { owner: enroll_ann(), friends: name_friends(["bob elm", "cy oak"]) }
  _ = open_claim("claimant")
  vouch("bob", 1)
  vouch("cy", 2)
  keys
}

// Starts the relay once it has been down for this long, and signs the team in again.
fn start_after(outage: Duration) {
  move_clock(outage)
  start([])
  close("team")
  sign_in_team()
}

fn time_in(line: Str?) -> Moment {
  expect line is some(text) and text.contains("waiting until ")
  time.parse(line?.words().last() else "") else panic("it ends with a time")
}

test "an outage that outlasts the wait leaves the owner the rest of it" {
  with_flags("--wait 10m", () => {
    keys = begin_waiting()
    noon = time_in(receive("ann").last()) - 10m
    wait(noon + 4m - date())
    kill()
    start_after(56m)

    until = time_in(send("laptop", "OWNER ann {keys.owner}").last())
    expect noon + 66m <= until <= noon + 67m
    wait(noon + 65m - date())
    expect ask("team", "APPROVE ann 1 restore") == "ERR early"
    wait(until - date())
    expect receive("team") == ["* RECOMMENDED ann 1 restore"]
  })
}

fn waiting_until(attempt: Int = 1) -> Moment {
  time_in(ask("team", "REPORT ann {attempt}").lines().first_where(it => it.starts_with("stage ")))
}

fn expect_recommended_at(until: Moment) {
  pass(until - date() - 5s)
  expect ask("team", "APPROVE ann 1 restore") == "ERR early"
  wait(2s)
  expect receive("team") == ["* RECOMMENDED ann 1 restore"]
}

table Span | time: Duration {
  instant  | 0s
  seconds  | 25s
  minutes  | 4m
  hours    | 11h
}

type Stop = killed | loses_power | is_stopped
type Interruption { runs: Span, stop: Stop, is_down: Span }
type Interruptions = List<Interruption> where it.size <= 4

test "each outage adds its length to the wait, and at most a minute more" (drawn: Interruptions) {
  with_flags("--wait 50h", () => {
    _ = begin_waiting()
    var until = waiting_until()
    for step in drawn {
      pass(step.runs.time)
      expect waiting_until() == until
      stopped = date()
      match step.stop {
        :killed => kill()
        :loses_power => power_loss()
        :is_stopped => send_sigterm()
      }

      move_clock(step.is_down.time * 10)
      down = date() - stopped
      start_after(0s)
      later = waiting_until()
      expect down <= later - until <= down + 1m
      until = later
    }

    expect_recommended_at(until)
  })
}
