// Whoever knows a device's name can sign in as that device, so the relay never gives one.
import server/scenarios { Checkpoint, close }
import ./scene { ask, key_in, no_probation, pass, receive, report, send, with_attempt, with_wait }

with scenarios

const names: List<Text> = ["bob", "cy", "di"]

// The first three are bob's, cy's and di's own.
const devices: List<Text> = [
  "c410dfe6c54a05488d39ec885bc8eaa1",
  "7be01f5a9d3c48e2a6b47c90f1d2e835",
  "02a9c6d1e8f74b35907d5ea3b1c4f668",
  "family-tablet",
]

const friends: List<Text> = ["bob elm {devices[0]}", "cy oak {devices[1]}", "di ash {devices[2]}"]
const flags = "{no_probation} --wait 10m"

// Returns the lines of an owner's FRIENDS, from the circle on.
fn ties(owner: Str) -> List<Text> {
  ask(owner, "FRIENDS").lines()[1..].map(line => "circle {line.cut_text(" circle ").1 else ""}")
}

fn links() -> List<Text> { report().filter(line => line.starts_with("link ")) }

test "FRIENDS numbers the devices, and a report only says that one is shared" {
  with_attempt(flags, friends, opened => {
    expect ask("borrowed", "FRIEND ann cy {opened.friend_keys[1]} {devices[0]}") == "OK"
    expect ask("ann", "DEVICE di family-tablet") == "OK"
    expect ties("ann") == [
      "circle bob household elm device 1",
      "circle bob household oak device 2 device 1",
      "circle di household ash device 3 device 4",
    ]

    expect links() == ["link bob and cy share a device"]
    expect ask("ann", "HOUSEHOLD di oak") == "OK"
    expect links() == ["link bob and cy share a device", "link cy and di share household oak"]
  })
}

test "a friend who has named the same friends learns nothing to sign in with" {
  with_wait(flags, friends, opened => {
    waiting = ask("team", "ATTEMPTS ann")
    expect waiting.starts_with("OK 1\n1 waiting until ")

    expect ask("di's own", "OWNER di {key_in(ask("team", "ENROLL di"))}") == "OK"
    for seat, name in names[..2] {
      invitation = key_in(ask("di's own", "ADD {name} {name}-flat"))
      key = key_in(ask("{name} joins", "JOIN di {name} {invitation}"))
      expect ask("{name} for di", "FRIEND di {name} {key} {devices[seat]}") == "OK"
    }

    expect ties("di's own")
      == ["circle bob household bob-flat device 1", "circle cy household cy-flat device 2"]
    for number in 1..=2 {
      expect ask("di {number}", "FRIEND ann di {opened.friend_keys[2]} {number}") == "OK"
    }

    expect ask("team", "ATTEMPTS ann") == waiting and links() == []
  })
}

type Seat = Int where 0 <= it < 3
type Device = Int where 0 <= it < 4

type Step =
  | dials_in(Seat, Device)
  | is_declared(Seat, Device)
  | moves_in(Seat)
  | vouches(Seat)
  | is_removed(Seat)
  | wait_passes

type Steps = List<Step> where it.size <= 8

// Returns the requests that make up a step, each with its connection.
fn requests(step: Step, keys: [Text]) -> List<(Text, Text)> {
  match step {
    :dials_in(seat, device) => [
      (names[seat], "FRIEND ann {names[seat]} {keys[seat]} {devices[device]}"),
    ]
    :is_declared(seat, device) => [("ann", "DEVICE {names[seat]} {devices[device]}")]
    :moves_in(seat) => [("ann", "HOUSEHOLD {names[seat]} oak")]
    :vouches(seat) => [
      (names[seat], "SAY 1 Hello"),
      ("claimant", "SAY {seat + 1} Hello"),
      (names[seat], "VERDICT 1 yes"),
    ]
    :is_removed(seat) => [("ann", "REMOVE {names[seat]}")]
    :wait_passes => []
  }
}

const listings: List<(Text, Text)> = [
  ("ann", "FRIENDS"),
  ("team", "ATTEMPTS ann"),
  ("team", "REPORT ann 1"),
  ("claimant", "CODE"),
]

const linked_late: List<Step> = [
  :vouches(0),
  :vouches(1),
  :wait_passes,
  :dials_in(1, 0),
  :is_declared(2, 3),
  :moves_in(2),
]

test "no line that anyone gets, and none in the log, has a device's name" (drawn: Steps) {
  steps: List<Step> = each(drawn, linked_late)
  with_attempt(flags, friends, opened => {
    var lines = List<Text>()
    for step in steps {
      if step is :dials_in(seat, _) { close(names[seat]) }
      if step is :wait_passes { pass(10m) }
      for (connection, request) in requests(step, opened.friend_keys) + listings {
        lines.extend(send(connection, request))
      }

      for connection in names + ["ann", "team", "claimant"] { lines.extend(receive(connection)) }
    }

    log = Checkpoint {}.log_lines()
    expect not log.is_empty()
    expect (lines + log).filter(line => devices.any(device => line.contains(device))) == []
  })
}
