// Whoever knows a device's name can sign in as that device, so the relay never gives one.
import server/scenarios
import ./scene { accept_invitation, ask, enroll_ann, invite, key_in, open_claim, vouch, with_flags }

with scenarios

const names: List<Text> = ["bob", "cy", "di"]

// The first three are bob's, cy's and di's own.
const devices: List<Text> = [
  "c410dfe6c54a05488d39ec885bc8eaa1",
  "7be01f5a9d3c48e2a6b47c90f1d2e835",
  "02a9c6d1e8f74b35907d5ea3b1c4f668",
  "family-tablet",
]

// Opens attempt 1 on ann's account, and gives the scene her friends' keys.
fn with_attempt(scene: fn([Text])) {
  with_flags("--half-after 0s --full-after 0s --wait 10m", () => {
    _ = enroll_ann()
    var keys = List<Text>()
    for seat, name in names {
      keys.push(accept_invitation(name, invite("{name} {["elm", "oak", "ash"][seat]}")))
      expect ask(name, "FRIEND ann {name} {keys[seat]} {devices[seat]}") == "OK"
    }

    _ = open_claim("claimant")
    scene(keys)
  })
}

// Returns the lines of an owner's FRIENDS, from the circle on.
fn ties(owner: Str) -> List<Text> {
  ask(owner, "FRIENDS").lines()[1..].map(line => "circle {line.cut_text(" circle ").1 else ""}")
}

fn links() -> List<Text> {
  ask("team", "REPORT ann 1").lines().filter(line => line.starts_with("link ")).map(it => copy it)
}

test "FRIENDS numbers the devices, and a report only says that one is shared" {
  with_attempt(keys => {
    expect ask("borrowed", "FRIEND ann cy {keys[1]} {devices[0]}") == "OK"
    expect ask("ann", "DEVICE di family-tablet") == "OK"
    expect ties("ann") == [
      "circle bob household elm device 1",
      "circle bob household oak device 2 device 1",
      "circle di household ash device 3 device 4",
    ]

    expect links() == ["link bob and cy share a device"]
    expect ask("ann", "HOUSEHOLD di oak") == "OK"
    expect links() == ["link bob and cy share a device", "link cy and di share household oak"]
  })
}

test "a friend who has named the same friends learns nothing to sign in with" {
  with_attempt(keys => {
    vouch("bob", 1)
    vouch("cy", 2)
    waiting = ask("team", "ATTEMPTS ann")
    expect waiting.starts_with("OK 1\n1 waiting until ")

    expect ask("di's own", "OWNER di {key_in(ask("team", "ENROLL di"))}") == "OK"
    for seat, name in names[..2] {
      invitation = key_in(ask("di's own", "ADD {name} {name}-flat"))
      key = key_in(ask("{name} joins", "JOIN di {name} {invitation}"))
      expect ask("{name} for di", "FRIEND di {name} {key} {devices[seat]}") == "OK"
    }

    expect ties("di's own")
      == ["circle bob household bob-flat device 1", "circle cy household cy-flat device 2"]
    for number in 1..=2 {
      expect ask("di {number}", "FRIEND ann di {keys[2]} {number}") == "OK"
    }

    expect ask("team", "ATTEMPTS ann") == waiting and links() == []
  })
}
