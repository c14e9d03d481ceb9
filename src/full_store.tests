// The relay on a disk that has run out of space. test/full_memory.py has one that's out of memory.
import server/scenarios { close }
import ./scene {
  ask, ask_code, fill_disk, gather, gather_support, open_claim, pass, receive, report, with_flags,
}

with scenarios

// Has bob and cy get attempt 1 recommended, while a stranger has them on the calls of attempt 2.
// Then fills the disk, and returns the keys of bob, cy and di.
fn recommend_and_fill_disk() -> List<Text> {
  keys = gather(["bob elm", "cy oak", "di ash"])
  _ = open_claim("claimant")
  gather_support()
  pass(1m)
  _ = open_claim("stranger")
  fill_disk()
  keys
}

test "on a full disk, a friend who vouched can sign in from a new device, which is recorded" {
  with_flags("--wait 1m", () => {
    keys = recommend_and_fill_disk()
    expect ask("laptop", "FRIEND ann bob {keys[0]} cy-phone") == "OK"
    expect report().has("link bob and cy share a device") and report().has("stage gathering")
  })
}

test "on a full disk, a message doesn't cut off the friend who gets it" {
  with_flags("--wait 1m", () => {
    _ = recommend_and_fill_disk()
    _ = receive("bob")
    expect ask("stranger", "SAY 1 hello") == "OK"
    expect receive("bob") == ["* FROM 2 hello"]
    expect ask("bob", "VERDICT 1 no") == "OK"
  })
}

test "on a full disk, a message doesn't count, and the reserve is kept from friends who aren't asked" {
  with_flags("--wait 1m", () => {
    keys = recommend_and_fill_disk()
    expect ask("stranger", "SAY 1 It's Ann") == "OK" and ask("bob", "SAY 2 Is it?") == "OK"
    expect ask("bob", "VERDICT 2 yes") == "ERR silent"
    expect ask("laptop", "FRIEND ann di {keys[2]} di-laptop") == "ERR down"
    expect ask("phone", "FRIEND ann di {keys[2]} di-phone") == "OK"
  })
}

test "on a full disk, codes are told and checked, and an unasked friend can say no but not offer" {
  with_flags("--wait 1m", () => {
    keys = recommend_and_fill_disk()
    pass(30m)  // The relay can't save that this has run out bob's time.
    code = ask_code("stranger")
    expect ask("bob", "OFFER 2 {code}") == "OK" and ask("di", "OFFER 1 {code}") == "ERR wrong"
    expect ask("di", "OFFER 2 {code}") == "ERR down"
    expect report(2).has("friend di 0 wasn't asked")

    expect ask("phone", "FRIEND ann di {keys[2]} di-phone") == "OK"
    expect ask("phone", "VERDICT 1 no") == "OK"
    expect ask("team", "APPROVE ann 1 restore") == "ERR changed"
    expect ask("ann", "OBJECT") == "OK 2"
  })
}

test "on a full disk, a friend who has stepped forward can sign in from a new device" {
  with_flags("--wait 1m", () => {
    keys = gather(["bob elm", "cy oak", "di ash"])
    _ = open_claim("claimant")
    expect ask("di", each("OFFER 1 {ask_code()}", "VERDICT 1 unsure")) == "OK"
    fill_disk()
    expect ask("laptop", "FRIEND ann di {keys[2]} di-laptop") == "OK"
    expect ask("laptop", "VERDICT 1 no") == "OK"
  })
}

test "on a full disk, a withdrawal is refused, and the owner can still object" {
  with_flags("--wait 1m", () => {
    _ = recommend_and_fill_disk()
    expect ask(each("claimant", "stranger"), "WITHDRAW") == "ERR down"
    expect ask("team", "ATTEMPTS ann") == "OK 2\n1 recommended\n2 gathering"
    expect ask("ann", "OBJECT") == "OK 2"
  })
}

type Voucher = Int where 0 <= it < 2
type Device = Int where 0 <= it < 3  // They've only used the first before.
type Step = dials_in(Voucher, Device) | speaks(Voucher) | is_spoken_to(Voucher) | half_hour
type Steps = List<Step> where it.size <= 8

test "whatever happens on a full disk, a friend can take back a vouch" (steps: Steps) {
  with_flags("--wait 1m", () => {
    names: List<Text> = ["bob", "cy"]
    keys = recommend_and_fill_disk()
    for step in steps {
      match step {
        :dials_in(seat, device) => {
          name = names[seat]
          close(name)
          expect ask(name, "FRIEND ann {name} {keys[seat]} {name}-{["phone", "pc", "tv"][device]}")
            == "OK"
        }
        :speaks(seat) => { expect ask(names[seat], "SAY 2 Who is this?") == "OK" }
        :is_spoken_to(seat) => { expect ask("stranger", "SAY {seat + 1} It's Ann") == "OK" }
        :half_hour => pass(30m)
      }
    }

    name = each("bob", "cy")
    expect ask(name, "VERDICT 1 no") == "OK"
    expect report().has("friend {name} 0 says that it isn't the owner")
      and report().has("advice none")
  })
}
