// Plays random recoveries against a slow model, which is written from the rules' words and shares
// no code with the relay.
import sim
import server/saved_state
import ./access_keys
import ./accounts { Account }
import ./attempts { Party }
import ./bench { run_until }
import ./claimant
import ./friend
import ./owner
import ./protocol { FriendRequest }
import ./refusal { Refusal }
import ./report
import ./state { Applicant, State }
import ./support { Policy }
import ./ticker { Ticker }
import ./witnesses { Verdict }
import ./words { AttemptId }

const friend_count = 6
const opening = Moment.epoch() + 2_400h

data Person {
  days_known: Int,  // How long before the attempt they first signed in, or 0 if they hadn't.
  things: Set<Text>,
  has_listened: Bool = false,
  has_spoken: Bool = false,
  vouches: Bool = false,
  had_signed_in: Bool,
  has_answered: Bool = false,
  was_asked: Bool = false,  // The model doesn't choose whom to ask, and reads this from the report.
  stepped_forward: Bool = false,
}

fn are_linked(people: [Person], a: Int, b: Int) -> Bool {
  var things = copy people[a].things
  for _ in people {
    for person in people {
      if person.things.has_any(things) { things.add_all(person.things) }
    }
  }

  people[b].things.has_any(things)
}

// The most that any set of vouchers is worth, if no two of them are linked.
fn independent_support(people: [Person], chosen: [Int] = [], next: Int = 0) -> Int {
  if next == people.size { return 0 }
  without = independent_support(people, chosen, next + 1)
  person = people[next]
  if not person.vouches or chosen.any(other => are_linked(people, other, next)) { return without }

  worth = if person.days_known >= 30 { 100 } else if person.days_known >= 7 { 50 } else { 0 }
  max(without, worth + independent_support(people, (copy chosen) + [next], next + 1))
}

type World {
  state: State = State {},
  people: List<Person> = [],
  now: Moment = opening,
  enough_since: Moment? = none,
}

fn World.name_friends(edit self) {
  @state.accounts.put("ann", Account { owner_key: access_keys.hash("key") })
  for seat in 0..friend_count {
    (days_known, home) = (sim.one_of([0, 6, 7, 29, 30, 30, 99, 99]), Sim.below(8))
    var tx = saved_state.fake_tx("", opening - 2_400h)
    _ = owner.run(edit @state, edit tx, "ann", :add("f{seat}", "home-{home}"))
    has_signed_in = Sim.below(10) > 0
    if has_signed_in {
      friend.record_sign_in(edit @state, "ann", "f{seat}", "f{seat}", opening - 24h * days_known)
    }

    @people.push(Person {
      days_known: if has_signed_in { days_known } else { 0 },
      things: Set.of(["household {home}"]),
      had_signed_in: has_signed_in,
    })
  }
}

// Does one thing, and notes it in the model if the relay accepts it.
fn World.step(edit self) {
  seat = Sim.below(friend_count)
  edit person = @people[seat]
  var tx = saved_state.fake_tx("", @now)
  has_call = (person.was_asked or person.stepped_forward) and not person.has_answered
  match Sim.below(23) {
    0 => {
      device = Sim.below(4)
      friend.record_sign_in(edit @state, "ann", "f{seat}", "device-{device}", @now)
      person.things.add("device {device}")
    }
    1 => {
      @now += sim.one_of([1m, 31m, 12h, 36h - 1ms, 36h])
      run_until(edit @state, @now)
      @state.apply(("ann", 1), :time_passed, @now)
    }
    2..=12 => {
      to = sim.one_of(Party.all)
      @state.apply(("ann", 1), :delivered(seat, to), @now) catch e {
        expect e is :ended or not has_call
        fail e
      }

      expect has_call
      if to is :friend { person.has_listened = true } else { person.has_spoken = true }
    }
    13..=14 => {
      (code, is_right) = (@state.case(("ann", 1)).code(), Sim.below(4) > 0)
      request = FriendRequest.offer(1, if is_right { code } else { (code + 1) % 1_000_000 })
      _ = friend.run(edit @state, edit tx, "ann", "f{seat}", request) catch e {
        if e is :ended { fail e }
        expect why_no_offer(person, is_right) == e
        return
      }

      expect why_no_offer(person, is_right) is none
      if not person.was_asked { person.stepped_forward = true }
    }
    15 => {
      // The clock is set, or the relay is paused. That gives a wait no time, and takes none away.
      jump = sim.one_of([61s, -61s, 36h, -36h])
      @now += jump
      @enough_since = @enough_since.map(since => since + jump)
      Ticker { last: @state.uptime.read(@now) }.tick(edit @state.uptime, @now)
      @state.apply(("ann", 1), :time_passed, @now)
    }
    else => {
      verdict = if Sim.below(16) > 0 { Verdict.yes } else { sim.one_of(Verdict.all) }
      may_raise_alarm = person.had_signed_in and verdict is not :yes
      _ = friend.run(edit @state, edit tx, "ann", "f{seat}", :verdict(1, verdict)) catch e {
        expect e is :ended or person.has_answered or not may_raise_alarm
        fail e
      }

      expect has_call or person.has_answered or may_raise_alarm
      if not person.was_asked { person.stepped_forward = true }
      person.has_answered = true
      person.vouches = verdict is :yes
      expect not person.vouches or (person.has_listened and person.has_spoken)
    }
  }
}

fn why_no_offer(person: Person, is_right: Bool) -> Refusal? {
  if person.has_answered or not person.had_signed_in { return :closed }
  if not is_right { return :wrong }
  if person.days_known < 7 { :few } else { none }
}

fn World.report(self, id: AttemptId) -> List<Text> {
  report.explain(@state, id, @state.uptime.origin_at(@now))
}

// Notes whom the relay has asked, and checks who it says stepped forward.
fn World.read_friends(edit self, lines: [Text]) {
  for seat, line in lines.filter(each => each.starts_with("friend ")) {
    edit person = @people[seat]
    if line.contains(" was asked, ") { person.was_asked = true }
    expect line.ends_with(" (stepped forward)") == person.stepped_forward
    expect line.contains(" 0 hasn't given a verdict")
      == (person.stepped_forward and not person.has_answered)
  }
}

// Returns the stage that the model expects, after checking the report against it.
fn World.check(edit self, lines: [Text]) -> Text {
  support = independent_support(@people)
  expect lines.has("support {support} of the 200 points needed")
  counted =
    lines.filter(line => line.starts_with("friend ")).map(line => line.words().get(2)?.to_int())
  expect counted.sum(points => points else panic("a friend's line has points")) == support

  @enough_since = if support >= 200 { @enough_since else @now } else { none }
  since = @enough_since else return "gathering"
  if @now - since >= 72h { "recommended" } else { "waiting until {since + 72h}" }
}

test "support and stages match the model, and an objection or a withdrawal is final" {
  simulate(() => {
    var world = World {}
    world.name_friends()
    applicant = Applicant {
      ticket: access_keys.hash("ticket"),
      contact: "call me",
      source: "192.0.2.7",
    }

    id = claimant.open_case(edit world.state, "ann", applicant, Policy {}, opening) catch e {
      expect e is :few
      expect independent_support(world.people.map(person => Person { ..person, vouches: true }))
        < 200
      return
    }

    world.read_friends(world.report(id))
    for _ in 0..Sim.below(300) {
      world.step() catch e { expect e is :closed | :silent }
      lines = world.report(id)
      world.read_friends(lines)
      if lines.has("stage ended lapsed") { return expect_lapsed(world) }
      expected = world.check(lines)
      if lines.has("stage ended unsupported") { return expect_hopeless(world, lines) }
      expect lines.has("stage {expected}")
    }

    var tx = saved_state.fake_tx("", world.now)
    ending = sim.one_of(["objected", "withdrawn"])
    if ending == "objected" {
      expect owner.run(edit world.state, edit tx, "ann", :object) == "OK 1"
    } else {
      expect claimant.run(edit world.state, id, :withdraw, world.now) == "OK"
    }

    for _ in 0..20 {
      world.step() catch e { expect e is :ended }
    }

    expect world.report(id).has("stage ended {ending}")
  })
}

fn expect_lapsed(world: World) {
  expect world.now - opening >= 168h
  expect world.enough_since is none or independent_support(world.people) < 200
}

// Even if everyone who hasn't declined were to vouch, it wouldn't be enough.
fn expect_hopeless(world: World, lines: [Text]) {
  var people = copy world.people
  for seat, edit person in people {
    person.vouches = not lines.any(
      line => line.starts_with("friend f{seat} 0 says")
        or line.starts_with("friend f{seat} 0 couldn't")
    )
  }

  expect independent_support(people) < 200
}
