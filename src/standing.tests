// Adds, joins and signs in friends in any order, to the millisecond, and checks who gets in and
// what each counts for against a diary of what happened.
import ./bench { Bench }
import ./friend
import ./support { Policy }

table Span      | time: Duration {
  instant       | 1ms
  almost_a_week | 168h - 1ms
  week          | 168h
  rest_of_month | 552h
}

type Who = bob | cy
type Step = is_added_afresh(Who) | joins(Who) | signs_in(Who) | passes(Span) | claims
type Steps = List<Step> where it.size <= 25

data Entry { added: Moment, invitation: Text, has_key: Bool = false, signed_in: Moment? = none }

type World { bench: Bench = Bench {}, diary: Map<Text, Entry> = Map() }

fn World.add(edit self, name: Str) {
  if @diary.has(name) { @bench.ask_as_owner("ann", :remove(name)) }
  reply = @bench.ask_as_owner("ann", :add(name, name))
  @diary[name] = Entry {
    added: @bench.now,
    invitation: reply.words().last() else panic("it has words"),
  }
}

fn World.join(edit self, name: Str) {
  edit entry = @diary.get(name) else panic("they've been added")
  is_good = entry.signed_in is none and @bench.now - entry.added < 168h
  _ = friend.join(edit @bench.state, "ann", name, entry.invitation, @bench.now) catch e {
    expect e is :denied and not is_good
    return
  }

  expect is_good
  entry.has_key = true
}

fn World.sign_in(edit self, name: Str) {
  edit entry = @diary.get(name) else panic("they've been added")
  if not entry.has_key { return }
  friend.record_sign_in(edit @bench.state, "ann", name, name, @bench.now)
  entry.signed_in = entry.signed_in else @bench.now
}

fn World.check_claim(edit self) {
  id = @bench.open("ann", Policy {})
  for witness in @bench.state.case(id).attempt.witnesses {
    known_for = @bench.now - (@diary.get(witness.name)?.signed_in else @bench.now)
    expect witness.weight
      == if known_for >= 720h { 100 } else if known_for >= 168h { 50 } else { 0 }
  }

  expect @bench.ask_as_owner("ann", :object) == "OK 1"
}

test "an invitation works for 7 days, and only time since the first sign-in counts" (steps: Steps) {
  var world = World {}
  world.bench.enroll("ann")

  // These two are enough for any claim to be opened.
  for name in ["al", "zoe"] {
    world.add(name)
    world.join(name)
    world.sign_in(name)
  }

  world.bench.now += 720h
  for who in Who.all { world.add(who.name) }
  for step in steps {
    match step {
      :is_added_afresh(who) => world.add(who.name)
      :joins(who) => world.join(who.name)
      :signs_in(who) => world.sign_in(who.name)
      :passes(span) => world.bench.now += span.time
      :claims => world.check_claim()
    }
  }

  world.check_claim()
}
