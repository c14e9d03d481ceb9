// Adds, joins and signs in friends in any order, to the millisecond, and checks who gets in and
// what each counts for against a diary of what happened.
import server/saved_state
import ./access_keys { hash }
import ./accounts { Account }
import ./claimant
import ./friend
import ./owner
import ./protocol { OwnerRequest }
import ./state { Applicant, State }
import ./support { Policy }

table Span      | time: Duration {
  instant       | 1ms
  almost_a_week | 168h - 1ms
  week          | 168h
  rest_of_month | 552h
}

type Who = bob | cy
type Step = is_added_afresh(Who) | joins(Who) | signs_in(Who) | passes(Span) | claims
type Steps = List<Step> where it.size <= 25

data Entry { added: Moment, invitation: Text, has_key: Bool = false, signed_in: Moment? = none }

type World {
  state: State = State {},
  now: Moment = Moment.epoch(),
  diary: Map<Text, Entry> = Map(),
}

fn World.ask_as_owner(edit self, request: OwnerRequest) -> Text {
  var tx = saved_state.fake_tx("", @now)
  owner.run(edit @state, edit tx, "ann", request)
}

fn World.add(edit self, name: Str) {
  if @diary.has(name) { _ = @ask_as_owner(:remove(name)) }
  reply = @ask_as_owner(:add(name, name))
  @diary[name] = Entry { added: @now, invitation: reply.words().last() else panic("it has words") }
}

fn World.join(edit self, name: Str) {
  edit entry = @diary.get(name) else panic("they've been added")
  is_good = entry.signed_in is none and @now - entry.added < 168h
  _ = friend.join(edit @state, "ann", name, entry.invitation, @now) catch e {
    expect e is :denied and not is_good
    return
  }

  expect is_good
  entry.has_key = true
}

fn World.sign_in(edit self, name: Str) {
  edit entry = @diary.get(name) else panic("they've been added")
  if not entry.has_key { return }
  friend.record_sign_in(edit @state, "ann", name, name, @now)
  entry.signed_in = entry.signed_in else @now
}

fn World.check_claim(edit self) {
  applicant = Applicant { ticket: hash("ticket"), contact: "call me", source: "here" }
  id = claimant.open_case(edit @state, "ann", applicant, Policy {}, @now)
  for witness in @state.case(id).attempt.witnesses {
    known_for = @now - (@diary.get(witness.name)?.signed_in else @now)
    expect witness.weight
      == if known_for >= 720h { 100 } else if known_for >= 168h { 50 } else { 0 }
  }

  expect @ask_as_owner(:object) == "OK 1"
}

test "an invitation works for 7 days, and only time since the first sign-in counts" (steps: Steps) {
  var world = World {}
  world.state.accounts.put("ann", Account { owner_key: hash("owner") })

  // These two are enough for any claim to be opened.
  for name in ["al", "zoe"] {
    world.add(name)
    world.join(name)
    world.sign_in(name)
  }

  world.now += 720h
  for who in Who.all { world.add(who.name) }
  for step in steps {
    match step {
      :is_added_afresh(who) => world.add(who.name)
      :joins(who) => world.join(who.name)
      :signs_in(who) => world.sign_in(who.name)
      :passes(span) => world.now += span.time
      :claims => world.check_claim()
    }
  }

  world.check_claim()
}
