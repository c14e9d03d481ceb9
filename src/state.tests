// These tests break each rule in `State.rules` on purpose, which the commands never do.
import ./access_keys { hash }
import ./attempts { Party }
import ./bench { run_until }
import ./claimant
import ./support { Policy }

const start = Moment.epoch() + 720h
const now = start + 72h
const ended: AttemptId = ("ann", 1)
const gathering: AttemptId = ("ann", 2)
const recommended: AttemptId = ("ann", 3)

fn friend_named(name: Name, named: Moment) -> Friend {
  Friend { name, named, ties: [:household(name)], invitation: none, key: hash(name), joined: named }
}

fn State.open(edit self, ticket: Str, at: Moment) -> ignorable AttemptId {
  applicant = Applicant { ticket: hash(ticket), contact: "call me", source: ticket }
  claimant.open_case(edit self, "ann", applicant, Policy {}, at)
}

// Ann's account, with an attempt in each of three stages.
fn sample() -> State {
  var state = State {}
  friends = ["bob", "cy"].map(name => friend_named(name, Moment.epoch()))
  state.accounts.put("ann", Account { owner_key: hash("owner"), friends })
  for ticket in ["ended", "gathering", "recommended"] { state.open(ticket, start) }

  state.apply(ended, :objection, start)
  for seat in 0..2 {
    for to in Party.all { state.apply(recommended, :delivered(seat, to), start) }
    state.apply(recommended, :verdict(seat, :yes), start)
  }

  run_until(edit state, now)
  state.apply(recommended, :time_passed, now)
  state
}

fn is_allowed(at: Moment = now, make_edit: fn(edit State) fails Refusal) -> Bool {
  before = sample()
  var after = copy before, tx = saved_state.fake_tx("", at)
  make_edit(edit after)
  saved_state.run_rules(before, after, edit tx)
  tx.broken_rule is none
}

fn State.copy_case(edit self, from: AttemptId, to: AttemptId) {
  case = @case(from)
  @cases.put(to, case)
}

test "an attempt can only be forgotten 90 days after it has ended" {
  expect is_allowed(start + 2_160h, state => state.cases.remove(ended))
  expect not is_allowed(start + 2_160h - 1ms, state => state.cases.remove(ended))
  expect not is_allowed(start + 9_999h, state => state.cases.remove(gathering))
}

test "an attempt can't be revived, handed to another claimant or begun with vouches" {
  expect not is_allowed(state => state.copy_case(gathering, ended))
  expect not is_allowed(state => state.copy_case(recommended, gathering))
  expect not is_allowed(start, state => state.copy_case(recommended, ("ann", 4)))
  expect not is_allowed(state => { state.open("backdated", start) })
  expect is_allowed(state => { state.open("new", now) })
}

test "a friend can't lose a tie, be backdated, or be given another key once they've signed in" {
  for (friend, is_fair) in [
    (
      Friend { ..friend_named("cy", Moment.epoch()), ties: [:household("cy"), :device("pc")] },
      true,
    ),
    (Friend { ..friend_named("cy", Moment.epoch()), ties: [:device("pc")] }, false),
    (Friend { ..friend_named("cy", Moment.epoch()), key: hash("thief") }, false),
    (Friend { ..friend_named("cy", Moment.epoch()), invitation: hash("thief") }, false),
    (friend_named("cy", Moment.epoch() - 1ms), false),
    (Friend { ..friend_named("cy", Moment.epoch()), joined: Moment.epoch() - 1ms }, false),
    (Friend { ..friend_named("cy", Moment.epoch()), joined: none }, false),
    (Friend { ..friend_named("di", now - 1ms), joined: none }, false),
    (Friend { ..friend_named("di", now), joined: now - 1ms }, false),
    (Friend { ..friend_named("di", now), joined: none }, true),
  ] {
    expect is_fair == is_allowed(state => {
      state.apply_to_open("ann", :supersession, now)
      state.edit_account("ann", ann => { ann.friends[1] = friend })
    })
  }
}

test "an account's friends can't change behind an open attempt's back" {
  expect not is_allowed(state => state.edit_account("ann", ann => ann.remove_friend("cy")))
  expect not is_allowed(
    state => state.edit_account("ann", ann => ann.declare_tie("cy", :household("bob")))
  )
  expect is_allowed(state => {
    state.edit_account("ann", ann => ann.declare_tie("cy", :household("bob")))
    state.regroup("ann", now)
  })
}

test "an attempt's circles can't part from its account's" {
  swapped = circles.Circles { of_seat: [1, 0], links: [] }
  expect not is_allowed(state => state.apply(gathering, :regrouped(swapped), now))
  expect not is_allowed(state => {
    account = state.account("ann")
    state.edit_account("ann", ann => ann.friends.reverse())
    state.open("mixed up", now)
    state.accounts.put("ann", account)
  })
}

test "an account only passes to a claimant whom the team approves in that change" {
  (ticket, is_approved) = (each("ended", "gathering", "recommended"), each(true, false))
  expect (ticket == "recommended" and is_approved) == is_allowed(state => {
    if is_approved { state.apply(recommended, :approval, now) }
    state.edit_account("ann", ann => { ann.owner_key = hash(ticket) })
  })
}

test "an account can't be removed, or number its attempts afresh" {
  expect not is_allowed(state => state.accounts.remove("ann"))
  expect not is_allowed(state => state.edit_account("ann", ann => { ann.attempt_count = 0 }))
}
