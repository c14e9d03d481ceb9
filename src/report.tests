import server/saved_state
import ./access_keys { hash }
import ./accounts { Account }
import ./attempts { Party }
import ./claimant
import ./friend
import ./owner
import ./protocol { OwnerRequest }
import ./running { run_until }
import ./state { Applicant }
import ./support { Policy }
import ./team

type Step = opens | objects | changes_friends | is_rejected | is_denied | is_approved | is_withdrawn
type Steps = List<Step> where it.size <= 12

// Ann's account, and a tally of what the relay has confirmed about it.
type World {
  state: State = State {},
  now: Moment = Moment.epoch(),
  opened: Int = 0,
  stopped: Int = 0,
  denied: Int = 0,
  withdrawn: Int = 0,
}

fn World.new() -> World {
  var world = World {}
  world.state.accounts.put("ann", Account { owner_key: hash("owner") })
  for name in ["bob", "cy"] {
    world.ask_as_owner(:add(name, name))
    friend.record_sign_in(edit world.state, "ann", name, name, world.now)
  }

  world
}

fn World.history(self, id: AttemptId) -> Text {
  explain(@state, id, Moment.epoch()).last() else panic("a report has lines")
}

fn World.open(edit self) -> AttemptId {
  @opened += 1
  applicant = Applicant { ticket: hash("{@opened}"), contact: "call me", source: "{@opened}" }
  claimant.open_case(edit @state, "ann", applicant, Policy { half_after: 0s, full_after: 0s }, @now)
}

fn World.ask_as_owner(edit self, request: OwnerRequest) {
  var tx = saved_state.fake_tx("", @now)
  reply = owner.run(edit @state, edit tx, "ann", request)
  @stopped += reply.words().get(1)?.to_int() else panic("it says how many it stopped")
}

fn World.approve(edit self, id: AttemptId) {
  for seat in 0..2 {
    for to in Party.all { @state.apply(id, :delivered(seat, to), @now) }
    @state.apply(id, :verdict(seat, :yes), @now)
  }

  @now += 72h
  run_until(edit @state, @now)
  @state.apply(id, :time_passed, @now)
  var tx = saved_state.fake_tx("", @now)
  advice = if @denied > 0 { Advice.investigate } else { Advice.restore }
  _ = team.run(edit @state, edit tx, "tess", :approve(id, advice))
}

fn World.step(edit self, step: Step) {
  @now += 1s
  match step {
    :opens => _ = @open()
    :objects => @ask_as_owner(:object)
    :changes_friends => @ask_as_owner(
      if @state.account("ann").seat_of("di") is none { :add("di", "ash") } else { :remove("di") }
    )
    :is_rejected => {
      id = @open()
      @state.apply(id, :rejection, @now)
    }
    :is_denied => {
      id = @open()
      @state.apply(id, :verdict(0, :no), @now)
      @denied += 1
    }
    :is_approved => {
      id = @open()
      @approve(id)
    }
    :is_withdrawn => {
      id = @open()
      expect claimant.run(edit @state, id, :withdraw, @now) == "OK"
      @withdrawn += 1
    }
  }
}

test "the history agrees with what the owner and the friends were told" (drawn: Steps) {
  steps: List<Step> = each(drawn, [:opens, :is_approved, :opens, :changes_friends])
  var world = World()
  for step in steps { world.step(step) }

  id = world.open()
  history = world.history(id)
  var counts: List<Int> = [world.opened - 1 - world.withdrawn, world.stopped, world.denied]
  if world.withdrawn > 0 { counts.push(world.withdrawn) }
  expect history.words().filter_map(word => word.to_int()) == counts
}

test "the history's counts are plain digits, however many attempts there have been" {
  var world = World()
  for number in 1..=1_001 {
    id = world.open()
    world.step(:objects)
    if number == 2 {
      expect world.history(id)
        == "history 1 other attempt, 1 stopped by the owner, 0 denied by a friend"
    }
  }

  expect world.history(("ann", 1_001))
    == "history 1000 other attempts, 1000 stopped by the owner, 0 denied by a friend"
}
