import server/saved_state
import ./bench { Bench }
import ./claimant
import ./protocol { OwnerRequest }
import ./support { Policy }
import ./team

const policy = Policy { half_after: 0s, full_after: 0s }

type Step = opens | objects | changes_friends | is_rejected | is_denied | is_approved | is_withdrawn
type Steps = List<Step> where it.size <= 12

// Ann's account, and a tally of what the relay has confirmed about it.
type World { bench: Bench = Bench {}, stopped: Int = 0, denied: Int = 0, withdrawn: Int = 0 }

fn World.new() -> World {
  var world = World {}
  world.bench.enroll("ann")
  for name in ["bob", "cy"] { world.bench.befriend("ann", name) }
  world
}

fn World.history(self, id: AttemptId) -> Text {
  explain(@bench.state, id, Moment.epoch()).last() else panic("a report has lines")
}

// Makes a request of the owner's that stops the open attempts.
fn World.stop_by(edit self, request: OwnerRequest) {
  reply = @bench.ask_as_owner("ann", request)
  @stopped += reply.words().get(1)?.to_int() else panic("it says how many it stopped")
}

fn World.approve(edit self, id: AttemptId) {
  @bench.recommend(id)
  var tx = saved_state.fake_tx("", @bench.now)
  advice = if @denied > 0 { Advice.investigate } else { Advice.restore }
  _ = team.run(edit @bench.state, edit tx, "tess", :approve(id, advice))
}

fn World.step(edit self, step: Step) {
  @bench.now += 1s
  match step {
    :opens => _ = @bench.open("ann", policy)
    :objects => @stop_by(:object)
    :changes_friends => @stop_by(
      if @bench.state.account("ann").seat_of("di") is none {
        :add("di", "ash")
      } else {
        :remove("di")
      }
    )
    :is_rejected => {
      id = @bench.open("ann", policy)
      @bench.state.apply(id, :rejection, @bench.now)
    }
    :is_denied => {
      id = @bench.open("ann", policy)
      @bench.state.apply(id, :verdict(0, :no), @bench.now)
      @denied += 1
    }
    :is_approved => {
      id = @bench.open("ann", policy)
      @approve(id)
    }
    :is_withdrawn => {
      id = @bench.open("ann", policy)
      expect claimant.run(edit @bench.state, id, :withdraw, @bench.now) == "OK"
      @withdrawn += 1
    }
  }
}

test "the history agrees with what the owner and the friends were told" (drawn: Steps) {
  steps: List<Step> = each(drawn, [:opens, :is_approved, :opens, :changes_friends])
  var world = World()
  for step in steps { world.step(step) }

  id = world.bench.open("ann", policy)
  history = world.history(id)
  var counts: List<Int> = [
    world.bench.claim_count - 1 - world.withdrawn,
    world.stopped,
    world.denied,
  ]
  if world.withdrawn > 0 { counts.push(world.withdrawn) }
  expect history.words().filter_map(word => word.to_int()) == counts
}

test "the history's counts are plain digits, however many attempts there have been" {
  var world = World()
  for number in 1..=1_001 {
    id = world.bench.open("ann", policy)
    world.step(:objects)
    if number == 2 {
      expect world.history(id)
        == "history 1 other attempt, 1 stopped by the owner, 0 denied by a friend"
    }
  }

  expect world.history(("ann", 1_001))
    == "history 1000 other attempts, 1000 stopped by the owner, 0 denied by a friend"
}
