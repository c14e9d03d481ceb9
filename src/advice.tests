// Opens, denies, withdraws, ends and forgets attempts on two accounts in any order, and checks all
// that the team is told against a list of the "no"s.
import server/saved_state
import ./bench { Bench }
import ./claimant
import ./notices
import ./report
import ./state { Advice }
import ./support { Policy }
import ./team
import ./words { AttemptId }

const policy = Policy { half_after: 0s, full_after: 0s, wait: 1s }

type Who = ann | zed
type Doubter = first | second | both

type Step =
  | is_recommended(Who)
  | is_denied(Who, Doubter)
  | is_doubted(Who)
  | withdraws_latest(Who)
  | replaces_friend(Who)
  | sixty_days_pass

type Steps = List<Step> where it.size <= 12

type World {
  bench: Bench = Bench {},
  friend_count: Int = 0,
  denials: List<(AttemptId, Text)> = [],
  withdrawn: List<AttemptId> = [],
}

// Each friend's name sorts before those who were named earlier.
fn World.add_friend(edit self, account: Str) {
  @friend_count += 1
  @bench.befriend(account, "f{99 - @friend_count}")
}

fn World.step(edit self, step: Step) {
  match step {
    :is_recommended(who) => {
      id = @bench.open(who.name, policy)
      @bench.recommend(id)
    }
    :is_denied(who, doubter) => {
      id = @bench.open(who.name, policy)
      for seat in 0..2 {
        if doubter is not :both and Int(doubter) != seat { continue }
        @bench.state.apply(id, :verdict(seat, :no), @bench.now)
        @denials.push((id, @bench.state.account(who.name).friends[seat].name))
      }
    }
    :is_doubted(who) => {
      id = @bench.open(who.name, policy)
      @bench.state.apply(id, :verdict(0, :unsure), @bench.now)
    }
    :withdraws_latest(who) => if @bench.state.open_cases(who.name).last() is some((latest, _)) {
      id = copy latest
      expect claimant.run(edit @bench.state, id, :withdraw, @bench.now) == "OK"
      @withdrawn.push(id)
    }
    :replaces_friend(who) => {
      oldest = copy @bench.state.account(who.name).friends[0].name
      @bench.ask_as_owner(who.name, :remove(oldest))
      @add_friend(who.name)
    }
    :sixty_days_pass => {
      @bench.now += 1_440h
      for id in @bench.state.cases.all().keys() { @bench.state.forget_if_expired(id, @bench.now) }

      kept = @bench.state.cases.all().keys()
      @denials.retain(((id, _)) => kept.has(id))
    }
  }
}

fn World.check(self, id: AttemptId) {
  denials = @denials.filter(((other, _)) => other.0 == id.0)
  lines = report.explain(@bench.state, id, Moment.epoch())
  is_recommended = lines.has("stage recommended")
  var highest = Map<Text, Int>()
  for (other, name) in denials {
    if other != id and (is_recommended or not @withdrawn.has(other)) { highest[name] = other.1 }
  }

  expect lines.filter(line => line.starts_with("denied "))
    == highest.keys().sorted().map(name => "denied by {name} in attempt {highest[name]}")

  if not is_recommended { return }
  advice = if denials.is_empty() { Advice.restore } else { Advice.investigate }
  expect lines[0].starts_with("advice {advice.name} ")
  expect notices.board(@bench.state, :team("tess"), Moment.epoch()).get("RECOMMENDED {id.0} {id.1}")
    == advice.name
  for named in Advice.all {
    var draft = copy @bench.state, tx = saved_state.fake_tx("", @bench.now)
    reply = team.run(edit draft, edit tx, "tess", :approve(id, named)) catch e { "ERR {e.name}" }

    expect reply == if named == advice { "OK" } else { "ERR changed" }
  }
}

// Short random runs seldom withdraw an attempt that has a no in it.
const denied_and_withdrawn: List<Step> = [
  :is_denied(:ann, :first),
  :is_denied(:ann, :first),
  :withdraws_latest(:ann),
]

test "the team is told to investigate exactly while a no on that account is kept" (drawn: Steps) {
  steps: List<Step> = each(drawn, denied_and_withdrawn)
  var world = World {}
  for who in Who.all {
    world.bench.enroll(who.name)
    for _ in 0..3 { world.add_friend(who.name) }
  }

  for step in steps + [:is_recommended(:ann)] {
    world.step(step)
    for id in world.bench.state.cases.all().keys() { world.check(id) }
  }
}
