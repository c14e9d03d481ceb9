// Opens, denies, withdraws, ends and forgets attempts on two accounts in any order, and checks all
// that the team is told against a list of the "no"s.
import server/saved_state
import ./access_keys { hash }
import ./accounts { Account }
import ./attempts { Party }
import ./claimant
import ./friend
import ./notices
import ./owner
import ./protocol { OwnerRequest }
import ./report
import ./running { run_until }
import ./state { Advice, Applicant, State }
import ./support { Policy }
import ./team
import ./words { AttemptId }

type Who = ann | zed
type Doubter = first | second | both

type Step =
  | is_recommended(Who)
  | is_denied(Who, Doubter)
  | is_doubted(Who)
  | withdraws_latest(Who)
  | replaces_friend(Who)
  | sixty_days_pass

type Steps = List<Step> where it.size <= 12

type World {
  state: State = State {},
  now: Moment = Moment.epoch(),
  count: Int = 0,
  denials: List<(AttemptId, Text)> = [],
  withdrawn: List<AttemptId> = [],
}

fn World.ask_as_owner(edit self, account: Str, request: OwnerRequest) {
  var tx = saved_state.fake_tx("", @now)
  _ = owner.run(edit @state, edit tx, account, request)
}

// Each friend's name sorts before those who were named earlier.
fn World.add_friend(edit self, account: Str) {
  @count += 1
  name = "f{99 - @count}"
  @ask_as_owner(account, :add(name, name))
  friend.record_sign_in(edit @state, account, name, name, @now)
}

fn World.open(edit self, account: Str) -> AttemptId {
  @count += 1
  applicant = Applicant { ticket: hash("{@count}"), contact: "call me", source: "{@count}" }
  policy = Policy { half_after: 0s, full_after: 0s, wait: 1s }
  claimant.open_case(edit @state, account, applicant, policy, @now)
}

fn World.recommend(edit self, account: Str) {
  id = @open(account)
  for seat in 0..2 {
    for to in Party.all { @state.apply(id, :delivered(seat, to), @now) }
    @state.apply(id, :verdict(seat, :yes), @now)
  }

  @now += 1s
  run_until(edit @state, @now)
  @state.apply(id, :time_passed, @now)
}

fn World.step(edit self, step: Step) {
  match step {
    :is_recommended(who) => @recommend(who.name)
    :is_denied(who, doubter) => {
      id = @open(who.name)
      for seat in 0..2 {
        if doubter is not :both and Int(doubter) != seat { continue }
        @state.apply(id, :verdict(seat, :no), @now)
        @denials.push((id, @state.account(who.name).friends[seat].name))
      }
    }
    :is_doubted(who) => {
      id = @open(who.name)
      @state.apply(id, :verdict(0, :unsure), @now)
    }
    :withdraws_latest(who) => if @state.open_cases(who.name).last() is some((latest, _)) {
      id = copy latest
      expect claimant.run(edit @state, id, :withdraw, @now) == "OK"
      @withdrawn.push(id)
    }
    :replaces_friend(who) => {
      oldest = copy @state.account(who.name).friends[0].name
      @ask_as_owner(who.name, :remove(oldest))
      @add_friend(who.name)
    }
    :sixty_days_pass => {
      @now += 1_440h
      for id in @state.cases.all().keys() { @state.forget_if_expired(id, @now) }

      kept = @state.cases.all().keys()
      @denials.retain(((id, _)) => kept.has(id))
    }
  }
}

fn World.check(self, id: AttemptId) {
  denials = @denials.filter(((other, _)) => other.0 == id.0)
  lines = report.explain(@state, id, Moment.epoch())
  is_recommended = lines.has("stage recommended")
  var highest = Map<Text, Int>()
  for (other, name) in denials {
    if other != id and (is_recommended or not @withdrawn.has(other)) { highest[name] = other.1 }
  }

  expect lines.filter(line => line.starts_with("denied "))
    == highest.keys().sorted().map(name => "denied by {name} in attempt {highest[name]}")

  if not is_recommended { return }
  advice = if denials.is_empty() { Advice.restore } else { Advice.investigate }
  expect lines[0].starts_with("advice {advice.name} ")
  expect notices.board(@state, :team("tess"), Moment.epoch()).get("RECOMMENDED {id.0} {id.1}")
    == advice.name
  for named in Advice.all {
    var draft = copy @state, tx = saved_state.fake_tx("", @now)
    reply = team.run(edit draft, edit tx, "tess", :approve(id, named)) catch e { "ERR {e.name}" }

    expect reply == if named == advice { "OK" } else { "ERR changed" }
  }
}

// Short random runs seldom withdraw an attempt that has a no in it.
const denied_and_withdrawn: List<Step> = [
  :is_denied(:ann, :first),
  :is_denied(:ann, :first),
  :withdraws_latest(:ann),
]

test "the team is told to investigate exactly while a no on that account is kept" (drawn: Steps) {
  steps: List<Step> = each(drawn, denied_and_withdrawn)
  var world = World {}
  for who in Who.all {
    world.state.accounts.put(who.name, Account { owner_key: hash("owner") })
    for _ in 0..3 { world.add_friend(who.name) }
  }

  for step in steps + [:is_recommended(:ann)] {
    world.step(step)
    for id in world.state.cases.all().keys() { world.check(id) }
  }
}
