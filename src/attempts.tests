import ./access_keys
import ./accounts { Friend }

const start = Moment.epoch() + 720h

// An account with a long-standing friend in each of these households.
fn account_with(households: [Str]) -> Account {
  var account = Account { owner_key: access_keys.hash("key") }
  for seat, home in households {
    account.friends.push(Friend {
      name: "f{seat}",
      named: Moment.epoch(),
      ties: [:household(home)],
      invitation: none,
      joined: Moment.epoch(),
    })
  }

  account
}

fn opened() -> Attempt { open(account_with(["elm", "oak", "ash"]), Policy {}, start) }

// Applies an event in a relay that has never stopped, and whose clock is right.
fn Attempt.meet(edit self, event: Event, now: Moment) { @apply(event, now, now - start) }

fn Attempt.vouch(edit self, seat: Seat, now: Moment) {
  for to in Party.all { @meet(:delivered(seat, to), now) }
  @meet(:verdict(seat, :yes), now)
}

fn waiting() -> Attempt {
  var attempt = opened()
  attempt.vouch(0, start)
  attempt.vouch(1, start)
  attempt
}

fn recommended() -> Attempt {
  var attempt = waiting()
  attempt.meet(:time_passed, start + 72h)
  attempt
}

test "an attempt isn't opened if it couldn't succeed" {
  expect open(account_with([]), Policy {}, start) fails :few
  expect open(account_with(["elm", "elm", "elm"]), Policy {}, start) fails :few
  expect open(account_with(["elm", "oak"]), Policy {}, start - 1ms) fails :few
}

test "a vouch needs both sides of a conversation, with that same friend" {
  var attempt = opened()
  for to in Party.all { attempt.meet(:delivered(1, to), start) }
  attempt.meet(:delivered(0, each(Party.all)), start)
  expect attempt.meet(:verdict(0, :yes), start) fails :silent
  expect attempt.meet(:delivered(2, :friend), start) fails :closed
  expect attempt.meet(:verdict(2, :yes), start) fails :closed
}

test "the recommendation comes when the wait is over, and only then can the team approve" {
  var attempt = waiting()
  expect attempt.wait_end() == 72h
  attempt.meet(:time_passed, start + 72h - 1ms)
  expect attempt.meet(:approval, start + 72h - 1ms) fails :early
  attempt.meet(:time_passed, start + 72h)
  expect attempt.stage is :recommended(_) and attempt.next_deadline() is none
  attempt.meet(:approval, start + 999h)
  expect attempt.stage is :ended(:approved, _)
}

test "a vouch that's taken back restarts the wait, and the no is remembered" {
  var attempt = each(waiting(), recommended())
  attempt.meet(:verdict(0, :no), start + 72h)
  expect attempt.stage is :gathering
  expect attempt.meet(:verdict(0, each(:yes, :unsure)), start + 72h) fails :closed

  attempt.vouch(2, start + 150h)
  expect attempt.stage == :waiting(start + 150h)
  attempt.meet(:time_passed, start + 222h)
  expect attempt.stage is :recommended(_) and attempt.is_disputed()
}

test "a link that comes to light between two who vouched has another friend asked" {
  var attempt = each(waiting(), recommended())
  attempt.meet(:regrouped(account_with(["elm", "elm", "ash"]).circles()), start + 72h)
  expect attempt.stage is :gathering and attempt.witnesses[2].is_on_call()
}

test "an attempt ends when it can't succeed, or after a week without enough support" {
  var hopeless = opened(), slow = opened()
  hopeless.meet(:verdict(0, :unsure), start)
  expect hopeless.is_open()
  hopeless.meet(:verdict(1, :no), start)
  expect hopeless.stage is :ended(:unsupported, _)

  slow.vouch(0, start)
  for to in Party.all { slow.meet(:delivered(1, to), start + 168h - 1ms) }
  slow.meet(:verdict(1, :yes), start + 168h)
  expect slow.stage is :ended(:lapsed, _)
}

type OneOfSix = Int where 0 <= it < 6
type Step = offers(OneOfSix) | talks(OneOfSix) | answers(OneOfSix, Verdict) | ten_minutes | links
type Steps = List<Step> where it.size <= 40

// Has the friend give a verdict, after doing whatever that needs.
fn Attempt.answer(edit self, seat: Seat, verdict: Verdict, now: Moment) {
  if verdict is not :yes { return @meet(:verdict(seat, verdict), now) }
  @meet(:offer(seat, true), now)
  @vouch(seat, now)
}

test "the same friends are asked at the same times, however long before a verdict they offer" (
  steps: Steps,
) {
  var early = open(account_with(["elm", "oak", "ash", "ash", "elm", "yew"]), Policy {}, start)
  var late = copy early, now = start
  relinked = account_with(["elm", "elm", "ash", "ash", "elm", "yew"]).circles()
  for step in steps {
    if not early.is_open() { return }
    match step {
      :offers(seat) => early.meet(:offer(seat, true), now) catch :closed {}
      :talks(seat) => for to in Party.all {
        early.meet(:delivered(seat, to), now) catch :closed {}
      }
      :answers(seat, verdict) => {
        early.answer(seat, verdict, now) catch :closed {}
        late.answer(seat, verdict, now) catch :closed {}
      }
      :ten_minutes | :links => {
        if step is :ten_minutes { now += 10m }
        event: Event = if step is :links { :regrouped(relinked) } else { :time_passed }
        early.meet(event, now)
        late.meet(event, now)
      }
    }

    expect early.witnesses.map(each => each.call) == late.witnesses.map(each => each.call)
    expect early.stage == late.stage and early.next_deadline() == late.next_deadline()
    expect early.wait_end() == late.wait_end()
  }
}
