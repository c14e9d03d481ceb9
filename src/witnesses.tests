const start = Moment.epoch()

fn friends(voices: [(Seat, Weight)]) -> List<Witness> {
  voices.map(((circle, weight)) => Witness { name: "friend", weight, circle })
}

// Returns the seats of the friends whom the relay is counting on afterwards.
fn expected_after(edit witnesses: List<Witness>, elapsed: Duration) -> List<Int> {
  follow_up(edit witnesses, Policy {}, start + elapsed)
  List.filled_by(witnesses.size, seat => seat).filter(seat => witnesses[seat].call is :expected(_))
}

test "just enough friends are asked: the weightiest, from different circles" {
  var witnesses = friends([(0, 50), (1, 100), (1, 100), (3, 100), (4, 100)])
  expect expected_after(edit witnesses, 0s) == [1, 3]
}

test "more are asked if they're recent, and none who counts for nothing" {
  var witnesses = friends([(0, 100), (1, 0), (2, 50), (3, 50), (4, 50)])
  expect expected_after(edit witnesses, 0s) == [0, 2, 3]
}

test "a friend who declines is replaced, from a fresh circle if there is one" {
  var witnesses = friends([(0, 100), (0, 100), (2, 100), (3, 100)])
  expect expected_after(edit witnesses, 0s) == [0, 2]
  witnesses[0].call = :answered(:unsure)
  expect expected_after(edit witnesses, 1m) == [2, 3]
  witnesses[3].call = :answered(:no)
  expect expected_after(edit witnesses, 2m) == [1, 2]
}

test "a friend who is late stays on the call while another is asked" {
  var witnesses = friends([(0, 100), (1, 100), (1, 100), (0, 100)])
  expect expected_after(edit witnesses, 0s) == [0, 1]
  witnesses[0].call = :answered(:yes)
  expect expected_after(edit witnesses, 30m - 1ms) == [1]
  expect expected_after(edit witnesses, 30m) == [2]
  expect witnesses[1].is_on_call()

  // The last friend lives with one who has vouched, and so has nothing to add.
  expect expected_after(edit witnesses, 1h) == []
}

test "while there's hope of enough support, somebody is on a call" (given: List<Witness>) {
  var witnesses = copy given
  follow_up(edit witnesses, Policy {}, start)
  if points(witnesses, :given) < 200 <= points(witnesses, :possible) {
    expect witnesses.any(witness => witness.is_on_call())
  }
}
