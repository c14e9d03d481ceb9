test "friends who are linked only through others are in one circle" {
  circles = find([
    [:household("elm")],
    [:household("oak"), :device("tablet")],
    [:household("ash")],
    [:household("elm"), :device("tablet")],
  ])

  expect circles.of_seat == [0, 0, 2, 0]
  expect circles.links == [
    Link { first: 0, second: 3, tie: :household("elm") },
    Link { first: 1, second: 3, tie: :device("tablet") },
  ]
}

test "a household isn't a device of the same name, and having no ties isn't a tie" {
  expect find([[:household("x")], [:device("x")], [], []]).of_seat == [0, 1, 2, 3]
  expect find([]).of_seat == []
}

type Label = Int where 0 <= it < 12

test "two friends share a circle exactly when a chain links them" (labels: [(Label, Label)]) {
  ties: List<List<Tie>> = labels.first_items(max_friends)
    .map(((home, device)) => [Tie.household("h{home}"), Tie.device("d{device}")])
  circles = find(ties)
  for start in 0..ties.size {
    var reached = Set.of([start])
    for _ in 0..ties.size {
      for seat, own in ties {
        if reached.any(other => own.any(tie => ties[other].has(tie))) { reached.add(seat) }
      }
    }

    for seat, circle in circles.of_seat {
      expect reached.has(seat) == (circle == circles.of_seat[start])
    }
  }

  expect circles.links.size == ties.size - Set.of(circles.of_seat).size
}
