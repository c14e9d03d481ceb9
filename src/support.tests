test "a friend counts for nothing for a week, and for half until 30 days have passed" {
  joined = Moment.epoch()
  for (age, weight) in [
    (-1h, 0),  // The clock was set back.
    (0s, 0),
    (168h - 1ms, 0),
    (168h, 50),
    (720h - 1ms, 50),
    (720h, 100),
    (876_000h, 100),
  ] {
    expect Policy {}.weight(joined, joined + age) == weight
  }
}

test "each circle counts once, as its weightiest voice" {
  expect total([]) == 0
  expect total(List.filled(5, Voice { circle: 3, weight: 100 })) == 100
  expect total([
    Voice { circle: 15, weight: 50 },
    Voice { circle: 0, weight: 50 },
    Voice { circle: 15, weight: 100 },
  ]) == 150
}

test "finding that two circles are one never adds support" (voices: [Voice], a: Seat, b: Seat) {
  merged = voices.map(voice => if voice.circle == b { Voice { ..voice, circle: a } } else { voice })
  expect total(merged) <= total(voices)
}
