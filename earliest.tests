const loop_of_two: List<Edge> = [
  Edge { from: 0, to: 1, duration: 10, rounds: 1 },
  Edge { from: 1, to: 0, duration: 1, rounds: 2 },
]

// A second search would give the same timetable, so only a test sees that it's saved.
test "offsets are reused at an easier period, rounded down to its ticks" {
  known = Offsets { period: Fraction(11, 3), ticks: [0, 19] }
  expect reused(known, loop_of_two, Fraction(11, 3), :highest) == [0, 19]
  expect reused(known, loop_of_two, Fraction(15, 4), :highest) == [0, 25]
  expect reused(known, loop_of_two, Fraction(7, 2), :lowest) == [0, 12]
  expect reused(known, loop_of_two, Fraction(7, 2), :highest) is none
}

test "offsets aren't reused if they'd be too large" {
  known = Offsets { period: Fraction(-1), ticks: [max_ticks / 2] }
  expect reused(known, [], Fraction(1), :highest) == [max_ticks / 2]
  expect reused(known, [], Fraction(1, each(2, Int.max_value())), :highest) is none
}
