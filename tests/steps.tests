// Worked examples of a timetable's offsets in steps.
import pace { Edge, FixedStart, Fraction, Goal, StepError, Timetable }

fn edges_of(items: [(Int, Int, Int, Int)]) -> List<Edge> {
  items.map(((from, to, duration, rounds)) => Edge { from, to, duration, rounds })
}

const tram = edges_of([(0, 1, 725, 0), (1, 0, 770, 2), (0, 0, 600, 1)])

fn at(node: Int, offset: Int) -> FixedStart { FixedStart { node, offset } }

fn planned(
  node_count: Size,
  edges: [Edge],
  period: Fraction,
  goal: Goal = :highest,
  fixed: [FixedStart] = [],
) -> Timetable {
  :planned(found) =
    pace.plan(node_count, edges, period, goal, fixed) else panic("expected a timetable")
  found
}

test "one timetable gives its offsets at one step after another" {
  found = planned(2, tram, Fraction(900))
  expect found.offsets_in_steps(60) == [0, 780]
  expect found.offsets_in_steps(30) == [0, 750]
  expect found.offsets_in_steps(900) == [0, 900]
  expect found.offsets_in_steps(1) == [0, 725]
  expect found.offset(0) == Fraction(0) and found.offset(1) == Fraction(725)
}

test "a fixed start stays where it is, though it's more than a period" {
  found = planned(2, tram, Fraction(900), fixed: [at(1, 1200)])
  expect found.offset(0) == Fraction(170)
  expect found.offsets_in_steps(60) == [180, 1200]
}

test "offsets are rounded up for the lowest ratio too" {
  found = planned(2, tram, Fraction(480), :lowest, [at(0, 240)])
  expect found.offset(1) == Fraction(430)
  expect found.offsets_in_steps(60) == [240, 480]
}

test "a step below 1 is refused" {
  found = planned(2, tram, Fraction(900))
  expect found.offsets_in_steps(each(0, -60, Int.min_value())) fails :step_below_one
}

test "a period that isn't a multiple of the step is refused" {
  expect planned(2, tram, Fraction(900)).offsets_in_steps(120) fails :period_off_step
  expect planned(2, tram, Fraction(1495, 2)).offsets_in_steps(1) fails :period_off_step
  expect planned(0, [], Fraction(-90)).offsets_in_steps(60) fails :period_off_step
}

test "a fixed start that isn't a multiple of the step is named by its index" {
  found = planned(2, tram, Fraction(900), fixed: [at(0, 240), at(1, 1210)])
  expect found.offsets_in_steps(60) fails :start_off_step(1)
  expect found.offsets_in_steps(10) == [240, 1210]

  swapped = planned(2, tram, Fraction(900), fixed: [at(1, 1210), at(0, 240)])
  expect swapped.offsets_in_steps(60) fails :start_off_step(0)
}

test "a period can be 0 or negative, and a graph can be empty" {
  edges = edges_of([(0, 1, 50, 1)])
  expect planned(3, edges, Fraction(0)).offsets_in_steps(60) == [0, 60, 0]
  expect planned(3, edges, Fraction(-60)).offsets_in_steps(60) == [0, 120, 0]
  expect planned(0, [], Fraction(60)).offsets_in_steps(60).is_empty()
}

test "an offset can be too large for an Int" {
  most = Int.max_value()
  found = planned(2, edges_of([(0, 1, 1, most)]), Fraction(1 - most))
  expect found.offsets_in_steps(most - 1) == [0, (i128(most) + 1) * (most - 1)]
}

expect "{StepError.step_below_one}" == "the step is below 1"
expect "{StepError.period_off_step}" == "the period isn't a multiple of the step"
expect "{StepError.start_off_step(1)}" == "fixed start 1 isn't a multiple of the step"
