// Worked examples of a timetable's offsets in steps.
import pace { Fraction, Goal, StepError }
import ../bench/requests { edges_of, fixed_at, planned }

const tram = edges_of([(0, 1, 725, 0), (1, 0, 770, 2), (0, 0, 600, 1)])

const hour = Fraction(3600)

test "one timetable gives its offsets at one step after another" {
  found = planned(2, tram, Fraction(900))
  expect found.offsets_in_steps(60) == [0, 780]
  expect found.offsets_in_steps(30) == [0, 750]
  expect found.offsets_in_steps(900) == [0, 900]
  expect found.offsets_in_steps(1) == [0, 725]
  expect found.offset(0) == Fraction(0) and found.offset(1) == Fraction(725)
}

test "a fixed start stays where it is, though it's more than a period" {
  found = planned(2, tram, Fraction(900), fixed: [fixed_at(1, 1200)])
  expect found.offset(0) == Fraction(170)
  expect found.offsets_in_steps(60) == [180, 1200]
}

test "offsets are rounded up for the lowest ratio too" {
  found = planned(2, tram, Fraction(480), :lowest, [fixed_at(0, 240)])
  expect found.offset(1) == Fraction(430)
  expect found.offsets_in_steps(60) == [240, 480]
}

test "a step below 1 is refused" {
  found = planned(2, tram, Fraction(900))
  expect found.offsets_in_steps(each(0, -60, Int.min_value())) fails :step_below_one
}

test "a period that isn't a multiple of the step is refused" {
  expect planned(2, tram, Fraction(900)).offsets_in_steps(120) fails :period_off_step
  expect planned(2, tram, Fraction(1495, 2)).offsets_in_steps(1) fails :period_off_step
  expect planned(0, [], Fraction(-90)).offsets_in_steps(60) fails :period_off_step
}

test "a fixed start that isn't a multiple of the step is named by its index" {
  found = planned(2, tram, Fraction(900), fixed: [fixed_at(0, 240), fixed_at(1, 1210)])
  expect found.offsets_in_steps(60) fails :start_off_step(1)
  expect found.offsets_in_steps(10) == [240, 1210]

  swapped = planned(2, tram, Fraction(900), fixed: [fixed_at(1, 1210), fixed_at(0, 240)])
  expect swapped.offsets_in_steps(60) fails :start_off_step(0)
}

test "a period can be 0 or negative, and a graph can be empty" {
  edges = edges_of([(0, 1, 50, 1)])
  expect planned(3, edges, Fraction(0)).offsets_in_steps(60) == [0, 60, 0]
  expect planned(3, edges, Fraction(-60)).offsets_in_steps(60) == [0, 120, 0]
  expect planned(0, [], Fraction(60)).offsets_in_steps(60).is_empty()
}

test "an offset can be too large for an Int" {
  most = Int.max_value()
  found = planned(2, edges_of([(0, 1, 1, most)]), Fraction(1 - most))
  expect found.offsets_in_steps(most - 1) == [0, (i128(most) + 1) * (most - 1)]
}

test "a node is put off where rounding would leave no time for a trip, and so are those after it" {
  found = planned(5, edges_of([(0, 1, 10, 0), (1, 2, 45, 0), (2, 3, 60, 0), (0, 4, 55, 0)]), hour)
  expect found.offsets_in_steps(60) == [0, 60, 120, 180, 60]
  expect found.offsets_in_steps(5) == [0, 10, 55, 115, 55]
}

test "a node is put off where rounding would miss a deadline" {
  // Node 1 starts at 70, and at most 45 after node 2. Rounding would put it 60 after.
  found = planned(3, edges_of([(1, 0, -70, 0), (2, 1, 45, 0)]), hour, :lowest)
  expect found.offset(1) == Fraction(70) and found.offset(2) == Fraction(25)
  expect found.offsets_in_steps(60) == [0, 120, 120]
}

test "a cycle that can't be kept on the step is shown, in the edges' own direction" {
  edges = edges_of([(0, 0, 60, 1), (2, 0, 20, 1), (0, 1, 20, 0), (1, 2, 20, 0)])
  found = planned(3, edges, Fraction(60), each(Goal.all))
  expect found.offsets_in_steps(60) fails :cycle_not_met([1, 2, 3])
  expect found.offsets_in_steps(20) == [0, 20, 40]
}

test "nodes are put off while the period has room for it, and then the step is refused" {
  edges = edges_of([(0, 1, 10, 0), (1, 2, 45, 0), (2, 0, 5, 1)])
  expect planned(3, edges, Fraction(180)).offsets_in_steps(60) == [0, 60, 120]
  expect planned(3, edges, Fraction(120)).offsets_in_steps(60) fails :cycle_not_met([0, 1, 2])
}

test "no period helps two starts that have to be between 20 and 40 apart" {
  found = planned(2, edges_of([(0, 1, 20, 0), (1, 0, -40, 0)]), hour)
  expect found.offsets_in_steps(60) fails :cycle_not_met([0, 1])
  expect found.offsets_in_steps(30) == [0, 30]
}

test "a fixed start is never put off, and the chain that would push it is shown" {
  fixed = [fixed_at(3, 0), fixed_at(2, 60)]
  waits = planned(4, edges_of([(0, 1, 10, 0), (1, 2, 45, 0)]), hour, :highest, fixed)
  expect waits.offsets_in_steps(60) fails :start_pushed(1, [1])

  deadlines = edges_of([(1, 0, -10, 0), (3, 1, -10, 0), (2, 3, -45, 0)])
  expect planned(4, deadlines, hour, :lowest, [fixed_at(2, 120)])
    .offsets_in_steps(60) fails :start_pushed(0, [2, 1])
}

test "an edge may have more steps to spare than an Int holds" {
  edges = edges_of([(0, 1, 1, 0), (1, 2, 1, 0), (2, 0, 0, Int.max_value())])
  expect planned(3, edges, Fraction(1 << 62)).offsets_in_steps(2) == [0, 2, 4]
}

expect "{StepError.step_below_one}" == "the step is below 1"
expect "{StepError.period_off_step}" == "the period isn't a multiple of the step"
expect "{StepError.start_off_step(1)}" == "fixed start 1 isn't a multiple of the step"

expect "{StepError.cycle_not_met([0, 2])}"
  == "at this step and period, the cycle of edges [0, 2] can't be kept"

expect "{StepError.start_pushed(1, [3])}"
  == "at this step, edges [3] push fixed start 1 past its time"
