import ./bench/requests { fixed_at }

const tram: List<Edge> = [
  Edge { from: 0, to: 1, duration: 12 },
  Edge { from: 1, to: 0, duration: -13, rounds: 2 },
]

test "a good request is accepted, at any period" {
  period = Fraction(each(-7, 0, 7), each(1, Int.max_value()))
  validate(0, [], period, [])
  validate(2, tram, period, [fixed_at(1, 0), fixed_at(0, 5)])
}

test "the error names the fixed start that's at fault" {
  (period, good) = (Fraction(15), fixed_at(0, 0))
  expect validate(2, tram, period, [good, fixed_at(1, -1)]) fails :negative_start(1)
  expect validate(2, tram, period, [good, fixed_at(each(-1, 2), 0)]) fails :no_such_node(1)
  twice = [fixed_at(1, 9), good, fixed_at(1, each(9, 8))]
  expect validate(2, tram, period, twice) fails :fixed_twice(2)
}

expect validate(1, tram, Fraction(15), []) fails :bad_graph(:no_such_node(0))

test "the durations and the last fixed start may reach the largest Int, and no further" {
  period = Fraction(each(-13, 12))
  validate(2, tram, period, [fixed_at(0, Int.max_value() - 25), fixed_at(1, 99)])
  too_late = [fixed_at(0, 99), fixed_at(1, Int.max_value() - 24)]
  expect validate(2, tram, period, too_late) fails :too_large
}

test "a numerator takes the place of the durations that have its sign, if it's larger" {
  most = i128(Int.max_value())
  validate(2, tram, Fraction(each(most - 13, 12 - most)), [])
  numerator = each(most - 12, 11 - most, i128.max_value(), i128.min_value())
  expect validate(2, tram, Fraction(numerator), []) fails :too_large
}

expect "{PlanError.bad_graph(:no_such_node(3))}" == "edge 3 names a node that isn't in the graph"
expect "{PlanError.negative_start(1)}" == "fixed start 1 is negative"
expect "{PlanError.no_such_node(0)}" == "fixed start 0 names a node that isn't in the graph"
expect "{PlanError.fixed_twice(2)}" == "fixed start 2 names a node that's already fixed"

expect "{PlanError.too_large}"
  == "the durations, the period and the fixed starts are too large to plan exactly"
