import sim
import tasks

expect "{Fraction(14, 4)} {Fraction(-6, 2)} {Fraction(0, 9)}" == "7/2 -3 0"
expect Fraction(0, 9).is_zero() and not Fraction(-1, 9).is_zero()
expect Fraction(7, 2).floor() == 3 and Fraction(7, 2).ceil() == 4
expect Fraction(-7, 2).floor() == -4 and Fraction(-7, 2).ceil() == -3
expect Fraction(6, 2).floor() == 3 and Fraction(6, 2).ceil() == 3
expect Fraction(-7, 2).to_float() == -3.5

type Positive = Int where 1 <= it <= 1 << 31

test "equal values are ==" (numerator: Int, denominator: Positive, scale: Positive) {
  expect Fraction(i128(numerator) * scale, denominator * scale) == Fraction(numerator, denominator)
}

test "the largest fractions are still exact" {
  larger = Fraction(i128.max_value(), Int.max_value() - 1)
  smaller = Fraction(i128.max_value(), Int.max_value())
  expect smaller.is_less_than(larger) and not larger.is_less_than(smaller)
  expect not larger.is_less_than(larger)
  expect Fraction(i128.max_value()).ceil() == i128.max_value()
  expect Fraction(i128.min_value(), 2).floor() == i128.min_value() / 2
  expect Fraction(i128.min_value()).to_float() == -(2.0.powi(127))
}

test "a denominator that isn't above 0 panics" {
  sim.allow_panics(1)
  denominator = each(0, -2)
  expect tasks.isolated(() => Fraction(1, denominator)) fails tasks.StopReport { .. }
}
