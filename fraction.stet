// Exact fractions, for periods, offsets and slack.

part proofs/fraction

import big { Integer }

// A fraction is always in lowest terms, so `==` compares values.
pub type Fraction { pub readonly numerator: i128, pub readonly denominator: Int }
  where denominator > 0
  claim is_in_lowest_terms(@numerator, @denominator)

pub Fraction is Equal

pub proof fn equal_values_are_equal(a: Fraction, b: Fraction) {
  claim (a == b) == a.is_ratio_of(b.numerator, b.denominator)

  if a.is_ratio_of(b.numerator, b.denominator) {
    denominator_is_least(a.numerator, a.denominator, b.numerator, b.denominator)
    denominator_is_least(b.numerator, b.denominator, a.numerator, a.denominator)
  }
}

// Prints as "7/2", or as "3" if it's a whole number.
pub Fraction is Shown {
  fn text(self) -> Text {
    if @denominator == 1 { "{@numerator}" } else { "{@numerator}/{@denominator}" }
  }
}

pub fn Fraction.new(numerator: i128, denominator: Int = 1) -> Fraction {
  require denominator > 0
  claim result.is_ratio_of(numerator, denominator)
  claim result.denominator <= denominator
  claim min(numerator, 0) <= result.numerator <= max(numerator, 0)
  claim never panics
  claim terminates

  divisor = denominator.gcd(Int(numerator % denominator))
  proof gcd_leaves_lowest_terms(numerator, denominator, divisor)
  Fraction { numerator: numerator / divisor, denominator: denominator / divisor }
}

pub fn Fraction.is_zero(self) -> Bool {
  claim result == @is_ratio_of(0, 1)

  @numerator == 0
}

pub fn Fraction.is_less_than(self, other: Fraction) -> Bool {
  claim result == @is_below(other)
  claim never panics

  // These products may not fit an i128.
  left = Integer.from_i128(@numerator).mul_int(other.denominator)
  right = Integer.from_i128(other.numerator).mul_int(@denominator)
  left.compare(right) < 0
}

// Rounds down to a whole number.
pub fn Fraction.floor(self) -> i128 {
  claim result * @denominator <= @numerator < (result + 1) * @denominator
  claim never panics

  @numerator.floor_div(@denominator)
}

// Rounds up to a whole number.
pub fn Fraction.ceil(self) -> i128 {
  claim (result - 1) * @denominator < @numerator <= result * @denominator
  claim never panics

  if @numerator.floor_mod(@denominator) == 0 { @floor() } else { @floor() + 1 }
}

// Returns the nearest float.
pub fn Fraction.to_float(self) -> F64 {
  Integer.from_i128(@numerator).divide_to_float(Integer.from_int(@denominator))
    else panic("every i128 is within a float's range")
}

pub spec fn Fraction.is_ratio_of(self, numerator: Int, denominator: Int) -> Bool {
  @numerator * denominator == numerator * @denominator
}

pub spec fn Fraction.is_below(self, other: Fraction) -> Bool {
  @numerator * other.denominator < other.numerator * @denominator
}

pub spec fn is_in_lowest_terms(numerator: Int, denominator: Int) -> Bool {
  every factor in 2..denominator + 1 { numerator % factor != 0 or denominator % factor != 0 }
}
