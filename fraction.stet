// Exact fractions, for periods, offsets and slack.

import big { Integer }

// A fraction is always in lowest terms, so `==` compares values.
pub type Fraction { pub readonly numerator: i128, pub readonly denominator: Int }
  where denominator > 0

pub Fraction is Equal

// Prints as "7/2", or as "3" if it's a whole number.
pub Fraction is Shown {
  fn text(self) -> Text {
    if @denominator == 1 { "{@numerator}" } else { "{@numerator}/{@denominator}" }
  }
}

pub fn Fraction.new(numerator: i128, denominator: Int = 1) -> Fraction {
  require denominator > 0
  claim result.is_ratio_of(numerator, denominator)

  divisor = denominator.gcd(Int(numerator % denominator))
  Fraction { numerator: numerator / divisor, denominator: denominator / divisor }
}

pub fn Fraction.is_zero(self) -> Bool { @numerator == 0 }

pub fn Fraction.is_less_than(self, other: Fraction) -> Bool {
  claim result == (@numerator * other.denominator < other.numerator * @denominator)

  // These products may not fit an i128.
  left = Integer.from_i128(@numerator).mul_int(other.denominator)
  right = Integer.from_i128(other.numerator).mul_int(@denominator)
  left.compare(right) < 0
}

// Rounds down to a whole number.
pub fn Fraction.floor(self) -> i128 {
  claim result * @denominator <= @numerator < (result + 1) * @denominator

  @numerator.floor_div(@denominator)
}

// Rounds up to a whole number.
pub fn Fraction.ceil(self) -> i128 {
  claim (result - 1) * @denominator < @numerator <= result * @denominator

  if @numerator.floor_mod(@denominator) == 0 { @floor() } else { @floor() + 1 }
}

// Returns the nearest float.
pub fn Fraction.to_float(self) -> F64 {
  Integer.from_i128(@numerator).divide_to_float(Integer.from_int(@denominator))
    else panic("every i128 is within a float's range")
}

pub spec fn Fraction.is_ratio_of(self, numerator: Int, denominator: Int) -> Bool {
  @numerator * denominator == numerator * @denominator
}
