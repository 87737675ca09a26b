part of fraction

proof fn multiple_is_divisible(factor: Int, times: Int) {
  require factor > 0
  claim (factor * times) % factor == 0 and (factor * times) / factor == times
}

// A factor that was left in both parts would make a greater common divisor.
proof fn gcd_leaves_lowest_terms(numerator: Int, denominator: Int, divisor: Int) {
  require denominator > 0, divisor > 0
  require denominator % divisor == 0, (numerator % denominator) % divisor == 0
  require every common in 1..denominator + 1 {
    if denominator % common == 0 and (numerator % denominator) % common == 0 {
      divisor % common == 0
    }
  }

  claim numerator == divisor * (numerator / divisor)
  claim denominator == divisor * (denominator / divisor) and denominator / divisor > 0
  claim is_in_lowest_terms(numerator / divisor, denominator / divisor)

  spec whole = numerator / denominator
  spec bottom = denominator / divisor
  multiple_is_divisible(divisor, bottom * whole + (numerator % denominator) / divisor)
  spec top = numerator / divisor
  prove every factor in 2..bottom + 1 {
    if top % factor == 0 { bottom % factor != 0 }
  } by {
    if bottom % factor == 0 {
      spec common = divisor * factor
      prove numerator % denominator == common * (top / factor - whole * (bottom / factor))
      prove divisor % common == 0
    }
  }
}

// If a/b is in lowest terms and equals c/d, then b divides d. Euclid's algorithm on b and d keeps
// the ratio, and ends at a fraction of which both are multiples.
proof fn denominator_is_least(a: Int, b: Int, c: Int, d: Int) {
  require b > 0, d > 0, is_in_lowest_terms(a, b), a * d == c * b
  claim b <= d
  decreases d

  if d < b {
    spec times = b / d
    if b % d == 0 {
      prove b == times * d
      no_shared_factor(a, b, times)
    } else {
      denominator_is_least(a, b, a - times * c, b - times * d)
    }
  }
}

proof fn no_shared_factor(numerator: Int, denominator: Int, factor: Int) {
  require is_in_lowest_terms(numerator, denominator), 2 <= factor <= denominator
  claim numerator % factor != 0 or denominator % factor != 0
}

pub proof fn negating_keeps_denominator(value: Fraction, negated: Fraction) {
  require negated.is_ratio_of(-value.numerator, value.denominator)
  claim negated.denominator == value.denominator and negated.numerator == -value.numerator

  denominator_is_least(value.numerator, value.denominator, -negated.numerator, negated.denominator)
  denominator_is_least(negated.numerator, negated.denominator, -value.numerator, value.denominator)
}

pub proof fn lowest_terms_are_smallest(value: Fraction, numerator: Int, denominator: Int) {
  require denominator > 0, value.is_ratio_of(numerator, denominator)
  claim min(numerator, 0) <= value.numerator <= max(numerator, 0)

  denominator_is_least(value.numerator, value.denominator, numerator, denominator)
}
