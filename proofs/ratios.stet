part of ratios

// Two ratios that are as close as their rounds allow.
spec fn Ratios.are_neighbors(self, below: Totals, above: Totals) -> Bool {
  @allows(below.duration, below.rounds)
    and @allows(above.duration, above.rounds)
    and above.duration * below.rounds - below.duration * above.rounds == 1
}

proof fn nothing_is_between(possible: Ratios, below: Totals, above: Totals, top: Int, bottom: Int) {
  require possible.are_neighbors(below, above), bottom > 0
  require top * above.rounds < bottom * above.duration
  require top * below.rounds == bottom * below.duration
    or not possible.allows(below.duration + above.duration, below.rounds + above.rounds)
  claim every other: Totals {
    if possible.allows(other.duration, other.rounds)
        and other.duration * below.rounds > below.duration * other.rounds {
      other.duration * bottom > top * other.rounds
    }
  } by {
    spec past = other.duration * below.rounds - below.duration * other.rounds
    spec short = above.duration * other.rounds - other.duration * above.rounds

    // A ratio between the two is a whole number of each.
    prove other.duration == short * below.duration + past * above.duration

    // So it has at least the sum of their rounds.
    prove other.rounds == short * below.rounds + past * above.rounds

    // Their durations have the same sign, so those can't cancel either.
    prove below.duration >= 0 and above.duration >= 0 or below.duration <= 0 and above.duration <= 0
  }
}

proof fn cross_product_fits(a: Fraction, b: Fraction) {
  require bounds.has_small_numerator(a)
  claim -(1 << 126) < a.numerator * b.denominator < 1 << 126
}
