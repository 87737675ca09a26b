part of howard

// The period is the ratio of the slowest cycle so far, or is still where it began.
spec fn is_set_by(period: Fraction, slowest: List<Int>?, edges: [Edge]) -> Bool {
  cycle = slowest else return input.is_unreachable(period, edges, :highest)
  is_simple_cycle(edges, cycle) and finding.is_period_of(period, edges, cycle)
}

// Two periods that differ do so by more than 2^-126, and none is over 2^63.
spec fn most_raises_left(period: Fraction) -> Int {
  (((1 << 63) * period.denominator - period.numerator) * (1 << 126)) / period.denominator
}

proof fn raise_is_progress(
  period: Fraction,
  tried: Fraction,
  ratio: Fraction,
  duration: Int,
  rounds: Int,
) {
  require bounds.has_small_numerator(period), bounds.has_small_numerator(ratio)
  require not tried.is_below(period), rounds > 0, ratio.is_ratio_of(duration, rounds)
  require duration * tried.denominator > tried.numerator * rounds
  claim 0 <= most_raises_left(ratio) < most_raises_left(period)

  quotient_falls(
    (1 << 63) * period.denominator - period.numerator,
    period.denominator,
    (1 << 63) * ratio.denominator - ratio.numerator,
    ratio.denominator,
  )
}

proof fn quotient_falls(a: Int, b: Int, c: Int, d: Int) {
  require a >= 0, c >= 0, 0 < b < 1 << 63, 0 < d < 1 << 63, c * b < a * d
  claim 0 <= (c * (1 << 126)) / d < (a * (1 << 126)) / b

  spec lower = (c * (1 << 126)) / d
  prove (lower + 1) * b * d <= a * (1 << 126) * d
}

proof fn can_begin_anywhere(edges: [Edge], cycle: [Int], at: Int) {
  require is_simple_cycle(edges, cycle), 0 <= at < cycle.size

  spec turned = cycle[at..] + cycle[..at]

  claim is_simple_cycle(edges, turned)
  claim duration_of(edges, turned) == duration_of(edges, cycle)
  claim rounds_of(edges, turned) == rounds_of(edges, cycle)
}
