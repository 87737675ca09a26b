// The ratios that a graph's cycles could have, and how to halve a range of them.

part proofs/ratios

import ./bounds { negative_total, positive_total }
import ./cycles { Totals }
import ./fraction { Fraction }
import ./input { Edge }

// No simple cycle's duration is outside these limits. Its rounds may be any positive Int.
pub data Ratios { least_duration: Int, most_duration: Int }
  where Int.min_value() < least_duration <= 0 <= most_duration

pub fn Ratios.of(edges: [Edge]) -> Ratios {
  proved require input.total_duration(edges) < 1 << 63
  claim never panics
  claim result.least_duration == -negative_total(edges)
  claim result.most_duration == positive_total(edges)

  Ratios {
    least_duration: -Int(edges.sum(edge => max(-i128(edge.duration), 0))),
    most_duration: Int(edges.sum(edge => max(i128(edge.duration), 0))),
  }
}

pub spec fn Ratios.allows(self, duration: Int, rounds: Int) -> Bool {
  @least_duration <= duration <= @most_duration and 0 < rounds < 1 << 63
}

pub spec fn Ratios.has(self, ratio: Fraction) -> Bool {
  @allows(ratio.numerator, ratio.denominator)
}

// The value isn't above the middle of the range, and every ratio that beats it is.
pub spec fn Ratios.is_halfway(self, value: Fraction, low: Fraction, high: Fraction) -> Bool {
  @rounds_down_to(
    low.numerator * high.denominator + high.numerator * low.denominator,
    2 * low.denominator * high.denominator,
    value,
  )
}

// The value is at most top / bottom, and every ratio that beats it is more.
pub spec fn Ratios.rounds_down_to(self, top: Int, bottom: Int, value: Fraction) -> Bool {
  value.numerator * bottom <= top * value.denominator and every other: Totals {
    if @allows(other.duration, other.rounds)
        and other.duration * value.denominator > value.numerator * other.rounds {
      other.duration * bottom > top * other.rounds
    }
  }
}

// Returns the highest ratio that isn't above the middle of this range.
pub fn Ratios.halfway(self, low: Fraction, high: Fraction) -> Fraction {
  proved require @has(low) and @has(high) and low.is_below(high)
  claim never panics
  claim terminates
  claim @has(result) and @is_halfway(result, low, high)

  proof cross_product_fits(low, high)  // This product is within half of an i128.
  proof cross_product_fits(high, low)  // So is this one, so their sum fits.
  top = low.numerator * high.denominator + high.numerator * low.denominator
  @round_down(top, 2 * i128(low.denominator) * high.denominator)
}

// Closes in on top / bottom from both sides, as a continued fraction does. Whatever lies between
// the two sides has at least the sum of their totals, so once that's too large, no ratio does.
fn Ratios.round_down(self, top: i128, bottom: i128) -> Fraction {
  proved require bottom > 0 and @least_duration * bottom <= top < @most_duration * bottom
  claim never panics
  claim terminates
  claim @has(result) and @rounds_down_to(top, bottom, result)

  whole = Int(top.floor_div(bottom))
  var below = Totals { duration: whole, rounds: 1 }, under = top.floor_mod(bottom)
  var above = Totals { duration: whole + 1, rounds: 1 }, over = bottom - under
  while under > 0 and @room(below, above) > 0 {
    invariant @are_neighbors(below, above)
    invariant under >= 0 and under == top * below.rounds - bottom * below.duration
    invariant over > 0 and over == bottom * above.duration - top * above.rounds
    decreases under + over

    if under >= over {
      times = min(under / over, @room(below, above))
      below = add_times(below, above, times)
      under -= times * over
    } else {
      times = min((over - 1) / under, @room(above, below))
      above = add_times(above, below, times)
      over -= times * under
    }
  }

  proof nothing_is_between(self, below, above, top, bottom)
  Fraction(below.duration, below.rounds)
}

// How many times `extra` can be added to these totals before they pass a limit.
fn Ratios.room(self, start: Totals, extra: Totals) -> i128 {
  proved require @allows(start.duration, start.rounds) and @allows(extra.duration, extra.rounds)
  claim never panics
  claim result >= 0
  claim (result > 0) == @allows(start.duration + extra.duration, start.rounds + extra.rounds)
  claim @allows(start.duration + result * extra.duration, start.rounds + result * extra.rounds)

  by_rounds = (Int.max_value() - start.rounds) / extra.rounds
  if extra.duration == 0 { return by_rounds }
  limit = if extra.duration > 0 { @most_duration } else { @least_duration }
  min(by_rounds, (i128(limit) - start.duration) / extra.duration)
}

fn add_times(start: Totals, extra: Totals, times: i128) -> Totals {
  Totals {
    duration: Int(start.duration + times * extra.duration),
    rounds: Int(start.rounds + times * extra.rounds),
  }
}
