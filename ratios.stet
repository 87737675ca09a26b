// The ratios that a graph's cycles could have, and what it means to halve a range of them.

import ./bounds { negative_total, positive_total }
import ./cycles { Totals }
import ./fraction { Fraction }
import ./input { Edge }

// No simple cycle's duration is outside these limits. Its rounds may be any positive Int.
pub data Ratios { least_duration: Int, most_duration: Int }
  where Int.min_value() < least_duration <= 0 <= most_duration

pub fn Ratios.of(edges: [Edge]) -> Ratios {
  proved require input.total_duration(edges) < 1 << 63
  claim never panics
  claim result.least_duration == -negative_total(edges)
  claim result.most_duration == positive_total(edges)

  proof bounds.signs_add_up(edges)
  Ratios {
    least_duration: -Int(edges.sum(edge => max(-i128(edge.duration), 0))),
    most_duration: Int(edges.sum(edge => max(i128(edge.duration), 0))),
  }
}

pub spec fn Ratios.allows(self, duration: Int, rounds: Int) -> Bool {
  @least_duration <= duration <= @most_duration and 0 < rounds < 1 << 63
}

pub spec fn Ratios.has(self, ratio: Fraction) -> Bool {
  @allows(ratio.numerator, ratio.denominator)
}

// The value isn't above the middle of the range, and every ratio that beats it is.
pub spec fn Ratios.is_halfway(self, value: Fraction, low: Fraction, high: Fraction) -> Bool {
  @rounds_down_to(
    low.numerator * high.denominator + high.numerator * low.denominator,
    2 * low.denominator * high.denominator,
    value,
  )
}

// The value is at most top / bottom, and every ratio that beats it is more.
pub spec fn Ratios.rounds_down_to(self, top: Int, bottom: Int, value: Fraction) -> Bool {
  value.numerator * bottom <= top * value.denominator and every other: Totals {
    if @allows(other.duration, other.rounds)
        and other.duration * value.denominator > value.numerator * other.rounds {
      other.duration * bottom > top * other.rounds
    }
  }
}
