// The earliest timetable at a chosen period.

import ./fraction { Fraction }
import ./input { Edge, Goal }
import ./links { Links }
import ./pushes

// Times are kept as ticks: numerators over the period's denominator, not yet in lowest terms.
pub type Timetable { pub readonly period: Fraction, offset_ticks: List<i128>, slack_links: Links }

internal fn Timetable.new(
  edges: [Edge],
  period: Fraction,
  goal: Goal,
  take offset_ticks: List<i128>,
) -> Timetable {
  slack_links = pushes.forward(edges, offset_ticks, period, goal)
  Timetable { period, offset_ticks, slack_links }
}

// When a node starts in round 0. It's the earliest that any timetable that works could give it.
pub fn Timetable.offset(self, node: Size) -> Fraction {
  Fraction(@offset_ticks[node], @period.denominator)
}

// When a node starts in any round: its offset, plus that many periods.
pub fn Timetable.start(self, node: Size, round: Int) -> Fraction {
  Fraction(@offset_ticks[node] + @period.numerator * round, @period.denominator)
}

// How much time an edge has to spare under these offsets.
pub fn Timetable.slack(self, edge: Size) -> Fraction {
  Fraction(@slack_links.all[edge].length, @period.denominator)
}
