// A timetable that repeats, and the cycle that sets its period.

import ./fraction { Fraction }
import ./input { Edge, Goal }

// `cycle` holds the indexes of its edges, in order around it from the lowest. The offsets and the
// slack are kept as ticks: numerators over the period's denominator, not yet in lowest terms.
pub type Schedule {
  pub readonly period: Fraction,
  pub readonly cycle: List<Int>,
  offset_ticks: List<i128>,
  slack_ticks: List<i128>,
}

// Builds the schedule whose period is the ratio of this cycle.
pub fn from_cycle(
  edges: [Edge],
  goal: Goal,
  take cycle: List<Int>,
  take offset_ticks: List<i128>,
) -> Schedule {
  duration = cycle.sum(index => edges[index].duration)
  period = Fraction(duration, cycle.sum(index => edges[index].rounds))
  slack_ticks = edges.map(edge => {
    gap = offset_ticks[edge.to] - offset_ticks[edge.from] + period.numerator * edge.rounds
    excess = gap - i128(edge.duration) * period.denominator
    match goal {
      :highest => excess
      :lowest => -excess
    }
  })

  Schedule { period, cycle, offset_ticks, slack_ticks }
}

// When a node starts in round 0. It's the earliest time, from 0 on, that any schedule with this
// period could give it.
pub fn Schedule.offset(self, node: Size) -> Fraction {
  Fraction(@offset_ticks[node], @period.denominator)
}

// When a node starts in any round: its offset, plus that many periods.
pub fn Schedule.start(self, node: Size, round: Int) -> Fraction {
  Fraction(@offset_ticks[node] + @period.numerator * round, @period.denominator)
}

// How much time an edge has to spare under these offsets.
pub fn Schedule.slack(self, edge: Size) -> Fraction {
  Fraction(@slack_ticks[edge], @period.denominator)
}
