// A timetable that repeats, and the cycle that sets its period.

part proofs/schedule

import ./bounds
import ./checks { Flaw }
import ./cycles { is_cycle, meets_every_edge, spare_ticks }
import ./finding { Offsets }
import ./fraction { Fraction }
import ./input { Edge, Goal }

// `cycle` holds the indexes of its edges, in order around it from the lowest. The offsets and the
// slack are kept as ticks: numerators over the period's denominator, not yet in lowest terms.
pub type Schedule {
  pub readonly period: Fraction,
  pub readonly cycle: List<Int>,
  internal readonly offset_ticks: List<i128>,
  slack_ticks: List<i128>,
}

// Builds the schedule whose period is the ratio of this cycle, if the offsets work at that period.
pub fn from_cycle(
  edges: [Edge],
  goal: Goal,
  take cycle: List<Int>,
  take offsets: Offsets,
) -> Schedule fails Flaw {
  proved require checks.can_add_up(edges, cycle)
    and checks.can_measure(edges, offsets.ticks, offsets.period)
  claim never panics
  claim if succeeds {
    result.has_period_of_cycle(edges) and result.satisfies(edges, goal)
  }

  claim if succeeds { result.is_made_of(old cycle, old offsets) }
  claim succeeds
    == (finding.is_period_of((old offsets).period, edges, old cycle)
      and meets_every_edge(edges, (old offsets).ticks, (old offsets).period, goal))

  totals = checks.cycle_totals(edges, cycle)
  if totals.rounds <= 0 { fail :no_rounds }
  Offsets { period, ticks: offset_ticks } = take offsets
  ratio = Fraction(totals.duration, totals.rounds)
  proof fraction.equal_values_are_equal(period, ratio)
  if period != ratio { fail :wrong_period }
  slack_ticks = checks.slack_ticks(edges, offset_ticks, period, goal)
  proof cycles.cycle_at_period_is_tight(edges, cycle, offset_ticks, period, goal)
  Schedule { period, cycle, offset_ticks, slack_ticks }
}

// When a node starts in round 0. It's the earliest time, from 0 on, that any schedule with this
// period could give it.
pub fn Schedule.offset(self, node: Size) -> Fraction {
  claim result.is_ratio_of(@offset_ticks[node], @period.denominator)

  Fraction(@offset_ticks[node], @period.denominator)
}

// When a node starts in any round: its offset, plus that many periods.
pub fn Schedule.start(self, node: Size, round: Int) -> Fraction {
  claim result.is_ratio_of(@offset_ticks[node] + round * @period.numerator, @period.denominator)

  Fraction(@offset_ticks[node] + @period.numerator * round, @period.denominator)
}

// How much time an edge has to spare under these offsets.
pub fn Schedule.slack(self, edge: Size) -> Fraction {
  claim result.is_ratio_of(@slack_ticks[edge], @period.denominator)

  Fraction(@slack_ticks[edge], @period.denominator)
}

internal spec fn Schedule.is_made_of(self, cycle: [Int], offsets: Offsets) -> Bool {
  @cycle == cycle and @period == offsets.period and @offset_ticks == offsets.ticks
}

// The cycle is in the graph, and the period is exactly its duration per round.
pub spec fn Schedule.has_period_of_cycle(self, edges: [Edge]) -> Bool {
  finding.is_period_of(@period, edges, @cycle)
}

// The offsets satisfy every edge, and its slack is exactly the time that it has to spare.
pub spec fn Schedule.satisfies(self, edges: [Edge], goal: Goal) -> Bool {
  meets_every_edge(edges, @offset_ticks, @period, goal)
    and @slack_ticks.size == edges.size
    and every index, edge in edges {
      @slack_ticks[index] == spare_ticks(edge, @offset_ticks, @period, goal)
    }
}

// The cycle's own edges have no slack.
pub spec fn Schedule.has_tight_cycle(self) -> Bool {
  every index in @cycle { @slack_ticks.get(index) == 0 }
}

// Every node has an offset. None is before 0, and no timetable at this period has an earlier one.
pub spec fn Schedule.has_earliest_offsets(
  self,
  node_count: Int,
  edges: [Edge],
  goal: Goal,
) -> Bool {
  @offset_ticks.size == node_count and cycles.are_earliest(edges, @offset_ticks, @period, goal)
}

// A start in any round fits an i128.
pub spec fn Schedule.has_small_numbers(self) -> Bool {
  bounds.are_small(@offset_ticks) and bounds.has_small_numerator(@period)
}
