// Checks what the search found against the caller's own edges, in one pass, and works out the
// slack.
//
// The search is proved to pass, so in `solve` a flaw could only come from a change to it. But
// `slack_ticks` also fails in ordinary use: that's how `earliest.reused` learns that `plan` needs a
// second search.

import ./bounds { are_small, has_small_ticks }
import ./cycles {
  Totals, duration_of, is_cycle, is_deadlock, meets_every_edge, rounds_of, spare_ticks,
}
import ./finding { Offsets }
import ./fraction { Fraction }
import ./input { Edge, Goal }

pub type Flaw = not_a_cycle | no_rounds | wrong_period | not_a_deadlock | broken_edge

pub fn cycle_totals(edges: [Edge], cycle: [Int]) -> Totals fails Flaw {
  proved require can_add_up(edges, cycle)
  claim never panics
  claim succeeds == is_cycle(edges, cycle)
  claim if succeeds {
    result.duration == duration_of(edges, cycle) and result.rounds == rounds_of(edges, cycle)
  }

  if cycle.is_empty() or cycle.any(index => not (0 <= index < edges.size)) { fail :not_a_cycle }
  for at, index in cycle {
    before = cycle[if at == 0 { cycle.size - 1 } else { at - 1 }]
    if edges[before].to != edges[index].from { fail :not_a_cycle }
  }

  cycles.totals_of(edges, cycle)
}

pub fn deadlock(edges: [Edge], cycle: [Int], goal: Goal) fails Flaw {
  proved require can_add_up(edges, cycle)
  claim never panics
  claim succeeds == is_deadlock(edges, cycle, goal)

  Totals { duration, rounds } = cycle_totals(edges, cycle)
  is_impossible = match goal {
    :highest => duration > 0
    :lowest => duration < 0
  }

  if rounds != 0 or not is_impossible { fail :not_a_deadlock }
}

pub fn unconstrained(edges: [Edge], offsets: Offsets, goal: Goal) fails Flaw {
  proved require can_measure(edges, offsets.ticks, offsets.period)
  claim never panics
  claim if succeeds { cycles.is_unconstrained(edges, goal) }
  claim succeeds
    == (input.is_unreachable(offsets.period, edges, goal)
      and meets_every_edge(edges, offsets.ticks, offsets.period, goal))

  period = input.unreachable_period(edges, goal)
  if offsets.period != period { fail :wrong_period }
  _ = slack_ticks(edges, offsets.ticks, period, goal)
  proof cycles.offsets_limit_every_cycle(edges, offsets.ticks, period, goal)
  prove every cycle: [Int] {
    if is_cycle(edges, cycle) and cycles.has_no_repeats(cycle) { rounds_of(edges, cycle) <= 0 }
  } by {
    if is_cycle(edges, cycle) and cycles.has_no_repeats(cycle) {
      cycles.duration_is_within_total(edges, cycle)
    }
  }
}

// Returns each edge's slack, in ticks of 1 / period.denominator, unless one is negative.
pub fn slack_ticks(edges: [Edge], offsets: [i128], period: Fraction, goal: Goal) -> List<i128>
    fails Flaw {
  proved require can_measure(edges, offsets, period)
  claim never panics
  claim succeeds == meets_every_edge(edges, offsets, period, goal)
  claim if succeeds {
    result.size == edges.size
      and every index, edge in edges { result[index] == spare_ticks(edge, offsets, period, goal) }
  }

  slack = edges.map(edge => {
    gap = offsets[edge.to] - offsets[edge.from] + period.numerator * edge.rounds
    excess = gap - i128(edge.duration) * period.denominator
    match goal {
      :highest => excess
      :lowest => -excess
    }
  })

  if slack.any(ticks => ticks < 0) { fail :broken_edge }
  slack
}

// These two only say that a check can't overflow or look outside a list. It may still fail.
pub spec fn can_add_up(edges: [Edge], cycle: [Int]) -> Bool {
  if is_cycle(edges, cycle) { cycles.has_small_totals(edges, cycle) }
}

pub spec fn can_measure(edges: [Edge], offsets: [i128], period: Fraction) -> Bool {
  input.is_well_formed(offsets.size, edges)
    and are_small(offsets)
    and has_small_ticks(edges, period)
}
