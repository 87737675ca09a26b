// What the search returns, and what makes that the right answer.

import ./bounds { are_small, has_small_ticks }
import ./cycles {
  are_earliest, duration_of, is_deadlock, is_simple_cycle, meets_every_edge, rounds_of,
}
import ./fraction { Fraction }
import ./input { Edge, Goal }

// Each node's offset at a period, in ticks of 1 / period.denominator.
pub data Offsets { period: Fraction, ticks: List<i128> }

// A cycle is a list of edge indexes. Each edge leads to the next.
pub type Finding =
  | paced(List<Int>, Offsets)  // The best cycle, and the offsets at its ratio.
  | deadlock(List<Int>)
  | unconstrained(Offsets)  // Offsets that work even at `input.unreachable_period`.

pub spec fn Finding.is_right(self, node_count: Int, edges: [Edge], goal: Goal) -> Bool {
  match self {
    :paced(cycle, offsets) => is_simple_cycle(edges, cycle)
      and is_period_of(offsets.period, edges, cycle)
      and offsets.are_right(node_count, edges, goal)
    :deadlock(cycle) => is_simple_cycle(edges, cycle) and is_deadlock(edges, cycle, goal)
    :unconstrained(offsets) => input.is_unreachable(offsets.period, edges, goal)
      and offsets.are_right(node_count, edges, goal)
  }
}

pub spec fn Offsets.are_right(self, node_count: Int, edges: [Edge], goal: Goal) -> Bool {
  @ticks.size == node_count
    and meets_every_edge(edges, @ticks, @period, goal)
    and are_earliest(edges, @ticks, @period, goal)
    and are_small(@ticks)
    and has_small_ticks(edges, @period)
}

// The cycle is in the graph, and the period is exactly its duration per round.
pub spec fn is_period_of(period: Fraction, edges: [Edge], cycle: [Int]) -> Bool {
  cycles.is_cycle(edges, cycle)
    and rounds_of(edges, cycle) > 0
    and period.is_ratio_of(duration_of(edges, cycle), rounds_of(edges, cycle))
}

// Whether a is strictly further toward the goal than b.
pub spec fn is_beyond(a: Fraction, b: Fraction, goal: Goal) -> Bool {
  cycles.is_beyond(a.numerator * b.denominator, b.numerator * a.denominator, goal)
}

// The search's answer also says whether a cycle beats any other period.
pub proof fn settles_period(
  found: Finding,
  node_count: Int,
  edges: [Edge],
  period: Fraction,
  goal: Goal,
) {
  require input.is_valid(node_count, edges), found.is_right(node_count, edges, goal)
  claim match found {
    :deadlock(cycle) => cycles.beats(edges, cycle, period, goal)
    :paced(cycle, best) => if is_beyond(best.period, period, goal) {
      cycles.beats(edges, cycle, period, goal)
    } else {
      cycles.is_unbeaten(edges, period, goal)
    }
    :unconstrained(_) => cycles.is_unbeaten(edges, period, goal)
  }

  if found is :paced(_, offsets) | :unconstrained(offsets) {
    cycles.offsets_limit_every_cycle(edges, offsets.ticks, offsets.period, goal)
    prove every cycle: [Int] {
      if is_simple_cycle(edges, cycle)
          and (found is :unconstrained(_) or not is_beyond(offsets.period, period, goal)) {
        not cycles.beats(edges, cycle, period, goal)
      }
    } by {
      cycles.duration_is_within_total(edges, cycle)

      // The search's own period is unbeaten, and so is any easier one.
      prove not cycles.beats(edges, cycle, offsets.period, goal)

      // A cycle with any rounds would have beaten the unreachable period.
      prove if found is :unconstrained(_) { rounds_of(edges, cycle) == 0 }
    }
  }
}
