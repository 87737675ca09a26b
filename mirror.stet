// Turns the search for the lowest ratio into one for the highest.
//
// "B starts at most 5 after A" says that A starts at least -5 after B. Those waits have the same
// offsets as the deadlines, and the same cycles, but backward and with their ratios negated.

part proofs/mirror

import ./bounds
import ./cycles { duration_of, is_simple_cycle, rounds_of }
import ./finding { Finding, Offsets }
import ./fraction { Fraction }
import ./input { Edge, is_valid }

pub fn as_waits(node_count: Size, deadlines: [Edge]) -> List<Edge> {
  proved require is_valid(node_count, deadlines)
  claim never panics
  claim are_mirrored(deadlines, result) and is_valid(node_count, result)

  deadlines.map(edge => Edge { ..edge, from: edge.to, to: edge.from, duration: -edge.duration })
}

// Puts a finding about the waits in terms of the deadlines.
pub fn translate(take found: Finding) -> Finding {
  claim is_translation(old found, result)

  match take found {
    :paced(cycle, offsets) => :paced(cycle.reversed(), with_period_negated(offsets))
    :deadlock(cycle) => :deadlock(cycle.reversed())
    :unconstrained(offsets) => :unconstrained(with_period_negated(offsets))
  }
}

fn with_period_negated(take offsets: Offsets) -> Offsets {
  claim is_negated(old offsets, result)

  Offsets { period, ticks } = take offsets
  Offsets { period: negated(period), ticks }
}

pub fn negated(period: Fraction) -> Fraction {
  claim result.numerator == -period.numerator and result.denominator == period.denominator

  opposite = Fraction(-period.numerator, period.denominator)
  proof fraction.negating_keeps_denominator(period, opposite)
  opposite
}

pub spec fn are_mirrored(deadlines: [Edge], waits: [Edge]) -> Bool {
  waits.size == deadlines.size and every index, wait in waits {
    wait.from == deadlines[index].to
      and wait.to == deadlines[index].from
      and wait.duration == -deadlines[index].duration
      and wait.rounds == deadlines[index].rounds
  }
}
