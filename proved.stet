// Laws about the harm that a schedule must never do, stated on the fractions that callers read.
// This file is only here for its proofs, and the package's users can't import it.

import ./pace { Edge, Fraction, Goal }
import ./schedule

// In no round does a node start before its wait is over, or for the lowest ratio, after its
// deadline.
pub fn edge_is_never_broken(
  node_count: Size,
  edges: [Edge],
  goal: Goal,
  index: Size,
  round: Int,
) -> ProofOnly<Bool> {
  require index < edges.size
  claim if succeeds { result }

  :paced(found) = pace.solve(node_count, edges, goal) else return proof_only(true)
  edge = edges[index]
  before = found.start(edge.from, round - edge.rounds)
  after = found.start(edge.to, round)
  proof schedule.starts_keep_edge(found, edges, goal, index, round, before, after)
  proof_only(
    match goal {
      :highest =>
        scaled_gap(before, after) >= edge.duration * before.denominator * after.denominator
      :lowest => scaled_gap(before, after) <= edge.duration * before.denominator * after.denominator
    }
  )
}

// The time from one start to another, multiplied by both their denominators.
spec fn scaled_gap(before: Fraction, after: Fraction) -> Int {
  after.numerator * before.denominator - before.numerator * after.denominator
}

// No slack is negative, and nobody is told that the cycle which sets the pace has time to spare.
pub fn bottleneck_has_no_slack(node_count: Size, edges: [Edge], goal: Goal, index: Size) -> Bool {
  require index < edges.size
  claim if succeeds { result }

  :paced(found) = pace.solve(node_count, edges, goal) else return true
  slack = found.slack(index)
  if found.cycle.has(index) { slack.is_zero() } else { slack.numerator >= 0 }
}
