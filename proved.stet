// Laws about the harm that a schedule must never do, stated on the fractions that callers read.
// This file is only here for its proofs, and the package's users can't import it.

import ./pace { Edge, Fraction, Goal }
import ./schedule

// In no round does a node start before its wait is over, or for the lowest ratio, after its
// deadline.
pub fn edge_is_never_broken(
  node_count: Size,
  edges: [Edge],
  goal: Goal,
  index: Size,
  round: Int,
) -> ProofOnly<Bool> {
  require index < edges.size
  claim if succeeds { result }

  :paced(found) = pace.solve(node_count, edges, goal) else return proof_only(true)
  edge = edges[index]
  before = found.start(edge.from, round - edge.rounds)
  after = found.start(edge.to, round)
  proof schedule.starts_keep_edge(found, edges, goal, index, round, before, after)
  proof_only(
    match goal {
      :highest =>
        scaled_gap(before, after) >= edge.duration * before.denominator * after.denominator
      :lowest => scaled_gap(before, after) <= edge.duration * before.denominator * after.denominator
    }
  )
}

// The time from one start to another, multiplied by both their denominators.
spec fn scaled_gap(before: Fraction, after: Fraction) -> Int {
  after.numerator * before.denominator - before.numerator * after.denominator
}

// No slack is negative, and nobody is told that the cycle which sets the pace has time to spare.
pub fn bottleneck_has_no_slack(node_count: Size, edges: [Edge], goal: Goal, index: Size) -> Bool {
  require index < edges.size
  claim if succeeds { result }

  :paced(found) = pace.solve(node_count, edges, goal) else return true
  slack = found.slack(index)
  if found.cycle.has(index) { slack.is_zero() } else { slack.numerator >= 0 }
}

// Every node has an offset and a start in any round, and every edge has a slack.
pub fn every_question_is_answered(node_count: Size, edges: [Edge], goal: Goal, round: Int) {
  claim never panics

  :paced(found) = pace.solve(node_count, edges, goal) else return
  for node in 0..node_count {
    _ = found.offset(node)
    _ = found.start(node, round)
  }

  for index in 0..edges.size { _ = found.slack(index) }
}

// Nobody waits for nothing. A node starts at 0, or else later because of an edge that has no slack.
pub fn late_start_has_a_reason(node_count: Size, edges: [Edge], goal: Goal, node: Size) -> Bool {
  require node < node_count
  claim if succeeds { result }

  :paced(found) = pace.solve(node_count, edges, goal) else return true
  offset = found.offset(node)
  proof schedule.late_node_is_held(found, node_count, edges, goal, node)
  for index, edge in edges {
    held = if goal == :highest { edge.to } else { edge.from }
    if held == node and found.slack(index).is_zero() { return offset.numerator >= 0 }
  }

  offset.is_zero()
}
