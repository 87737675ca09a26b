// Laws about the harm that a schedule or a timetable must never do, stated on the fractions that
// callers read. This file is only here for its proofs, and the package's users can't import it.

import ./cycles
import ./howard
import ./input
import ./pace { Edge, FixedStart, Fraction, Goal }
import ./request
import ./schedule

// In no round does a node start before its wait is over, or for the lowest ratio, after its
// deadline.
pub fn edge_is_never_broken(
  node_count: Size,
  edges: [Edge],
  goal: Goal,
  index: Size,
  round: Int,
) -> ProofOnly<Bool> {
  require index < edges.size
  claim if succeeds { result }

  :paced(found) = pace.solve(node_count, edges, goal) else return proof_only(true)
  edge = edges[index]
  before = found.start(edge.from, round - edge.rounds)
  after = found.start(edge.to, round)
  proof cycles.starts_keep_edge(edge, found.offset_ticks, found.period, goal, round, before, after)
  proof_only(
    match goal {
      :highest =>
        scaled_gap(before, after) >= edge.duration * before.denominator * after.denominator
      :lowest => scaled_gap(before, after) <= edge.duration * before.denominator * after.denominator
    }
  )
}

// The time from one start to another, multiplied by both their denominators.
spec fn scaled_gap(before: Fraction, after: Fraction) -> Int {
  after.numerator * before.denominator - before.numerator * after.denominator
}

// No slack is negative, and nobody is told that the cycle which sets the pace has time to spare.
pub fn bottleneck_has_no_slack(node_count: Size, edges: [Edge], goal: Goal, index: Size) -> Bool {
  require index < edges.size
  claim if succeeds { result }

  :paced(found) = pace.solve(node_count, edges, goal) else return true
  slack = found.slack(index)
  if found.cycle.has(index) { slack.is_zero() } else { slack.numerator >= 0 }
}

// Every node has an offset and a start in any round, and every edge has a slack.
pub fn every_question_is_answered(node_count: Size, edges: [Edge], goal: Goal, round: Int) {
  claim never panics

  :paced(found) = pace.solve(node_count, edges, goal) else return
  for node in 0..node_count {
    _ = found.offset(node)
    _ = found.start(node, round)
  }

  for index in 0..edges.size { _ = found.slack(index) }
}

// Nobody waits for nothing. A node starts at 0, or else later because of an edge that has no slack.
pub fn late_start_has_a_reason(node_count: Size, edges: [Edge], goal: Goal, node: Size) -> Bool {
  require node < node_count
  claim if succeeds { result }

  :paced(found) = pace.solve(node_count, edges, goal) else return true
  offset = found.offset(node)
  proof schedule.late_node_is_held(found, node_count, edges, goal, node)
  for index, edge in edges {
    held = if goal == :highest { edge.to } else { edge.from }
    if held == node and found.slack(index).is_zero() { return offset.numerator >= 0 }
  }

  offset.is_zero()
}

// Nor is an edge broken in any round of a timetable at a chosen period.
pub fn planned_edge_is_never_broken(
  node_count: Size,
  edges: [Edge],
  period: Fraction,
  goal: Goal,
  fixed: [FixedStart],
  index: Size,
  round: Int,
) -> ProofOnly<Bool> {
  require index < edges.size
  claim if succeeds { result }

  :planned(found) = pace.plan(node_count, edges, period, goal, fixed) else return proof_only(true)
  edge = edges[index]
  before = found.start(edge.from, round - edge.rounds)
  after = found.start(edge.to, round)
  proof cycles.starts_keep_edge(edge, found.offset_ticks, found.period, goal, round, before, after)
  proof_only(
    match goal {
      :highest =>
        scaled_gap(before, after) >= edge.duration * before.denominator * after.denominator
      :lowest => scaled_gap(before, after) <= edge.duration * before.denominator * after.denominator
    }
  )
}

// A departure that's been published never moves, and the period is the one that was asked for.
pub fn fixed_start_is_kept(
  node_count: Size,
  edges: [Edge],
  period: Fraction,
  goal: Goal,
  fixed: [FixedStart],
  index: Size,
) -> ProofOnly<Bool> {
  require index < fixed.size
  claim if succeeds { result }

  :planned(found) = pace.plan(node_count, edges, period, goal, fixed) else return proof_only(true)
  offset = found.offset(fixed[index].node)
  proof_only(found.period == period and offset.is_ratio_of(fixed[index].offset, 1))
}

// A node can take any offset from its earliest to its latest, and no other.
pub fn range_is_what_works(
  node_count: Size,
  edges: [Edge],
  period: Fraction,
  goal: Goal,
  fixed: [FixedStart],
  node: Size,
  time: Fraction,
) -> ProofOnly<Bool> {
  require node < node_count
  claim if succeeds { result }

  :planned(found) = pace.plan(node_count, edges, period, goal, fixed) else return proof_only(true)
  earliest = found.offset(node)
  is_in_range = not time.is_less_than(earliest)
    and not (found.latest_offset(node) is some(latest) and latest.is_less_than(time))
  proof_only(
    earliest.numerator >= 0
      and is_in_range
        == request.Request { node_count, edges, period, goal, fixed }.allows_offset(node, time)
  )
}

pub fn every_question_about_a_timetable_is_answered(
  node_count: Size,
  edges: [Edge],
  period: Fraction,
  goal: Goal,
  fixed: [FixedStart],
  round: Int,
) {
  claim never panics

  :planned(found) = pace.plan(node_count, edges, period, goal, fixed) else return
  for node in 0..node_count {
    _ = found.offset(node)
    _ = found.latest_offset(node)
    _ = found.start(node, round)
  }

  for index in 0..edges.size {
    _ = found.slack(index)
    _ = found.margin(index)
  }
}

// The limit on a request's size never refuses the graph's own period.
pub fn own_period_can_be_planned(node_count: Size, edges: [Edge], goal: Goal) -> Bool {
  claim result

  outcome = pace.solve(node_count, edges, goal) catch _ { return true }
  :paced(best) = outcome else return true
  proof request.own_period_is_valid(node_count, edges, best.cycle, best.period)
  proof schedule.is_best(best, edges, goal)
  planned = pace.plan(node_count, edges, best.period, goal) catch _ { return false }
  planned is :planned(_)
}

// Nor does it refuse numbers that are each under 2^60.
pub proof fn smaller_request_is_valid(
  node_count: Int,
  edges: [Edge],
  period: Fraction,
  fixed: [FixedStart],
) {
  require input.is_valid(node_count, edges), request.are_well_formed(node_count, fixed)
  require input.total_duration(edges) < 1 << 60, -(1 << 60) < period.numerator < 1 << 60
  require every start in fixed { start.offset < 1 << 60 }
  claim request.is_valid(node_count, edges, period, fixed)
}

// A deadlock, or a period that can't be met, comes with just what `solve` says.
pub fn loop_is_the_same(
  node_count: Size,
  edges: [Edge],
  period: Fraction,
  goal: Goal,
  fixed: [FixedStart],
) -> Bool {
  claim if succeeds { result }

  planned = pace.plan(node_count, edges, period, goal, fixed)
  solved = pace.solve(node_count, edges, goal)
  spec answer = howard.search(node_count, edges, goal)

  // Both calls make this same search. A schedule keeps its cycle and its period.
  prove if solved is :paced(best) {
    answer is :paced(cycle, offsets) and best.is_made_of(cycle, offsets)
  }

  // So does a period that can't be met.
  prove if planned is :period_not_met(ratio, cycle) {
    answer is :paced(same, offsets) and same == cycle and offsets.period == ratio
  }

  match solved {
    :deadlock(cycle) => planned is :deadlock(same) and same == cycle
    :paced(best) => match planned {
      :period_not_met(ratio, cycle) => ratio == best.period and cycle == best.cycle
      :deadlock(_) => false
      else => true
    }
    :unconstrained => planned is :planned(_) | :clash(_)
  }
}

// Every node gets an offset on the step, and nobody is told to leave before the exact time.
pub fn stepped_offset_is_never_early(
  node_count: Size,
  edges: [Edge],
  period: Fraction,
  goal: Goal,
  fixed: [FixedStart],
  step: Int,
  node: Size,
) -> Bool {
  require node < node_count
  claim if succeeds { result }

  :planned(found) = pace.plan(node_count, edges, period, goal, fixed) else return true
  offsets = found.offsets_in_steps(step)
  offsets.size == node_count
    and offsets[node] % step == 0
    and not Fraction(offsets[node]).is_less_than(found.offset(node))
}

// Whoever runs to those offsets breaks no edge in any round, and moves no published departure.
pub fn stepped_offsets_can_be_run(
  node_count: Size,
  edges: [Edge],
  period: Fraction,
  goal: Goal,
  fixed: [FixedStart],
  step: Int,
  round: Int,
) -> ProofOnly<Bool> {
  claim if succeeds { result }

  :planned(found) = pace.plan(node_count, edges, period, goal, fixed) else return proof_only(true)
  offsets = found.offsets_in_steps(step)
  proof_only(
    period.denominator == 1
      and (every start in fixed { offsets[start.node] == start.offset })
      and every edge in edges {
        before = offsets[edge.from] + (round - edge.rounds) * period.numerator
        after = offsets[edge.to] + round * period.numerator
        if goal == :highest {
          after >= before + edge.duration
        } else {
          after <= before + edge.duration
        }
      }
  )
}
