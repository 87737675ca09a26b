// What callers ask of a timetable, and what makes that acceptable.

part proofs/request

import ./bounds
import ./cycles { Candidate }
import ./finding
import ./fraction { Fraction }
import ./input { Edge, Goal, GraphError }
import ./ratios { Ratios }

// The node has to start at exactly this time in round 0.
pub data FixedStart { node: Int, offset: Int }

// A case that holds a number holds the index of a fixed start that's at fault.
pub type PlanError =
  | bad_graph(GraphError)
  | negative_start(Int)
  | no_such_node(Int)
  | fixed_twice(Int)  // An earlier fixed start names the same node.
  | too_large

pub PlanError is Shown {
  fn text(self) -> Text {
    match self {
      :bad_graph(problem) => "{problem}"
      :negative_start(index) => "fixed start {index} is negative"
      :no_such_node(index) => "fixed start {index} names a node that isn't in the graph"
      :fixed_twice(index) => "fixed start {index} names a node that's already fixed"
      :too_large => "the durations, the period and the fixed starts are too large to plan exactly"
    }
  }
}

// Refuses a request that's malformed, or too large to plan exactly.
pub fn validate(node_count: Size, edges: [Edge], period: Fraction, fixed: [FixedStart])
    fails PlanError {
  claim never panics
  claim terminates
  claim succeeds == is_valid(node_count, edges, period, fixed)
  claim if fails problem { problem.is_true_of(node_count, edges, period, fixed) }

  input.validate(node_count, edges) catch problem { fail :bad_graph(problem) }

  var is_fixed = List.filled(node_count, false)
  for index, start in fixed {
    invariant are_well_formed(node_count, fixed[..index]) and is_fixed.size == node_count
    invariant every node in 0..node_count {
      is_fixed[node] == any before in 0..index { fixed[before].node == node }
    }

    if start.offset < 0 { fail :negative_start(index) }
    if not (0 <= start.node < node_count) { fail :no_such_node(index) }
    if is_fixed[start.node] { fail :fixed_twice(index) }
    is_fixed[start.node] = true
  }

  // A cycle's ratio has a numerator within these totals, so it adds nothing to them.
  Ratios { least_duration, most_duration } = Ratios.of(edges)
  highest = max(period.numerator, most_duration)
  lowest = min(period.numerator, least_duration)
  if highest > lowest + (Int.max_value() - last_start(fixed)) { fail :too_large }
}

// The latest time that any node is fixed at, or 0.
pub fn last_start(fixed: [FixedStart]) -> Int {
  claim result == latest_of(fixed)

  fixed.map(start => start.offset).max() else 0
}

pub spec fn latest_of(fixed: [FixedStart]) -> Int {
  claim every start in fixed { start.offset <= result }
  claim if fixed.is_empty() {
    result == 0
  } else {
    any start in fixed { start.offset == result }
  }

  if fixed.size <= 1 { return fixed.first()?.offset else 0 }
  max(latest_of(fixed[..fixed.size - 1]), fixed[fixed.size - 1].offset)
}

pub spec fn PlanError.is_true_of(
  self,
  node_count: Int,
  edges: [Edge],
  period: Fraction,
  fixed: [FixedStart],
) -> Bool {
  match self {
    :bad_graph(problem) => problem.is_true_of(node_count, edges)
    :negative_start(index) => fixed.get(index) is some(start) and start.offset < 0
    :no_such_node(index) => fixed.get(index) is some(start) and not (0 <= start.node < node_count)
    :fixed_twice(index) => fixed.get(index) is some(start)
      and any before in 0..index { fixed[before].node == start.node }
    :too_large => bounds.spread(edges, period) + latest_of(fixed) >= 1 << 63
  }
}

pub spec fn is_valid(
  node_count: Int,
  edges: [Edge],
  period: Fraction,
  fixed: [FixedStart],
) -> Bool {
  input.is_valid(node_count, edges)
    and are_well_formed(node_count, fixed)
    and bounds.spread(edges, period) + latest_of(fixed) < 1 << 63
}

pub spec fn are_well_formed(node_count: Int, fixed: [FixedStart]) -> Bool {
  (every start in fixed { 0 <= start.node < node_count and start.offset >= 0 })
    and every at in 0..fixed.size {
      every before in 0..at { fixed[before].node != fixed[at].node }
    }
}

// The arguments of `plan`. What follows says what they ask for, and its claims are in these terms.
pub spec data Request {
  node_count: Int,
  edges: List<Edge>,
  period: Fraction,
  goal: Goal,
  fixed: List<FixedStart>,
}

pub spec fn Request.is_valid(self) -> Bool { is_valid(@node_count, @edges, @period, @fixed) }

// The candidate works: it keeps every edge and fixed start, and has no negative offset.
pub spec fn Request.allows(self, other: Candidate) -> Bool {
  other.works(@edges, @period, @goal) and every start in @fixed {
    other.offset(start.node) == start.offset * @period.denominator * other.parts_per_tick
  }
}

// These offsets work, and none that work start any node sooner.
pub spec fn Request.has_earliest(self, offsets: [i128]) -> Bool {
  offsets.size == @node_count
    and bounds.are_small(offsets)
    and cycles.meets_every_edge(@edges, offsets, @period, @goal)
    and (every start in @fixed {
      (offsets.get(start.node) else 0) == start.offset * @period.denominator
    })
    and every other: Candidate {
      if @allows(other) {
        every node, offset in offsets { offset * other.parts_per_tick <= other.offset(node) }
      }
    }
}

// The period and the fixed starts are multiples of the step. A tick is then one whole unit.
pub spec fn Request.fits_step(self, step: Int) -> Bool {
  step >= 1
    and @period.denominator == 1
    and @period.numerator % step == 0
    and every start in @fixed { start.offset % step == 0 }
}

// Some timetable that works has every offset on the step.
pub spec fn Request.allows_step(self, step: Int) -> Bool {
  any other: Candidate { other.is_on_step(step) and @allows(other) }
}

// These offsets are on the step and work, and no others on it that work start any node sooner.
pub spec fn Request.has_earliest_on(self, step: Int, offsets: [i128]) -> Bool {
  own = Candidate { offsets: offsets.map(offset => offset + 0), parts_per_tick: 1 }
  offsets.size == @node_count and own.is_on_step(step) and @allows(own) and every other: Candidate {
    if other.is_on_step(step) and @allows(other) {
      every node, offset in offsets { offset <= other.offset(node) }
    }
  }
}

// The candidate breaks none of these edges.
pub spec fn Request.keeps_path(self, other: Candidate, path: [Int]) -> Bool {
  every index in path {
    0 <= index < @edges.size and @spare_parts(other, @edges[index]) >= 0
  }
}

// Some timetable that works gives the node this offset.
pub spec fn Request.allows_offset(self, node: Int, time: Fraction) -> Bool {
  any other: Candidate {
    @allows(other)
      and time.is_ratio_of(other.offset(node), @period.denominator * other.parts_per_tick)
  }
}

// Some timetable that works has this much to spare on the edge, so its duration could grow by that
// (or shrink, for the lowest ratio).
pub spec fn Request.allows_growth(self, edge: Edge, growth: Fraction) -> Bool {
  any other: Candidate {
    @allows(other)
      and @spare_parts(other, edge) * growth.denominator
        >= growth.numerator * @period.denominator * other.parts_per_tick
  }
}

// The time that an edge has to spare under a candidate, in its parts of a tick.
pub spec fn Request.spare_parts(self, other: Candidate, edge: Edge) -> Int {
  ready = other.offset(edge.from) + cycles.ticks_needed(edge, @period) * other.parts_per_tick
  match @goal {
    :highest => other.offset(edge.to) - ready
    :lowest => ready - other.offset(edge.to)
  }
}

// The time that a node can't start before: its fixed time, or else 0.
pub spec fn floor_of(fixed: [FixedStart], node: Int) -> Int {
  fixed.first_where(start => start.node == node)?.offset else 0
}
