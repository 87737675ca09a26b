// What callers ask of a timetable, and what makes that acceptable.

import ./fraction { Fraction }
import ./input { Edge, GraphError }
import ./ratios { Ratios }

// The node has to start at exactly this time in round 0.
pub data FixedStart { node: Int, offset: Int }

// A case that holds a number holds the index of a fixed start that's at fault.
pub type PlanError =
  | bad_graph(GraphError)
  | negative_start(Int)
  | no_such_node(Int)
  | fixed_twice(Int)  // An earlier fixed start names the same node.
  | too_large

pub PlanError is Shown {
  fn text(self) -> Text {
    match self {
      :bad_graph(problem) => "{problem}"
      :negative_start(index) => "fixed start {index} is negative"
      :no_such_node(index) => "fixed start {index} names a node that isn't in the graph"
      :fixed_twice(index) => "fixed start {index} names a node that's already fixed"
      :too_large => "the durations, the period and the fixed starts are too large to plan exactly"
    }
  }
}

// Refuses a request that's malformed, or too large to plan exactly.
pub fn validate(node_count: Size, edges: [Edge], period: Fraction, fixed: [FixedStart])
    fails PlanError {
  input.validate(node_count, edges) catch problem { fail :bad_graph(problem) }

  var is_fixed = List.filled(node_count, false)
  for index, start in fixed {
    if start.offset < 0 { fail :negative_start(index) }
    if not (0 <= start.node < node_count) { fail :no_such_node(index) }
    if is_fixed[start.node] { fail :fixed_twice(index) }
    is_fixed[start.node] = true
  }

  // A cycle's ratio has a numerator within these totals, so it adds nothing to them.
  Ratios { least_duration, most_duration } = Ratios.of(edges)
  highest = max(period.numerator, most_duration)
  lowest = min(period.numerator, least_duration)
  if highest > lowest + (Int.max_value() - last_start(fixed)) { fail :too_large }
}

// The latest time that any node is fixed at, or 0.
pub fn last_start(fixed: [FixedStart]) -> Int { fixed.map(start => start.offset).max() else 0 }
