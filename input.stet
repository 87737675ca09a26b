// The graph that callers describe, and what makes one acceptable.

import ./fraction { Fraction }

// In every round, `to` starts at least `duration` after `from` started, `rounds` rounds earlier.
// Nodes are numbered from 0. A duration may be negative.
pub data Edge { from: Int, to: Int, duration: Int, rounds: Int = 0 }

// Which ratio of duration to rounds to find. For the lowest, each edge is a deadline and not a
// wait: `to` starts at most `duration` after `from` did.
pub type Goal = highest | lowest

// The first two cases hold the index of an edge that's at fault.
pub type GraphError = no_such_node(Int) | negative_rounds(Int) | too_many_items | totals_too_large

pub GraphError is Shown {
  fn text(self) -> Text {
    match self {
      :no_such_node(edge) => "edge {edge} names a node that isn't in the graph"
      :negative_rounds(edge) => "edge {edge} reaches back a negative number of rounds"
      :too_many_items => "the graph has more than 2^30 nodes or edges"
      :totals_too_large => "the graph's durations or its rounds add up to 2^63 or more"
    }
  }
}

// This is the most that the package `graph` can number.
const max_items = 1 << 30

// Refuses a graph that's malformed, or too large to solve exactly. bounds.stet shows that these
// limits keep the search's numbers within an i128.
pub fn validate(node_count: Size, edges: [Edge]) fails GraphError {
  claim succeeds == (is_well_formed(node_count, edges) and is_within_limits(node_count, edges))
  claim never panics
  claim terminates
  claim if fails problem { problem.is_true_of(node_count, edges) }

  if node_count > max_items or edges.size > max_items { fail :too_many_items }

  var durations: i128 = 0, rounds: i128 = 0
  for index, edge in edges {
    if not (0 <= edge.from < node_count and 0 <= edge.to < node_count) { fail :no_such_node(index) }
    if edge.rounds < 0 { fail :negative_rounds(index) }
    durations += i128(edge.duration).abs()
    rounds += edge.rounds
  }

  if durations > Int.max_value() or rounds > Int.max_value() { fail :totals_too_large }
}

pub spec fn GraphError.is_true_of(self, node_count: Int, edges: [Edge]) -> Bool {
  match self {
    :no_such_node(index) => edges.get(index) is some(edge)
      and not (0 <= edge.from < node_count and 0 <= edge.to < node_count)
    :negative_rounds(index) => edges.get(index) is some(edge) and edge.rounds < 0
    :too_many_items => node_count > 1 << 30 or edges.size > 1 << 30
    :totals_too_large =>
      total_duration(edges) >= 1 << 63 or edges.sum(edge => edge.rounds) >= 1 << 63
  }
}

pub spec fn is_valid(node_count: Int, edges: [Edge]) -> Bool {
  is_well_formed(node_count, edges) and is_within_limits(node_count, edges)
}

pub spec fn is_well_formed(node_count: Int, edges: [Edge]) -> Bool {
  every edge in edges {
    0 <= edge.from < node_count and 0 <= edge.to < node_count and edge.rounds >= 0
  }
}

pub spec fn is_within_limits(node_count: Int, edges: [Edge]) -> Bool {
  node_count <= 1 << 30
    and edges.size <= 1 << 30
    and total_duration(edges) < 1 << 63
    and edges.sum(edge => edge.rounds) < 1 << 63
}

// The sum of all the durations, ignoring their signs.
pub spec fn total_duration(edges: [Edge]) -> Int {
  edges.sum(edge => max(edge.duration, -edge.duration))
}

// A period that every cycle with any rounds would beat, since it's beyond all the durations put
// together. The search starts there, and only ends there if the graph is unconstrained.
pub fn unreachable_period(edges: [Edge], goal: Goal) -> Fraction {
  claim is_unreachable(result, edges, goal)

  beyond = edges.sum(edge => i128(edge.duration).abs()) + 1
  Fraction(match goal {
    :highest => -beyond
    :lowest => beyond
  })
}

pub spec fn is_unreachable(period: Fraction, edges: [Edge], goal: Goal) -> Bool {
  period.denominator == 1
    and period.numerator == match goal {
      :highest => -total_duration(edges) - 1
      :lowest => total_duration(edges) + 1
    }
}
