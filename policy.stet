// Finds cycles that are slower than a period, or else the earliest offsets at that period.
//
// In a policy, each node waits on at most one of the edges that lead to it. Two steps take turns:
// - Evaluating the policy works out the earliest offsets that its edges allow.
// - Improving it moves each node to the edge that would hold it back the longest.
//
// Offsets are counted in ticks of 1 / the period's denominator, which makes them whole numbers.

import ./fraction { Fraction }
import ./input { Edge }
import ./trace { Trace }

// A node that has a parent waits on edges[choices[node]], which comes from that parent. Having the
// parents in a small list of their own makes them quicker to follow.
pub type Policy {
  parents: List<u32?>,
  choices: List<u32>,
  pub readonly offsets: List<i128>,
  order: List<Int> = [],  // The edges to evaluate, which give the next search a head start.
}

pub fn Policy.new(node_count: Size) -> Policy {
  Policy {
    parents: List.filled(node_count, none),
    choices: List.filled(node_count, u32(0)),
    offsets: List.filled(node_count, i128(0)),
  }
}

// Returns some cycles that beat the period. If there are none, the offsets satisfy every edge.
pub fn Policy.find_slower_cycles(edit self, edges: [Edge], period: Fraction) -> List<List<Int>> {
  loop {
    @evaluate(edges, period)
    if not @improve(edges, period) { return [] }
    trace = Trace.of(@parents)
    @order = @chosen_edges(trace.order)
    if not trace.cycles.is_empty() { return trace.cycles.map(nodes => @chosen_edges(nodes)) }
  }
}

fn Policy.chosen_edges(self, nodes: [Int]) -> List<Int> { nodes.map(node => Int(@choices[node])) }

// Starts every node at 0 again, and has it wait on its edge.
fn Policy.evaluate(edit self, edges: [Edge], period: Fraction) {
  @offsets.fill(0)
  @parents.fill(none)
  for at in 0..@order.size { _ = @wait_on(@order[at], edges, period) }
}

// Returns whether any offset rose. If none did, they satisfy every edge.
fn Policy.improve(edit self, edges: [Edge], period: Fraction) -> Bool {
  var has_risen = false
  for index in 0..edges.size {
    if @wait_on(index, edges, period) { has_risen = true }
  }

  has_risen
}

// Moves a node to this edge if it would hold the node back further, and returns whether it did.
inline fn Policy.wait_on(edit self, index: Int, edges: [Edge], period: Fraction) -> Bool {
  Edge { from, to, duration, rounds } = edges[index]
  offset = @offsets[from] + (i128(duration) * period.denominator - period.numerator * rounds)
  if offset <= @offsets[to] { return false }
  @parents[to] = u32(from)
  @choices[to] = u32(index)
  @offsets[to] = offset
  true
}
