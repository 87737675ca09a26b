// The search's own copy of a graph, numbered and stored in the order that it's swept.
//
// A node comes after the nodes that it waits on, as far as cycles allow. The edges that lead
// forward come first, in order, and then those that lead back, in reverse. So one sweep carries a
// delay along a whole chain in either direction, and reads memory mostly in order.

import graph { Graph }
import ./finding { Offsets }
import ./input { Edge }

pub type Layout {
  pub readonly edges: List<Edge>,  // Their nodes are numbered by their positions.
  indexes: List<u32>,              // The caller's index for each of those edges.
  positions: List<u32>,            // The position of each of the caller's nodes.
}

// The graph has to have passed `input.validate`.
pub fn Layout.new(node_count: Size, edges: [Edge]) -> Layout {
  var positions = List.filled(node_count, u32(0))
  for position, node in node_order(node_count, edges) { positions[node] = u32(position) }

  indexes = sweep_order(edges, positions)
  Layout { edges: indexes.map(index => renumbered(edges[index], positions)), indexes, positions }
}

pub fn Layout.callers_cycle(self, cycle: [Int]) -> List<Int> {
  cycle.map(index => Int(@indexes[index]))
}

pub fn Layout.callers_offsets(self, offsets: Offsets) -> Offsets {
  Offsets { period: offsets.period, ticks: @positions.map(position => offsets.ticks[position]) }
}

fn renumbered(edge: Edge, positions: [u32]) -> Edge {
  Edge { ..edge, from: positions[edge.from], to: positions[edge.to] }
}

fn sweep_order(edges: [Edge], positions: [u32]) -> List<u32> {
  var turns = List.filled_by(edges.size, index => {
    Edge { from, to, .. } = renumbered(edges[index], positions)
    (u32(index), u32(if from < to { to } else { 2 * positions.size - to }))
  })

  turns.sort_by_int(((_, turn)) => Int(turn))
  turns.map(((index, _)) => index)
}

// Delays mostly build up along the edges within a round, so those have the last word on the order.
fn node_order(node_count: Size, edges: [Edge]) -> List<Int> {
  rough_order = waited_on_first(List.filled_by(node_count, node => node), edges, _ => true)
  waited_on_first(rough_order, edges, edge => edge.rounds == 0)
}

// Reorders all the nodes so that the edges that pass the test lead forward, apart from cycles.
fn waited_on_first(nodes: [Int], edges: [Edge], is_wanted: fn(Edge) -> Bool) -> List<Int> {
  pairs = edges.filter_map(edge => if is_wanted(edge) { (edge.to, edge.from) } else { none })
  waits_on = Graph.from_edges(nodes.size, pairs) else panic("the graph was validated")

  // allow(slow-guard): the search goes through all the nodes anyway.
  waits_on.postorder(nodes).map(node => Int(node))
}
