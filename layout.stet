// The search's own copy of a graph, numbered and stored in the order that it's swept.
//
// A node comes after the nodes that it waits on, as far as cycles allow. The edges that lead
// forward come first, in order, and then those that lead back, in reverse. So one sweep carries a
// delay along a whole chain in either direction, and reads memory mostly in order.

import graph { Graph }
import ./input { Edge }

// An edge whose nodes are numbered by their positions in the layout. `edge` is the caller's index.
pub data Arc { from: u32, to: u32, edge: u32, duration: Int, rounds: Int }

// `positions` has the position of each of the caller's nodes.
pub data Layout { arcs: List<Arc>, positions: List<u32> }

// The graph has to have passed `input.validate`.
pub fn Layout.new(node_count: Size, edges: [Edge]) -> Layout {
  var positions = List.filled(node_count, u32(0))
  for position, node in node_order(node_count, edges) { positions[node] = u32(position) }

  var arcs = List.filled_by(edges.size, index => {
    Edge { from, to, duration, rounds } = edges[index]
    Arc { from: positions[from], to: positions[to], edge: u32(index), duration, rounds }
  })

  arcs.sort_by_int(arc => if arc.from < arc.to { Int(arc.to) } else { 2 * node_count - arc.to })
  Layout { arcs, positions }
}

// Delays mostly build up along the edges within a round, so those have the last word on the order.
fn node_order(node_count: Size, edges: [Edge]) -> List<Int> {
  rough_order = waited_on_first(List.filled_by(node_count, node => node), edges, _ => true)
  waited_on_first(rough_order, edges, edge => edge.rounds == 0)
}

// Reorders all the nodes so that the edges that pass the test lead forward, apart from cycles.
fn waited_on_first(nodes: [Int], edges: [Edge], is_wanted: fn(Edge) -> Bool) -> List<Int> {
  pairs = edges.filter_map(edge => if is_wanted(edge) { (edge.to, edge.from) } else { none })
  waits_on = Graph.from_edges(nodes.size, pairs) else panic("the graph was validated")

  // allow(slow-guard): the search goes through all the nodes anyway.
  waits_on.postorder(nodes).map(node => Int(node))
}
