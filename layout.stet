// The search's own copy of a graph, numbered and stored in the order that it's swept.
//
// A node comes after the nodes that it waits on, as far as cycles allow. The edges that lead
// forward come first, in order, and then those that lead back, in reverse. So one sweep carries a
// delay along a whole chain in either direction, and reads memory mostly in order.

part proofs/layout

import graph { Graph }
import ./bounds
import ./cycles { duration_of, is_simple_cycle, rounds_of }
import ./finding { Finding, Offsets }
import ./fraction { Fraction }
import ./input { Edge, is_valid }

pub type Layout {
  pub readonly edges: List<Edge>,  // Their nodes are numbered by their positions.
  indexes: List<u32>,              // The caller's index for each of those edges.
  positions: List<u32>,            // The position of each of the caller's nodes.
}

pub fn Layout.new(node_count: Size, edges: [Edge]) -> Layout {
  proved require is_valid(node_count, edges)
  claim never panics
  claim terminates
  claim result.is_copy_of(node_count, edges) and is_valid(node_count, result.edges)

  positions = positions_in(node_order(node_count, edges), node_count)
  indexes = sweep_order(edges, positions)
  laid_out = Layout {
    edges: indexes.map(index => renumbered(edges[index], positions)),
    indexes,
    positions,
  }

  proof keeps_totals(laid_out, node_count, edges)
  laid_out
}

// Puts a finding about the layout's edges in terms of the graph that it was made from.
pub fn Layout.translate(self, found: Finding, original: ProofOnly<[Edge]>) -> Finding {
  proved require @is_copy_of(@positions.size, original)
  proved require found.is_right(@positions.size, @edges, :highest)
  claim never panics
  claim terminates
  claim result.is_right(@positions.size, original, :highest)

  match found {
    :paced(cycle, offsets) =>
      :paced(@callers_cycle(cycle, original), @callers_offsets(offsets, original))
    :deadlock(cycle) => :deadlock(@callers_cycle(cycle, original))
    :unconstrained(offsets) => :unconstrained(@callers_offsets(offsets, original))
  }
}

pub fn Layout.callers_cycle(self, cycle: [Int], original: ProofOnly<[Edge]>) -> List<Int> {
  proved require @is_copy_of(@positions.size, original) and is_simple_cycle(@edges, cycle)
  claim never panics
  claim is_simple_cycle(original, result)
  claim duration_of(original, result) == duration_of(@edges, cycle)
  claim rounds_of(original, result) == rounds_of(@edges, cycle)

  cycle.map(index => Int(@indexes[index]))
}

pub fn Layout.callers_offsets(self, offsets: Offsets, original: ProofOnly<[Edge]>) -> Offsets {
  proved require @is_copy_of(@positions.size, original)
  proved require offsets.are_right(@positions.size, @edges, :highest)
  claim never panics
  claim result.period == offsets.period and result.are_right(@positions.size, original, :highest)

  ticks = @positions.map(position => offsets.ticks[position])
  proof keeps_edges_met(self, original, offsets, ticks)
  proof keeps_earliest(self, original, offsets, ticks)
  Offsets { period: offsets.period, ticks }
}

// It has the same edges in another order, and each node has a position of its own.
pub spec fn Layout.is_copy_of(self, node_count: Int, original: [Edge]) -> Bool {
  is_valid(node_count, original)
    and are_positions(@positions, node_count)
    and is_reordering(@indexes, original.size)
    and @edges.size == original.size
    and input.total_duration(@edges) == input.total_duration(original)
    and every at, edge in @edges { is_renumbered(edge, original[@indexes[at]], @positions) }
}

fn renumbered(edge: Edge, positions: [u32]) -> Edge {
  Edge { ..edge, from: positions[edge.from], to: positions[edge.to] }
}

fn sweep_order(edges: [Edge], positions: [u32]) -> List<u32> {
  proved require is_valid(positions.size, edges) and are_positions(positions, positions.size)
  claim never panics
  claim terminates
  claim is_reordering(result, edges.size)

  var turns = List.filled_by(edges.size, index => {
    Edge { from, to, .. } = renumbered(edges[index], positions)
    (u32(index), u32(if from < to { to } else { 2 * positions.size - to }))
  })

  turns.sort_by_int(((_, turn)) => Int(turn))
  turns.map(((index, _)) => index)
}

fn positions_in(order: [Int], node_count: Size) -> List<u32> {
  proved require node_count <= 1 << 30 and has_every_node(order, node_count)
  claim never panics
  claim terminates
  claim are_positions(result, node_count)

  var positions = List.filled(node_count, u32(0))
  for position, node in order {
    invariant every done in 0..position {
      positions[order[done]] < position and order[positions[order[done]]] == order[done]
    }

    positions[node] = u32(position)
  }

  positions
}

// Delays mostly build up along the edges within a round, so those have the last word on the order.
fn node_order(node_count: Size, edges: [Edge]) -> List<Int> {
  proved require is_valid(node_count, edges)
  claim never panics
  claim terminates
  claim has_every_node(result, node_count)

  nodes = List.filled_by(node_count, node => node)
  rough_order = waited_on_first(nodes, edges, _ => true)
  waited_on_first(rough_order, edges, edge => edge.rounds == 0)
}

// Reorders all the nodes so that the edges that pass the test lead forward, apart from cycles.
fn waited_on_first(nodes: [Int], edges: [Edge], is_wanted: fn(Edge) -> Bool) -> List<Int> {
  proved require is_valid(nodes.size, edges) and has_every_node(nodes, nodes.size)
  claim never panics
  claim terminates
  claim has_every_node(result, nodes.size)

  pairs = edges.filter_map(edge => if is_wanted(edge) { (edge.to, edge.from) } else { none })
  waits_on = Graph.from_edges(nodes.size, pairs) else panic("the graph was validated")

  // allow(slow-guard): the search goes through all the nodes anyway.
  visited = waits_on.postorder(nodes)
  prove visited.size <= nodes.size
  order = visited.map(node => Int(node))
  prove every node in 0..nodes.size { order.has(node) }
  proof pigeonhole(range_list(0, nodes.size), node => node, order)
  order
}
