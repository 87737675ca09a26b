// Finds cycles that are slower than a period, or else the earliest offsets at that period.
//
// In a policy, each node waits on at most one of the edges that lead to it. Two jobs take turns:
// - Evaluating the policy works out the earliest offsets that its edges allow.
// - Improving it moves each node to the edge that would hold it back the longest.
//
// Improving goes over every edge once, which is called a *sweep*. After many of those, each is
// followed by a chase, which is all in chase.stet.
//
// Offsets are counted in ticks of 1 / the period's denominator, which makes them whole numbers.

part chase, proofs/policy

import graph { Network }
import ./bounds { are_small, leaves_room, max_ticks, most_rise, total_rise }
import ./cycles {
  are_earliest, beats, has_no_repeats, is_cycle, is_simple_cycle, meets_every_edge, spare_ticks,
  ticks_needed,
}
import ./fraction { Fraction }
import ./input { Edge }
import ./trace { Trace }

// A node that has a parent waits on edges[choices[node]], which comes from that parent. Having the
// parents in a small list of their own makes them quicker to follow. A node keeps its parent when a
// higher period leaves it at 0, since that edge often turns out to be on a slower cycle.
pub type Policy {
  parents: List<u32?>,
  choices: List<u32>,
  pub readonly offsets: List<i128>,
  order: List<Int> = [],  // The edges to evaluate, which give the next search a head start.

  // Once sweeps have been slow at one period, they're likely to be at the next.
  pub readonly is_chasing: Bool = false,
}
  claim @parents.size == @choices.size == @offsets.size

// The policy can be used on this graph, at any period.
pub spec fn Policy.is_for(self, edges: [Edge]) -> Bool {
  input.is_valid(@offsets.size, edges)
    and @has_real_choices(edges)
    and has_no_repeats(@order)
    and every index in @order { 0 <= index < edges.size }
}

pub fn Policy.new(node_count: Size) -> Policy {
  claim result.offsets.size == node_count and result.order.is_empty()
  claim every parent in result.parents { parent is none }

  Policy {
    parents: List.filled(node_count, none),
    choices: List.filled(node_count, u32(0)),
    offsets: List.filled(node_count, i128(0)),
  }
}

// Returns some cycles that beat the period. If there are none, the offsets satisfy every edge.
pub fn Policy.find_slower_cycles(edit self, edges: [Edge], period: Fraction) -> List<List<Int>> {
  proved require @is_for(edges) and leaves_room(edges, period)
  claim never panics
  claim terminates
  claim @is_for(edges) and @offsets.size == old @offsets.size
  claim every cycle in result {
    is_simple_cycle(edges, cycle) and beats(edges, cycle, period, :highest)
  }

  claim if result.is_empty() {
    meets_every_edge(edges, @offsets, period, :highest)
      and are_earliest(edges, @offsets, period, :highest)
      and are_small(@offsets)
  }

  @evaluate(edges, period)
  var sweeps = 0
  loop {
    // Offsets only rise from one sweep to the next, and this limits them, so the loop ends.
    invariant every offset in @offsets { offset <= total_rise(edges, period) }
    decreases room_to_rise(@offsets)

    proof sum_is_bounded(@offsets)
    if not @improve(edges, period) { return [] }
    sweeps = (sweeps + 1) % sweeps_before_chasing
    if sweeps == 0 { @is_chasing = true }
    if @is_chasing { @chase(edges, period) }
    slower = @follow_parents(edges, period)
    if not slower.is_empty() { return slower }

    spec improved = @offsets
    @evaluate(edges, period)
    proof sum_rises(improved, @offsets)
  }
}

// Has the next search evaluate this cycle first, from a node that starts at 0. From any other node,
// one lap would leave some offsets too low, and improving would then break the cycle into pieces
// that take many sweeps to join again.
pub fn Policy.lead_with(edit self, cycle: [Int], edges: [Edge], period: Fraction) {
  proved require @is_for(edges) and leaves_room(edges, period)
  proved require has_no_repeats(cycle) and every index in cycle { 0 <= index < edges.size }
  claim never panics
  claim terminates
  claim @is_for(edges) and @offsets.size == old @offsets.size

  var is_on_cycle = List.filled(edges.size, false)
  for index in cycle { is_on_cycle[index] = true }
  first = find_first_edge(cycle, edges, period)
  rest = @order.filter(index => not is_on_cycle[index])
  proof leading_repeats_nothing(cycle, first, rest)
  @order = cycle[first..] + cycle[..first] + rest
}

// Goes round a cycle, and returns the position that follows the last node to be held at 0.
fn find_first_edge(cycle: [Int], edges: [Edge], period: Fraction) -> Int {
  proved require leaves_room(edges, period)
  proved require has_no_repeats(cycle) and every index in cycle { 0 <= index < edges.size }
  claim never panics
  claim 0 <= result <= cycle.size

  var first = 0, offset: i128 = 0
  for at, index in cycle {
    invariant 0 <= offset <= bounds.rise_along(edges, cycle[..at], period)

    proof bounds.rise_is_within_total(edges, cycle[..at + 1], period)
    prove bounds.rise_along(edges, cycle[..at + 1], period)
      == bounds.rise_along(edges, cycle[..at], period) + most_rise(edges[index], period)
    offset += ticks_across(edges[index], period)
    if offset <= 0 { (first, offset) = (at + 1, 0) }
  }

  first
}

inline fn ticks_across(edge: Edge, period: Fraction) -> i128 {
  i128(edge.duration) * period.denominator - period.numerator * edge.rounds
}

// Puts the chosen edges in order for evaluating, and returns their cycles that beat the period. If
// none does, it breaks any others, so that the order has no cycle.
fn Policy.follow_parents(edit self, edges: [Edge], period: Fraction) -> List<List<Int>> {
  proved require @is_for(edges) and leaves_room(edges, period) and @is_sound(edges, period)
  claim never panics
  claim terminates
  claim @is_for(edges) and @is_sound(edges, period) and @offsets == old @offsets
  claim every cycle in result {
    is_simple_cycle(edges, cycle) and beats(edges, cycle, period, :highest)
  }

  claim if result.is_empty() { @is_in_order(edges, @order) }

  loop {
    invariant @is_for(edges) and @is_sound(edges, period) and @offsets == old @offsets
    decreases parent_count(@parents)

    traced = Trace.of(@parents)
    proof order_is_usable(self, edges, traced.order)
    @order = @chosen_edges(traced.order)
    if traced.cycles.is_empty() { return [] }

    var slower = List<List<Int>>()
    for at, nodes in traced.cycles {
      invariant slower.size <= at
      invariant every cycle in slower {
        is_simple_cycle(edges, cycle) and beats(edges, cycle, period, :highest)
      }

      invariant if at > 0 and slower.is_empty() { @has_idle_node(traced.cycles[0]) }

      proof loop_is_a_cycle(self, edges, period, nodes)
      cycle = @chosen_edges(nodes)
      proof cycles.totals_fit(@offsets.size, edges, cycle)
      if is_slower(cycle, edges, period) { slower.push(cycle) }
    }

    if not slower.is_empty() { return slower }
    spec attached = self
    @detach_idle_nodes(traced.cycles)
    proof detaching_keeps_sound(attached, self, edges, period)
  }
}

fn is_slower(cycle: [Int], edges: [Edge], period: Fraction) -> Bool {
  proved require cycles.has_small_totals(edges, cycle) and bounds.has_small_numerator(period)
  claim never panics
  claim result == beats(edges, cycle, period, :highest)

  totals = cycles.totals_of(edges, cycle)
  i128(totals.duration) * period.denominator > period.numerator * totals.rounds
}

// Takes the parent from each node of these cycles that starts at 0.
fn Policy.detach_idle_nodes(edit self, found: [List<Int>]) {
  proved require every nodes in found { trace.is_loop(@parents, nodes) }
  proved require found.size > 0 and @has_idle_node(found[0])
  claim never panics
  claim @is_detached_from(old self) and parent_count(@parents) < parent_count(old @parents)

  for at, nodes in found {
    invariant @is_detached_from(old self)

    for position, node in nodes {
      invariant parent_count(@parents) < parent_count(old @parents)
        or (at == 0
          and @parents == old @parents
          and every done in 0..position { @offsets[nodes[done]] != 0 })

      if @offsets[node] == 0 { @parents[node] = none }
    }
  }
}

fn Policy.chosen_edges(self, nodes: [Int]) -> List<Int> {
  claim result == @edges_into(nodes)

  nodes.map(node => Int(@choices[node]))
}

// Starts every node at 0 again, and has it wait on its edge.
fn Policy.evaluate(edit self, edges: [Edge], period: Fraction) {
  proved require @is_for(edges) and leaves_room(edges, period)
  claim never panics
  claim terminates
  claim @order == old @order and @offsets.size == old @offsets.size
  claim @has_real_choices(edges) and @is_sound(edges, period)
  claim every offset in @offsets { offset <= total_rise(edges, period) }

  // Nothing that improving gained is lost, unless it closed a cycle.
  spec keeps_gains =
    (old self).has_tight_choices(edges, period) and (old self).is_in_order(edges, old @order)
  claim if keeps_gains {
    every node, offset in old @offsets { offset <= @offsets[node] }
  }

  @offsets.fill(0)
  for at in 0..@order.size {
    invariant every offset in @offsets { offset <= bounds.rise_along(edges, @order[..at], period) }
    invariant if keeps_gains {
      every done in 0..at {
        (old @offsets)[edges[@order[done]].to] <= @offsets[edges[@order[done]].to]
      }
    }

    proof bounds.rise_is_within_total(edges, @order[..at + 1], period)
    _ = @wait_on(@order[at], edges, period)
  }
}

// Returns whether any offset rose. If none did, they satisfy every edge.
fn Policy.improve(edit self, edges: [Edge], period: Fraction) -> Bool {
  proved require @is_for(edges) and leaves_room(edges, period) and @is_sound(edges, period)
  proved require every offset in @offsets { offset <= total_rise(edges, period) }
  claim never panics
  claim terminates
  claim @order == old @order and @offsets.size == old @offsets.size
  claim @has_real_choices(edges) and @is_sound(edges, period)
  claim if result {
    @offsets.sum() > (old @offsets).sum()
  } else {
    @offsets == old @offsets and meets_every_edge(edges, @offsets, period, :highest)
  }

  var has_risen = false
  for index in 0..edges.size {
    invariant @order == old @order
      and @offsets.size == old @offsets.size
      and @has_real_choices(edges)
      and @is_sound(edges, period)
    invariant every offset in @offsets {
      offset <= total_rise(edges, period) + total_rise(edges[..index], period)
    }

    invariant if has_risen {
      @offsets.sum() > (old @offsets).sum()
    } else {
      @offsets == old @offsets and meets_every_edge(edges[..index], @offsets, period, :highest)
    }

    prove total_rise(edges[..index + 1], period)
      == total_rise(edges[..index], period) + most_rise(edges[index], period)
    prove total_rise(edges[..index + 1], period) <= total_rise(edges, period)
    if @wait_on(index, edges, period) { has_risen = true }
  }

  has_risen
}

// Moves a node to this edge if it would hold the node back further, and returns whether it did.
inline fn Policy.wait_on(edit self, index: Int, edges: [Edge], period: Fraction) -> Bool {
  proved require @is_for(edges) and leaves_room(edges, period) and @is_sound(edges, period)
  proved require 0 <= index < edges.size

  spec edge = edges[index]
  spec ready = (old @offsets)[edge.from] + ticks_needed(edge, period)

  proved require @offsets[edges[index].from] + most_rise(edges[index], period) < 2 * max_ticks
  claim never panics
  claim @order == old @order and @offsets.size == old @offsets.size
  claim @has_real_choices(edges) and @is_sound(edges, period)
  claim result == (ready > (old @offsets)[edge.to])
  claim @offsets[edge.to] == max(ready, (old @offsets)[edge.to])
  claim @offsets == (old @offsets).with_item_at(edge.to, @offsets[edge.to])

  Edge { from, to, .. } = edges[index]
  offset = @offsets[from] + ticks_across(edges[index], period)
  if offset <= @offsets[to] { return false }
  @parents[to] = u32(from)
  @choices[to] = u32(index)
  @offsets[to] = offset
  proof move_keeps_sound(old self, self, index, edges, period)
  true
}

test "a cycle that leads is evaluated in one lap, from its earliest node" {
  edges = [
    Edge { from: 0, to: 1, duration: 2 },
    Edge { from: 1, to: 2, duration: 1, rounds: 1 },
    Edge { from: 2, to: 0, duration: 4 },
  ]

  var waits = Policy.new(3)
  waits.lead_with([0, 1, 2], edges, Fraction(7))
  waits.evaluate(edges, Fraction(7))
  expect waits.offsets == [4, 6, 0]
}
