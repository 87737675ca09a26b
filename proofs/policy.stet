part of policy

spec fn Policy.has_chosen(self, edges: [Edge], index: Int) -> Bool {
  0 <= index < edges.size
    and trace.has_parent(@parents, edges[index].to)
    and @choices[edges[index].to] == index
}

spec fn Policy.edges_into(self, nodes: [Int]) -> [Int] {
  nodes.map(node => Int(@choices.get(node) else 0))
}

// Each node's choice is an edge to it from its parent.
spec fn Policy.has_real_choices(self, edges: [Edge]) -> Bool {
  every node in 0..@offsets.size {
    if @parents[node] is some(parent) {
      @choices[node] < edges.size
        and edges[@choices[node]].to == node
        and edges[@choices[node]].from == parent
    }
  }
}

// A node starts at 0, or else no later than its edge from its parent makes it.
spec fn Policy.has_tight_choices(self, edges: [Edge], period: Fraction) -> Bool {
  every node in 0..@offsets.size {
    @offsets[node] == 0
      or (@parents[node] is not none
        and @choices[node] < edges.size
        and spare_ticks(edges[@choices[node]], @offsets, period, :highest) <= 0)
  }
}

// The edge is chosen, and holds its node back from 0.
spec fn Policy.is_held_by(self, edges: [Edge], index: Int) -> Bool {
  @has_chosen(edges, index) and @offsets[edges[index].to] != 0
}

spec fn Policy.has_idle_node(self, nodes: [Int]) -> Bool {
  any node in nodes { 0 <= node < @offsets.size and @offsets[node] == 0 }
}

spec fn parent_count(parents: [u32?]) -> Int { parents.count(parent => parent is not none) }

// All that has changed is that some nodes at 0 have lost their parents.
spec fn Policy.is_detached_from(self, before: Policy) -> Bool {
  @offsets == before.offsets
    and @choices == before.choices
    and @order == before.order
    and every node in 0..@offsets.size {
      @parents[node] == before.parents[node] or (@parents[node] is none and @offsets[node] == 0)
    }
}

spec fn Policy.has_only_slower_cycles(self, edges: [Edge], period: Fraction) -> Bool {
  every cycle: [Int] {
    if is_cycle(edges, cycle) and every index in cycle { @is_held_by(edges, index) } {
      beats(edges, cycle, period, :highest)
    }
  }
}

// What evaluating, improving and chasing all keep true.
spec fn Policy.is_sound(self, edges: [Edge], period: Fraction) -> Bool {
  @has_tight_choices(edges, period)
    and @has_only_slower_cycles(edges, period)
    and are_earliest(edges, @offsets, period, :highest)
}

// It's still sound, and its offsets add up to no less than before.
spec fn Policy.is_raised_from(self, before: Policy, edges: [Edge], period: Fraction) -> Bool {
  @order == before.order
    and @offsets.size == before.offsets.size
    and @has_real_choices(edges)
    and @is_sound(edges, period)
    and @offsets.sum() >= before.offsets.sum()
}

// The order has just the chosen edges, and each comes after the one that leads to it.
spec fn Policy.is_in_order(self, edges: [Edge], order: [Int]) -> Bool {
  (every node in 0..@offsets.size {
    if @parents[node] is not none { order.has(Int(@choices[node])) }
  })
    and every at, index in order {
      @has_chosen(edges, index)
        and if trace.has_parent(@parents, edges[index].from) {
          any before in 0..at {
            0 <= order[before] < edges.size and edges[order[before]].to == edges[index].from
          }
        }
    }
}

// A cycle that the move closes has no time to spare on its other edges, and is short on this one.
proof fn move_keeps_sound(
  before: Policy,
  after: Policy,
  index: Int,
  edges: [Edge],
  period: Fraction,
) {
  require before.is_for(edges), before.is_sound(edges, period), 0 <= index < edges.size

  spec edge = edges[index]

  require spare_ticks(edge, before.offsets, period, :highest) < 0
  require after.offsets.size == before.offsets.size
  require after.parents[edge.to] is some(parent) and parent == edge.from,
    after.choices[edge.to] == index
  require after.offsets[edge.to] == before.offsets[edge.from] + ticks_needed(edge, period)
  require every node in 0..before.offsets.size {
    if node != edge.to {
      after.parents[node] == before.parents[node]
        and after.choices[node] == before.choices[node]
        and after.offsets[node] == before.offsets[node]
    }
  }

  claim after.has_real_choices(edges) and after.is_sound(edges, period)

  prove every cycle: [Int] {
    if is_cycle(edges, cycle) and every each in cycle { after.is_held_by(edges, each) } {
      beats(edges, cycle, period, :highest)
    }
  } by {
    if cycle.has(index) {
      cycles.cycle_short_of_time_beats(edges, cycle, before.offsets, period)
    }
  }
}

proof fn order_is_usable(policy: Policy, edges: [Edge], nodes: [Int]) {
  require policy.is_for(edges)
  require has_no_repeats(nodes), every node in nodes { trace.has_parent(policy.parents, node) }
  require every node in 0..policy.parents.size {
    if trace.has_parent(policy.parents, node) { nodes.has(node) }
  }

  spec order = policy.edges_into(nodes)

  claim has_no_repeats(order) and every index in order { 0 <= index < edges.size }
  claim if trace.has_parents_first(policy.parents, nodes) { policy.is_in_order(edges, order) }
}

proof fn loop_is_a_cycle(policy: Policy, edges: [Edge], period: Fraction, nodes: [Int]) {
  require policy.is_for(edges), policy.is_sound(edges, period), trace.is_loop(policy.parents, nodes)

  spec cycle = policy.edges_into(nodes)

  claim is_simple_cycle(edges, cycle)
  claim policy.has_idle_node(nodes) or beats(edges, cycle, period, :highest)

  prove every at in 0..nodes.size {
    policy.has_chosen(edges, cycle[at]) and edges[cycle[at]].to == nodes[at]
  }

  // `has_only_slower_cycles` only speaks of lists that are short enough for code to hold.
  pigeonhole_in_range(nodes, node => node, 0, policy.parents.size)

  // With no node at 0, every edge holds its node back, and a sound policy's cycles of those beat
  // the period.
  prove is_cycle(edges, cycle)
    and (policy.has_idle_node(nodes) or every index in cycle { policy.is_held_by(edges, index) })
}

proof fn sum_rises(before: [i128], after: [i128]) {
  require before.size == after.size, every node, offset in before { offset <= after[node] }
  claim before.sum() <= after.sum()
}

proof fn sum_is_bounded(offsets: [i128]) {
  require are_small(offsets)
  claim 0 <= offsets.sum() <= offsets.size * max_ticks
}

spec fn room_to_rise(offsets: [i128]) -> Int { offsets.size * max_ticks - offsets.sum() }

proof fn leading_repeats_nothing(cycle: [Int], first: Int, rest: [Int]) {
  require 0 <= first <= cycle.size, has_no_repeats(cycle), has_no_repeats(rest)
  require every index in rest { not cycle.has(index) }
  claim has_no_repeats(cycle[first..] + cycle[..first] + rest)
}

proof fn detaching_keeps_sound(before: Policy, after: Policy, edges: [Edge], period: Fraction) {
  require before.is_for(edges), before.is_sound(edges, period), after.is_detached_from(before)
  claim after.is_for(edges) and after.is_sound(edges, period)
}
