part of schedule

// A schedule that satisfies every edge has the best period, and shows that there's no deadlock.
pub proof fn is_best(found: Schedule, edges: [Edge], goal: Goal) {
  require found.satisfies(edges, goal)
  claim every cycle: [Int] {
    if is_cycle(edges, cycle) { not cycles.beats(edges, cycle, found.period, goal) }
  }

  claim every cycle: [Int] { not cycles.is_deadlock(edges, cycle, goal) }

  cycles.offsets_limit_every_cycle(edges, found.offset_ticks, found.period, goal)
}

// If every edge that holds a node back had time to spare, the node could start a tick sooner.
pub proof fn late_node_is_held(
  found: Schedule,
  node_count: Int,
  edges: [Edge],
  goal: Goal,
  node: Int,
) {
  require found.satisfies(edges, goal), found.has_earliest_offsets(node_count, edges, goal)
  require 0 <= node < node_count
  claim found.offset_ticks[node] == 0 or any index, edge in edges {
    found.slack_ticks[index] == 0 and node == if goal == :highest { edge.to } else { edge.from }
  }

  spec ticks = found.offset_ticks
  spec sooner = cycles.Candidate {
    offsets: range_list(0, node_count)
      .map(each => if each == node { ticks[each] - 1 } else { ticks[each] + 0 }),
    parts_per_tick: 1,
  }

  prove sooner.offset(node) < ticks[node]
  prove not sooner.works(edges, found.period, goal)
}
