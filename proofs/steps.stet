part of timetable

// First, the graph of shortfalls by itself. Here a candidate holds each node's extra steps.

spec data Shortfalls { node_count: Int, edges: List<Edge>, goal: Goal, fixed_nodes: List<Int> }

spec fn is_small_push(edge: Edge, goal: Goal) -> Bool {
  edge.rounds == 0 and -max_extra_steps - 1 <= pushes.push_of(edge, goal) <= 1
}

spec fn Shortfalls.is_valid(self) -> Bool {
  0 <= @node_count <= 1 << 30
    and @edges.size <= 1 << 30
    and input.is_well_formed(@node_count, @edges)
    and (every edge in @edges { is_small_push(edge, @goal) })
    and (every node in @fixed_nodes { 0 <= node < @node_count })
    and cycles.has_no_repeats(@fixed_nodes)
}

// How much further the edge's follower is put off than its leader.
spec fn lead_in(extras: Candidate, edge: Edge, goal: Goal) -> Int {
  extras.offset(pushes.follower(edge, goal)) - extras.offset(pushes.leader(edge, goal))
}

// All that's known of extra steps that keep the caller's edge, as some of its slack may be left
// out.
spec fn may_keep(extras: Candidate, edge: Edge, goal: Goal) -> Bool {
  lead_in(extras, edge, goal) >= pushes.push_of(edge, goal)
    or pushes.push_of(edge, goal) <= -max_extra_steps
}

spec fn Shortfalls.may_keep_path(self, extras: Candidate, path: [Int]) -> Bool {
  every index in path {
    0 <= index < @edges.size and may_keep(extras, @edges[index], @goal)
  }
}

spec fn Shortfalls.may_allow(self, extras: Candidate) -> Bool {
  (every node in 0..@node_count { extras.offset(node) >= 0 })
    and every edge in @edges { may_keep(extras, edge, @goal) }
}

spec fn Shortfalls.has_fewest(self, extras: [i128]) -> Bool {
  extras.size == @node_count
    and input.is_well_formed(@node_count, @edges)
    and (every extra in extras { 0 <= extra <= max_extra_steps })
    and (every node in @fixed_nodes { extras.get(node) == 0 })
    and (every edge in @edges {
      extras[pushes.follower(edge, @goal)] - extras[pushes.leader(edge, @goal)]
        >= pushes.push_of(edge, @goal)
    })
    and every other: Candidate {
      if @may_allow(other) {
        every node, extra in extras { extra <= other.offset(node) }
      }
    }
}

spec fn Shortfalls.is_broken_cycle(self, cycle: [Int]) -> Bool {
  cycles.is_simple_cycle(@edges, cycle)
    and cycles.begins_at_lowest(cycle)
    and every other: Candidate { not @may_keep_path(other, cycle) }
}

spec fn Shortfalls.is_pushing_chain(self, chain: [Int], node: Int) -> Bool {
  pushes.is_chain_to(@edges, chain, node, @goal) and every other: Candidate {
    if @may_keep_path(other, chain) {
      other.offset(node) > other.offset(pushes.source_of(@edges, chain, @goal))
    }
  }
}

spec fn Shortfalls.has_fault(self, problem: StepError) -> Bool {
  match problem {
    :cycle_not_met(cycle) => @is_broken_cycle(cycle)
    :start_pushed(index, chain) =>
      @fixed_nodes.get(index) is some(node) and @is_pushing_chain(chain, node)
    else => false
  }
}

// The request is for this graph at a period of 0, with its fixed nodes at 0.
spec fn Shortfalls.is_asked_by(self, asked: Request) -> Bool {
  asked.node_count == @node_count
    and asked.edges == @edges
    and asked.goal == @goal
    and asked.period.numerator == 0
    and asked.period.denominator == 1
    and asked.fixed.size == @fixed_nodes.size
    and every at, start in asked.fixed { start.node == @fixed_nodes[at] and start.offset == 0 }
}

proof fn totals_are_small(edges: [Edge], goal: Goal) {
  require every edge in edges { is_small_push(edge, goal) }
  claim input.total_duration(edges) <= edges.size * (max_extra_steps + 1)
  claim edges.sum(edge => edge.rounds) == 0
  claim pushes.total_push(edges, goal) <= edges.size

  if edges.size > 0 { totals_are_small(edges[..edges.size - 1], goal) }
}

proof fn can_be_planned(graph: Shortfalls, asked: Request) {
  require graph.is_valid(), graph.is_asked_by(asked)
  claim asked.is_valid() and request.latest_of(asked.fixed) == 0
  claim bounds.has_small_ticks(asked.edges, asked.period)
}

spec fn Shortfalls.push_along(self, path: [Int]) -> Int {
  duration = cycles.duration_of(@edges, path)
  if @goal == :highest { duration } else { -duration }
}

// Extra steps that keep a path make up all its shortfalls, unless one edge has slack for it all.
proof fn path_adds_up(graph: Shortfalls, extras: Candidate, path: [Int]) {
  require graph.is_valid(), path.size > 0, cycles.is_path(graph.edges, path)
  require graph.may_keep_path(extras, path)

  spec across =
    extras.offset(graph.edges[path[path.size - 1]].to) - extras.offset(graph.edges[path[0]].from)
  spec push = graph.push_along(path)

  claim push <= path.size
  claim push < path.size - max_extra_steps
    or push <= if graph.goal == :highest { across } else { -across }

  spec rest = path[..path.size - 1]
  if path.size > 1 { path_adds_up(graph, extras, rest) }
}

proof fn deadlock_is_fault(graph: Shortfalls, cycle: [Int]) {
  require graph.is_valid(), cycles.is_simple_cycle(graph.edges, cycle)
  require cycles.is_deadlock(graph.edges, cycle, graph.goal), cycles.begins_at_lowest(cycle)
  claim graph.is_broken_cycle(cycle)

  pigeonhole_in_range(cycle, index => index, 0, graph.edges.size)
  prove every other: Candidate { not graph.may_keep_path(other, cycle) } by {
    if graph.may_keep_path(other, cycle) { path_adds_up(graph, other, cycle) }
  }
}

proof fn clash_is_fault(graph: Shortfalls, asked: Request, clash: earliest.Clash) {
  require graph.is_valid(), graph.is_asked_by(asked), clash.is_true_of(asked)
  claim graph.is_pushing_chain(clash.chain, clash.node)

  spec chain = clash.chain
  pigeonhole_in_range(chain, index => index, 0, graph.edges.size)
  prove graph.push_along(chain) > 0
  prove every other: Candidate {
    if graph.may_keep_path(other, chain) {
      other.offset(clash.node) > other.offset(pushes.source_of(graph.edges, chain, graph.goal))
    }
  } by {
    if graph.may_keep_path(other, chain) { path_adds_up(graph, other, chain) }
  }
}

proof fn earliest_are_fewest(graph: Shortfalls, asked: Request, extras: [i128]) {
  require graph.is_valid(), graph.is_asked_by(asked), asked.has_earliest(extras)
  require every extra in extras { extra <= max_extra_steps }
  claim graph.has_fewest(extras)

  prove every other: Candidate {
    if graph.may_allow(other) {
      every node, extra in extras { extra <= other.offset(node) }
    }
  } by {
    if graph.may_allow(other) { none_are_fewer(graph, asked, extras, other) }
  }
}

// The lesser of each node's two counts is within the limit, so it needs no slack that's left out.
proof fn none_are_fewer(graph: Shortfalls, asked: Request, extras: [i128], other: Candidate) {
  require graph.is_valid(), graph.is_asked_by(asked), asked.has_earliest(extras)
  require every extra in extras { extra <= max_extra_steps }
  require graph.may_allow(other)
  claim every node, extra in extras { extra <= other.offset(node) }

  spec lesser = Candidate {
    offsets: range_list(0, extras.size)
      .map(node => min((extras.get(node) else 0) + 0, other.offset(node))),
    parts_per_tick: 1,
  }

  prove every node in 0..extras.size {
    lesser.offset(node) == min(extras[node], other.offset(node))
  }

  prove every edge in graph.edges {
    lead_in(lesser, edge, graph.goal) >= pushes.push_of(edge, graph.goal)
  } by {
    prove cycles.spare_ticks(edge, extras, asked.period, graph.goal) >= 0
    prove may_keep(other, edge, graph.goal)
  }

  prove asked.allows(lesser)
}

// Next, what those extra steps mean for the timetable.

// Each offset is rounded up to this many steps.
spec fn Timetable.is_rounded(self, rounded: [i128], step: Int) -> Bool {
  step >= 1
    and rounded.size == @offset_ticks.size
    and every node, steps in rounded { 0 <= steps * step - @offset_ticks[node] < step }
}

// The edge's push is the fewest steps that leave the link any slack, unless it has plenty.
spec fn Timetable.is_shortfall(self, edge: Edge, link: Link, rounded: [i128], step: Int) -> Bool {
  push = pushes.push_of(edge, @goal)
  taken = (rounded.get(link.to) else 0) * step
    - (@offset_ticks.get(link.to) else 0)
    - (rounded.get(link.from) else 0) * step
    + (@offset_ticks.get(link.from) else 0)
  pushes.leader(edge, @goal) == link.to
    and pushes.follower(edge, @goal) == link.from
    and is_small_push(edge, @goal)
    and taken - link.length <= push * step
    and (push <= -max_extra_steps or (push - 1) * step < taken - link.length)
}

// What `offsets_in_steps` works out before it searches.
spec data Rounding { found: Timetable, step: Int, rounded: List<i128>, shortfalls: List<Edge> }

spec fn Rounding.graph(self) -> Shortfalls {
  Shortfalls {
    node_count: @rounded.size,
    edges: @shortfalls,
    goal: @found.goal,
    fixed_nodes: @found.fixed_nodes,
  }
}

spec fn Rounding.is_right(self) -> Bool {
  @found.asked.fits_step(@step)
    and @step < 1 << 63
    and @found.is_rounded(@rounded, @step)
    and @shortfalls.size == @found.backward_links.all.size
    and every index, edge in @shortfalls {
      @found.is_shortfall(edge, @found.backward_links.all[index], @rounded, @step)
    }
}

// The candidate is the rounded offsets, put off by these extra steps.
spec fn Rounding.is_put_off_by(self, other: Candidate, extras: Candidate) -> Bool {
  other.parts_per_tick == 1 and every node, steps in @rounded {
    other.offset(node) == (steps + extras.offset(node)) * @step
  }
}

spec fn Rounding.extras_in(self, other: Candidate) -> Candidate {
  Candidate {
    offsets: range_list(0, @rounded.size)
      .map(node => other.offset(node) / max(@step, 1) - (@rounded.get(node) else 0)),
    parts_per_tick: 1,
  }
}

proof fn steps_are_extras(rounding: Rounding, other: Candidate) {
  require rounding.is_right(), other.is_on_step(rounding.step)
  claim rounding.is_put_off_by(other, rounding.extras_in(other))
}

// Extra steps are negative just for a node that's early, and a node with any is past its offset.
proof fn extra_has_sign(rounding: Rounding, other: Candidate, extras: Candidate, node: Int) {
  require rounding.is_right(), rounding.is_put_off_by(other, extras)
  require 0 <= node < rounding.rounded.size

  spec exact = rounding.found.offset_ticks[node]

  claim (extras.offset(node) >= 0) == (other.offset(node) >= exact)
  claim if extras.offset(node) > 0 { other.offset(node) > exact }
  claim if extras.offset(node) == 0 and exact % rounding.step == 0 { other.offset(node) == exact }
}

proof fn shortfall_is_edge(rounding: Rounding, other: Candidate, extras: Candidate, index: Int) {
  require rounding.is_right(), rounding.is_put_off_by(other, extras)
  require 0 <= index < rounding.shortfalls.size

  spec found = rounding.found
  spec shortfall = rounding.shortfalls[index]
  spec lead = lead_in(extras, shortfall, found.goal)
  spec push = pushes.push_of(shortfall, found.goal)
  spec spare = found.asked.spare_parts(other, found.asked.edges[index])

  claim if lead >= push { spare >= 0 }
  claim if spare >= 0 { may_keep(extras, shortfall, found.goal) }
}

proof fn path_is_kept(rounding: Rounding, other: Candidate, path: [Int]) {
  require rounding.is_right(), other.is_on_step(rounding.step)
  require rounding.found.asked.keeps_path(other, path)
  claim rounding.graph().may_keep_path(rounding.extras_in(other), path)

  prove every index in path {
    may_keep(rounding.extras_in(other), rounding.shortfalls[index], rounding.found.goal)
  } by {
    shortfall_is_edge(rounding, other, rounding.extras_in(other), index)
  }
}

proof fn has_same_ends(rounding: Rounding) {
  require rounding.is_right()

  spec edges = rounding.found.asked.edges

  claim rounding.shortfalls.size == edges.size and every index, edge in rounding.shortfalls {
    edge.from == edges[index].from and edge.to == edges[index].to
  }
}

proof fn cycle_is_not_met(rounding: Rounding, cycle: [Int]) {
  require rounding.is_right(), rounding.graph().is_broken_cycle(cycle)

  spec asked = rounding.found.asked

  claim cycles.is_simple_cycle(asked.edges, cycle) by { has_same_ends(rounding) }
  claim every other: Candidate {
    if other.is_on_step(rounding.step) { not asked.keeps_path(other, cycle) }
  } by {
    if other.is_on_step(rounding.step) and asked.keeps_path(other, cycle) {
      path_is_kept(rounding, other, cycle)
    }
  }
}

proof fn start_is_pushed(rounding: Rounding, chain: [Int], node: Int) {
  require rounding.is_right(), rounding.graph().is_pushing_chain(chain, node)

  spec found = rounding.found
  spec source = pushes.source_of(found.asked.edges, chain, found.goal)

  claim pushes.is_chain_to(found.asked.edges, chain, node, found.goal)
  claim every other: Candidate {
    if other.is_on_step(rounding.step)
        and other.offset(source) >= (found.offset_ticks.get(source) else 0)
        and found.asked.keeps_path(other, chain) {
      other.offset(node) > (found.offset_ticks.get(node) else 0)
    }
  } by {
    if other.is_on_step(rounding.step) and found.asked.keeps_path(other, chain) {
      path_is_kept(rounding, other, chain)
      steps_are_extras(rounding, other)

      // The source isn't early, so its extra steps aren't negative.
      extra_has_sign(rounding, other, rounding.extras_in(other), source)

      // The node has more than that, so it's past its offset.
      extra_has_sign(rounding, other, rounding.extras_in(other), node)
    }
  }

  has_same_ends(rounding)
}

proof fn fault_is_real(rounding: Rounding, problem: StepError) {
  require rounding.is_right(), rounding.graph().has_fault(problem)
  claim problem.is_true_of(rounding.found, rounding.step)

  if problem is :cycle_not_met(cycle) { cycle_is_not_met(rounding, cycle) }
  if problem is :start_pushed(index, chain) {
    start_is_pushed(rounding, chain, rounding.found.fixed_nodes[index])
  }
}

proof fn fault_rules_out_step(found: Timetable, problem: StepError, step: Int) {
  require problem.is_true_of(found, step), problem is :cycle_not_met(_) | :start_pushed(_, _)

  spec asked = found.asked

  claim every other: Candidate { not (other.is_on_step(step) and asked.allows(other)) }
}

proof fn extras_fit(rounding: Rounding, extras: [i128]) {
  require rounding.is_right(), rounding.graph().has_fewest(extras)
  claim every node, steps in rounding.rounded {
    0 <= steps <= bounds.max_ticks
      and 0 <= (steps + extras[node]) * rounding.step <= bounds.max_ticks + (1 << 94)
  } by {
    scale_down(extras[node], max_extra_steps, rounding.step)
  }
}

proof fn extras_are_earliest(rounding: Rounding, extras: [i128], offsets: [i128]) {
  require rounding.is_right(), rounding.graph().has_fewest(extras), offsets.size == extras.size
  require every node, offset in offsets {
    offset == (rounding.rounded[node] + extras[node]) * rounding.step
  }

  spec found = rounding.found
  spec asked = found.asked

  claim asked.has_earliest_on(rounding.step, offsets)
  claim every node, offset in offsets { offset >= found.offset_ticks[node] }

  spec own = Candidate { offsets: offsets.map(offset => offset + 0), parts_per_tick: 1 }
  spec own_extras = Candidate { offsets: extras.map(extra => extra + 0), parts_per_tick: 1 }
  prove every node, offset in offsets {
    offset % rounding.step == 0 and offset >= found.offset_ticks[node]
  }

  prove every index in 0..asked.edges.size { asked.spare_parts(own, asked.edges[index]) >= 0 } by {
    shortfall_is_edge(rounding, own, own_extras, index)
  }

  prove every other: Candidate {
    if other.is_on_step(rounding.step) and asked.allows(other) {
      every node, offset in offsets { offset <= other.offset(node) }
    }
  } by {
    if other.is_on_step(rounding.step) and asked.allows(other) {
      none_are_earlier(rounding, extras, other)
    }
  }
}

proof fn none_are_earlier(rounding: Rounding, extras: [i128], other: Candidate) {
  require rounding.is_right(), rounding.graph().has_fewest(extras)
  require other.is_on_step(rounding.step), rounding.found.asked.allows(other)
  claim every node, steps in rounding.rounded {
    (steps + extras[node]) * rounding.step <= other.offset(node)
  } by {
    scale_down(extras[node], rounding.extras_in(other).offset(node), rounding.step)
  }

  spec others = rounding.extras_in(other)
  prove every node in 0..extras.size { others.offset(node) >= 0 }

  prove every index, edge in rounding.shortfalls {
    may_keep(others, edge, rounding.found.goal)
  } by {
    shortfall_is_edge(rounding, other, others, index)
  }
}

// Two multiples of the step that are less than a step apart are the same.
proof fn plain_rounding_is_earliest(found: Timetable, step: Int, offsets: [i128]) {
  require found.asked.has_earliest_on(step, offsets)
  require every node, offset in offsets { offset >= found.offset_ticks[node] }
  claim every plain: Candidate {
    if found.is_rounded_to(plain, step) and found.asked.allows(plain) {
      every node, offset in offsets { offset == plain.offset(node) }
    }
  }
}
