part of earliest

// All that `with_fixed_starts` works out.
spec data Placement {
  asked: Request,
  base: List<i128>,
  last_start: Int,
  slack: Links,
  routes: Routes,
  offsets: List<i128>,
}

spec fn Placement.floor(self, node: Int) -> Int {
  floor_of(@asked.fixed, node) * @asked.period.denominator
}

// The offsets are the base, put off by the last fixed start, and then brought forward along the
// shortest routes.
spec fn Placement.is_right(self) -> Bool {
  @asked.is_valid()
    and @base.size == @asked.node_count
    and @offsets.size == @asked.node_count
    and @slack.node_count == @asked.node_count
    and pushes.are_forward(@slack.all, @asked.edges, @base, @asked.period, @asked.goal)
    and @routes.are_shortest(@slack)
    and every node in 0..@asked.node_count {
      @offsets[node] == @base[node] + @last_start - @routes.distances[node]
        and @routes.starts[node] == @base[node] + @last_start - @floor(node)
    }
}

spec fn Placement.route(self, node: Int) -> [Int] { @routes.route(node, @slack) }

spec fn Placement.origin(self, node: Int) -> Int { links.origin_of(@slack.all, @route(node), node) }

// A node's route, in the edges' own direction.
spec fn Placement.chain(self, node: Int) -> [Int] {
  if @asked.goal == :highest { @route(node) } else { @route(node).reversed() }
}

// A node's offset is how far its route pushes it, from the floor of the node where that begins.
proof fn route_sets_offset(placed: Placement, node: Int) {
  require placed.is_right(), 0 <= node < placed.asked.node_count

  spec asked = placed.asked
  spec route = placed.route(node)

  claim links.is_walk(placed.slack.all, route, node) and 0 <= placed.origin(node) < asked.node_count
  claim cycles.has_no_repeats(route)
  claim placed.offsets[node]
    == placed.floor(placed.origin(node))
      + pushes.push_along(asked.edges, route, asked.period, asked.goal)

  links.route_is_real(placed.routes, placed.slack, node)
  pushes.forward_adds_up(
    placed.slack.all, asked.edges, placed.base, asked.period, asked.goal, route, node,
  )
}

proof fn route_is_chain(placed: Placement, node: Int) {
  spec asked = placed.asked
  spec route = placed.route(node)
  spec chain = placed.chain(node)

  require pushes.are_forward(placed.slack.all, asked.edges, placed.base, asked.period, asked.goal)
  require links.is_walk(placed.slack.all, route, node), route.size > 0

  claim chain.size == route.size and is_path(asked.edges, chain)
  claim asked.edges[chain[0]].from
    == if asked.goal == :highest { placed.origin(node) } else { node }
  claim asked.edges[chain[chain.size - 1]].to
    == if asked.goal == :highest { node } else { placed.origin(node) }
  claim cycles.ticks_along(asked.edges, chain, asked.period)
    == cycles.ticks_along(asked.edges, route, asked.period)
}

proof fn offsets_are_small(placed: Placement) {
  require placed.is_right()

  spec asked = placed.asked

  claim every node in 0..asked.node_count {
    0 <= placed.floor(node) <= placed.offsets[node] < max_ticks
  } by {
    request.floors_are_bounded(asked.node_count, asked.edges, asked.period, asked.fixed)
    route_sets_offset(placed, node)
    spec floor = floor_of(asked.fixed, placed.origin(node))
    bounds.chain_fits(asked.node_count, asked.edges, asked.period, placed.route(node), floor)
  }
}

// At a period of 0, only the durations push.
proof fn offsets_are_within_push(placed: Placement) {
  require placed.is_right()

  spec asked = placed.asked
  spec most = request.latest_of(asked.fixed) + pushes.total_push(asked.edges, asked.goal)

  claim every node in 0..asked.node_count {
    if asked.period.numerator == 0 and asked.period.denominator == 1 {
      placed.offsets[node] <= most
    }
  } by {
    route_sets_offset(placed, node)
    bounds.duration_is_within_signs(asked.edges, placed.route(node))
  }
}

proof fn route_is_clash(placed: Placement, node: Int) {
  require placed.is_right(), 0 <= node < placed.asked.node_count
  require any start in placed.asked.fixed { start.node == node }

  spec asked = placed.asked
  spec excess = placed.offsets[node] - placed.floor(node)
  spec chain = placed.chain(node)

  require excess > 0

  claim every clash: Clash {
    if clash.chain == chain
        and clash.node == node
        and clash.excess.is_ratio_of(excess, asked.period.denominator) {
      clash.is_true_of(asked)
    }
  }

  route_sets_offset(placed, node)
  links.route_is_real(placed.routes, placed.slack, node)
  route_is_chain(placed, node)
  spec visited =
    [placed.origin(node)] + placed.route(node).map(index => placed.slack.all.get(index)?.to else 0)
  prove cycles.has_no_repeats(visited)
  spec nodes = [asked.edges[chain[0]].from] + chain.map(index => asked.edges.get(index)?.to else 0)
  prove every at in 0..nodes.size {
    nodes[at] == visited[if asked.goal == :highest { at } else { chain.size - at }]
  }
}

proof fn offset_is_earliest(placed: Placement, other: Candidate, node: Int) {
  require placed.is_right(), 0 <= node < placed.asked.node_count, placed.asked.allows(other)
  claim placed.offsets[node] * other.parts_per_tick <= other.offset(node)

  spec asked = placed.asked
  route_sets_offset(placed, node)
  request.keeps_floor(asked, other, placed.origin(node))
  if placed.route(node).size > 0 {
    route_is_chain(placed, node)
    cycles.candidate_keeps_path(other, asked.edges, placed.chain(node), asked.period, asked.goal)
  }
}

proof fn offsets_are_earliest(placed: Placement) {
  spec asked = placed.asked
  spec offsets = placed.offsets

  require placed.is_right()
  require every start in asked.fixed {
    offsets[start.node] == start.offset * asked.period.denominator
  }

  claim asked.has_earliest(offsets)

  offsets_are_small(placed)

  prove every other: Candidate {
    if asked.allows(other) {
      every node, offset in offsets { offset * other.parts_per_tick <= other.offset(node) }
    }
  } by {
    prove every node in 0..offsets.size {
      offsets[node] * other.parts_per_tick <= other.offset(node)
    } by {
      offset_is_earliest(placed, other, node)
    }
  }
}
