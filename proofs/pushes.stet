part of pushes

pub spec fn can_link(edges: [Edge], offsets: [i128], period: Fraction, goal: Goal) -> Bool {
  input.is_valid(offsets.size, edges)
    and checks.can_measure(edges, offsets, period)
    and meets_every_edge(edges, offsets, period, goal)
}

pub spec fn are_forward(
  all: [Link],
  edges: [Edge],
  offsets: [i128],
  period: Fraction,
  goal: Goal,
) -> Bool {
  all.size == edges.size and every index in 0..all.size {
    all[index].from == leader(edges[index], goal)
      and all[index].to == follower(edges[index], goal)
      and all[index].length == spare_ticks(edges[index], offsets, period, goal)
  }
}

pub spec fn are_backward(
  all: [Link],
  edges: [Edge],
  offsets: [i128],
  period: Fraction,
  goal: Goal,
) -> Bool {
  all.size == edges.size and every index in 0..all.size {
    all[index].from == follower(edges[index], goal)
      and all[index].to == leader(edges[index], goal)
      and all[index].length == spare_ticks(edges[index], offsets, period, goal)
  }
}

// The offsets along a walk cancel, which leaves those at its ends and its edges' push.

pub proof fn forward_adds_up(
  all: [Link],
  edges: [Edge],
  offsets: [i128],
  period: Fraction,
  goal: Goal,
  walk: [Int],
  end: Int,
) {
  require are_forward(all, edges, offsets, period, goal), links.is_walk(all, walk, end)
  claim links.length_of(all, walk) + push_along(edges, walk, period, goal)
    == (offsets.get(end) else 0) - (offsets.get(links.origin_of(all, walk, end)) else 0)

  if walk.size > 0 {
    last = walk[walk.size - 1]
    rest = walk[..walk.size - 1]
    forward_adds_up(all, edges, offsets, period, goal, rest, all[last].from)
  }
}

pub proof fn backward_adds_up(
  all: [Link],
  edges: [Edge],
  offsets: [i128],
  period: Fraction,
  goal: Goal,
  walk: [Int],
  end: Int,
) {
  require are_backward(all, edges, offsets, period, goal), links.is_walk(all, walk, end)
  claim links.length_of(all, walk) + push_along(edges, walk, period, goal)
    == (offsets.get(links.origin_of(all, walk, end)) else 0) - (offsets.get(end) else 0)

  if walk.size > 0 {
    last = walk[walk.size - 1]
    rest = walk[..walk.size - 1]
    backward_adds_up(all, edges, offsets, period, goal, rest, all[last].from)
  }
}
