part of cycles

// What a whole path has to spare, as if it were one edge.
spec fn path_spare_ticks(
  edges: [Edge],
  path: [Int],
  offsets: [i128],
  period: Fraction,
  goal: Goal,
) -> Int {
  if path.size == 0 or not is_path(edges, path) { return 0 }
  ready = (offsets.get(edges[path[0]].from) else 0) + duration_of(edges, path) * period.denominator
  start =
    (offsets.get(edges[path[path.size - 1]].to) else 0) + rounds_of(edges, path) * period.numerator
  match goal {
    :highest => start - ready
    :lowest => ready - start
  }
}

// The offsets along a path cancel, so it has at least as much to spare as any one of its edges.
proof fn spare_time_adds_up(
  edges: [Edge],
  path: [Int],
  offsets: [i128],
  period: Fraction,
  goal: Goal,
) {
  require is_path(edges, path)
  require every index in path { spare_ticks(edges[index], offsets, period, goal) >= 0 }
  claim every index in path {
    0
      <= spare_ticks(edges[index], offsets, period, goal)
      <= path_spare_ticks(edges, path, offsets, period, goal)
  }

  if path.size > 0 {
    rest = path[..path.size - 1]
    last = edges[path[path.size - 1]]
    spare_time_adds_up(edges, rest, offsets, period, goal)

    // The offset of the node where the last edge joins is added once and subtracted once.
    prove path_spare_ticks(edges, path, offsets, period, goal)
      == path_spare_ticks(edges, rest, offsets, period, goal)
        + spare_ticks(last, offsets, period, goal)
  }
}

// Each call takes the path's last edge out of the total, by setting its duration to 0.
pub proof fn duration_is_within_total(edges: [Edge], path: [Int]) {
  require has_no_repeats(path), every index in path { 0 <= index < edges.size }
  claim -input.total_duration(edges) <= duration_of(edges, path) <= input.total_duration(edges)
  decreases path.size

  if path.size > 0 {
    rest = path[..path.size - 1]
    last = path[path.size - 1]
    others = edges.with_item_at(last, Edge { ..edges[last], duration: 0 })
    duration_is_within_total(others, rest)
  }
}

// Each call takes the last pick out of the total, by setting its amount to 0.
pub proof fn picks_are_within_total(amounts: [Int], picks: [Int]) {
  require has_no_repeats(picks), every index in picks { 0 <= index < amounts.size }
  require every amount in amounts { amount >= 0 }
  claim picks.sum(index => amounts.get(index) else 0) <= amounts.sum()
  decreases picks.size

  if picks.size > 0 {
    picks_are_within_total(amounts.with_item_at(picks[picks.size - 1], 0), picks[..picks.size - 1])
  }
}
