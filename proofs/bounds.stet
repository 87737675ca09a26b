part of bounds

pub spec fn positive_total(edges: [Edge]) -> Int {
  claim result >= 0

  edges.sum(edge => max(edge.duration, 0))
}

pub spec fn negative_total(edges: [Edge]) -> Int {
  claim result >= 0

  edges.sum(edge => max(-edge.duration, 0))
}

spec fn total_rounds(edges: [Edge]) -> Int { edges.sum(edge => edge.rounds) }

pub proof fn signs_add_up(edges: [Edge]) {
  claim positive_total(edges) + negative_total(edges) == total_duration(edges)
}

pub proof fn duration_is_within_signs(edges: [Edge], path: [Int]) {
  require has_no_repeats(path), every index in path { 0 <= index < edges.size }
  claim -negative_total(edges) <= duration_of(edges, path) <= positive_total(edges)
  decreases path.size

  if path.size > 0 {
    last = path[path.size - 1]
    others = edges.with_item_at(last, Edge { ..edges[last], duration: 0 })
    duration_is_within_signs(others, path[..path.size - 1])
  }
}

spec fn most_forward(edges: [Edge], period: Fraction) -> Int {
  positive_total(edges) * period.denominator + max(-period.numerator, 0) * total_rounds(edges)
}

spec fn most_back(edges: [Edge], period: Fraction) -> Int {
  negative_total(edges) * period.denominator + max(period.numerator, 0) * total_rounds(edges)
}

proof fn totals_leave_room(edges: [Edge], period: Fraction) {
  require every edge in edges { edge.rounds >= 0 }
  require has_small_numerator(period)
  require most_forward(edges, period) < max_ticks, most_back(edges, period) < max_ticks
  claim leaves_room(edges, period)

  totals_bound_ticks(edges, period)
}

proof fn totals_bound_ticks(edges: [Edge], period: Fraction) {
  require every edge in edges { edge.rounds >= 0 }
  claim total_rise(edges, period) <= most_forward(edges, period) and most_back(edges, period) >= 0
  claim every edge in edges {
    -most_back(edges, period) <= ticks_needed(edge, period) <= total_rise(edges, period)
  }

  if edges.size > 0 {
    rest = edges[..edges.size - 1]
    totals_bound_ticks(rest, period)
  }
}

proof fn products_fit(duration: Int, denominator: Int, numerator: Int, rounds: Int) {
  require duration >= 0, numerator >= 0, duration + numerator < 1 << 63
  require 0 <= denominator < 1 << 63, 0 <= rounds < 1 << 63
  claim duration * denominator + numerator * rounds < max_ticks
}
