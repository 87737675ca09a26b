// Why the search's numbers fit an i128. Only proofs use this module.
//
// Evaluating a policy adds each edge to an offset at most once, and so does improving it. So it's
// enough for the edges' delays to add up to less than half of the largest i128.

import ./cycles { has_no_repeats, ticks_needed }
import ./fraction { Fraction }
import ./input { Edge }

pub const max_ticks: i128 = 1 << 126

// The most that an edge can add to an offset.
pub spec fn delay(edge: Edge, period: Fraction) -> Int {
  claim result >= 0

  max(ticks_needed(edge, period), 0)
}

pub spec fn total_delay(edges: [Edge], period: Fraction) -> Int {
  claim result >= 0

  edges.sum(edge => delay(edge, period))
}

pub spec fn delay_of(edges: [Edge], path: [Int], period: Fraction) -> Int {
  claim result >= 0

  path.sum(index => if 0 <= index < edges.size { delay(edges[index], period) } else { 0 })
}

// The search can't overflow at this period.
pub spec fn leaves_room(edges: [Edge], period: Fraction) -> Bool {
  -(1 << 63) <= period.numerator <= 1 << 63 and total_delay(edges, period) < max_ticks
}

pub spec fn are_small(offsets: [i128]) -> Bool {
  every offset in offsets { 0 <= offset < max_ticks }
}

pub proof fn delay_is_within_total(edges: [Edge], path: [Int], period: Fraction) {
  require has_no_repeats(path), every index in path { 0 <= index < edges.size }
  claim delay_of(edges, path, period) <= total_delay(edges, period)

  cycles.picks_are_within_total(edges.map(edge => delay(edge, period)), path)
}
