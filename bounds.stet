// Why the search's numbers fit an i128. Apart from `max_ticks`, this is all for proofs.
//
// Evaluating a policy adds each edge to an offset at most once, and so does improving it. So it's
// enough for the edges' rises to add up to less than half of the largest i128.

part proofs/bounds

import ./cycles { duration_of, has_no_repeats, rounds_of, ticks_needed }
import ./fraction { Fraction }
import ./input { Edge, is_valid, total_duration }

// Offsets stay below this. That's mostly proved, but `Policy.can_chase` and `earliest.reused` test
// against it as they run.
pub const max_ticks: i128 = 1 << 126

// The most that an edge can add to an offset.
pub spec fn most_rise(edge: Edge, period: Fraction) -> Int {
  claim result >= 0

  max(ticks_needed(edge, period), 0)
}

pub spec fn total_rise(edges: [Edge], period: Fraction) -> Int {
  claim result >= 0

  edges.sum(edge => most_rise(edge, period))
}

pub spec fn rise_along(edges: [Edge], path: [Int], period: Fraction) -> Int {
  claim result >= 0

  path.sum(index => if 0 <= index < edges.size { most_rise(edges[index], period) } else { 0 })
}

pub spec fn has_small_numerator(period: Fraction) -> Bool {
  -(1 << 63) <= period.numerator <= 1 << 63
}

// With small offsets, no edge's slack can overflow at this period.
pub spec fn has_small_ticks(edges: [Edge], period: Fraction) -> Bool {
  has_small_numerator(period)
    and every edge in edges { -max_ticks < ticks_needed(edge, period) < max_ticks }
}

// The search can't overflow at this period.
pub spec fn leaves_room(edges: [Edge], period: Fraction) -> Bool {
  has_small_ticks(edges, period) and total_rise(edges, period) < max_ticks
}

pub spec fn are_small(offsets: [i128]) -> Bool {
  every offset in offsets { 0 <= offset < max_ticks }
}

// The positive durations and the negative ones, in size. The period's numerator takes the place of
// those that have its sign, if it's larger.
pub spec fn spread(edges: [Edge], period: Fraction) -> Int {
  max(positive_total(edges), period.numerator) + max(negative_total(edges), -period.numerator)
}

pub proof fn rise_is_within_total(edges: [Edge], path: [Int], period: Fraction) {
  require has_no_repeats(path), every index in path { 0 <= index < edges.size }
  claim rise_along(edges, path, period) <= total_rise(edges, period)

  cycles.picks_are_within_total(edges.map(edge => most_rise(edge, period)), path)
}

// The two kinds of period that the search tries both leave room.

pub proof fn first_period_leaves_room(node_count: Int, edges: [Edge], period: Fraction) {
  require is_valid(node_count, edges)
  require period.numerator == -total_duration(edges) - 1, period.denominator == 1
  claim leaves_room(edges, period)

  signs_add_up(edges)
  totals_leave_room(edges, period)
}

// This is for a cycle's ratio, and for a guess. Either one's duration is within the graph's own, so
// no duration is counted twice here.
pub proof fn ratio_leaves_room(node_count: Int, edges: [Edge], period: Fraction) {
  require is_valid(node_count, edges)
  require -negative_total(edges) <= period.numerator <= positive_total(edges)
  claim leaves_room(edges, period)

  signs_add_up(edges)

  // A negative period adds to the rises, but by no more than the negative durations leave out.
  prove max(-period.numerator, 0) * total_rounds(edges) <= negative_total(edges) * (1 << 63)
  totals_leave_room(edges, period)
}

// So does a period that the caller chooses, even with a fixed start added to any chain of edges.

pub proof fn chosen_period_leaves_room(node_count: Int, edges: [Edge], period: Fraction) {
  require is_valid(node_count, edges), spread(edges, period) < 1 << 63
  claim leaves_room(edges, period)

  totals_leave_room(edges, period)
}

pub proof fn chain_fits(node_count: Int, edges: [Edge], period: Fraction, path: [Int], start: Int) {
  require is_valid(node_count, edges), start >= 0, spread(edges, period) + start < 1 << 63
  require has_no_repeats(path), every index in path { 0 <= index < edges.size }
  claim start * period.denominator + cycles.ticks_along(edges, path, period) < max_ticks
  claim start * period.denominator - cycles.ticks_along(edges, path, period) < max_ticks

  duration_is_within_signs(edges, path)
  cycles.picks_are_within_total(edges.map(edge => edge.rounds), path)
  spec duration = duration_of(edges, path)
  spec rounds = rounds_of(edges, path)
  products_fit(max(start + duration, 0), period.denominator, max(-period.numerator, 0), rounds)
  products_fit(max(start - duration, 0), period.denominator, max(period.numerator, 0), rounds)
}
