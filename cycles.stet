// What a cycle is, and why offsets that satisfy every edge limit the ratio of every cycle. The
// package's claims are written in these terms.

part proofs/cycles

import ./fraction { Fraction }
import ./input { Edge, Goal }

// A path is a list of edge indexes, where each edge leads to the next.
pub spec fn is_path(edges: [Edge], path: [Int]) -> Bool {
  (every index in path { 0 <= index < edges.size })
    and every at in 1..path.size { edges[path[at - 1]].to == edges[path[at]].from }
}

pub spec fn is_cycle(edges: [Edge], path: [Int]) -> Bool {
  path.size > 0 and is_path(edges, path) and edges[path[path.size - 1]].to == edges[path[0]].from
}

pub spec fn has_no_repeats(path: [Int]) -> Bool {
  every at in 0..path.size {
    every before in 0..at { path[before] != path[at] }
  }
}

// A cycle that visits no node twice.
pub spec fn is_simple_cycle(edges: [Edge], path: [Int]) -> Bool {
  is_cycle(edges, path) and every at in 0..path.size {
    every before in 0..at { edges[path[before]].to != edges[path[at]].to }
  }
}

pub spec fn begins_at_lowest(cycle: [Int]) -> Bool {
  every index in cycle { cycle[0] <= index }
}

pub spec fn duration_of(edges: [Edge], path: [Int]) -> Int {
  path.sum(index => edges.get(index)?.duration else 0)
}

pub spec fn rounds_of(edges: [Edge], path: [Int]) -> Int {
  path.sum(index => edges.get(index)?.rounds else 0)
}

pub data Totals { duration: Int, rounds: Int }

pub spec fn has_small_totals(edges: [Edge], path: [Int]) -> Bool {
  (every index in path { 0 <= index < edges.size })
    and -(1 << 63) < duration_of(edges, path) < 1 << 63
    and 0 <= rounds_of(edges, path) < 1 << 63
}

pub fn totals_of(edges: [Edge], path: [Int]) -> Totals {
  proved require has_small_totals(edges, path)
  claim never panics
  claim result.duration == duration_of(edges, path) and result.rounds == rounds_of(edges, path)

  // Part of a path can't add up to more than an i128 holds, whatever its edges are.
  Totals {
    duration: Int(path.sum(index => i128(edges[index].duration))),
    rounds: Int(path.sum(index => i128(edges[index].rounds))),
  }
}

// Whether a is strictly further toward the goal than b.
pub spec fn is_beyond(a: Int, b: Int, goal: Goal) -> Bool {
  match goal {
    :highest => a > b
    :lowest => a < b
  }
}

// Whether a cycle's ratio is higher than the period, or for the lowest ratio, lower.
pub spec fn beats(edges: [Edge], cycle: [Int], period: Fraction, goal: Goal) -> Bool {
  is_beyond(
    duration_of(edges, cycle) * period.denominator,
    period.numerator * rounds_of(edges, cycle),
    goal,
  )
}

pub spec fn is_unbeaten(edges: [Edge], period: Fraction, goal: Goal) -> Bool {
  every cycle: [Int] {
    if is_simple_cycle(edges, cycle) { not beats(edges, cycle, period, goal) }
  }
}

pub spec fn is_deadlock(edges: [Edge], cycle: [Int], goal: Goal) -> Bool {
  is_cycle(edges, cycle)
    and rounds_of(edges, cycle) == 0
    and is_beyond(duration_of(edges, cycle), 0, goal)
}

// There's no deadlock, and no cycle has a ratio. Any cycle splits into ones that repeat no edge, so
// it's enough to speak of those.
pub spec fn is_unconstrained(edges: [Edge], goal: Goal) -> Bool {
  (every cycle: [Int] { not is_deadlock(edges, cycle, goal) }) and every cycle: [Int] {
    if is_cycle(edges, cycle) and has_no_repeats(cycle) { rounds_of(edges, cycle) <= 0 }
  }
}

// The time that an edge has to spare. It and the offsets are in ticks of 1 / period.denominator.
pub spec fn spare_ticks(edge: Edge, offsets: [i128], period: Fraction, goal: Goal) -> Int {
  ready = (offsets.get(edge.from) else 0) + edge.duration * period.denominator
  start = (offsets.get(edge.to) else 0) + edge.rounds * period.numerator
  match goal {
    :highest => start - ready
    :lowest => ready - start
  }
}

pub spec fn meets_every_edge(edges: [Edge], offsets: [i128], period: Fraction, goal: Goal) -> Bool {
  every edge in edges { spare_ticks(edge, offsets, period, goal) >= 0 }
}

// How far an edge puts its last node's offset after its first's.
pub spec fn ticks_needed(edge: Edge, period: Fraction) -> Int {
  edge.duration * period.denominator - edge.rounds * period.numerator
}

// The same, for a whole path.
pub spec fn ticks_along(edges: [Edge], path: [Int], period: Fraction) -> Int {
  duration_of(edges, path) * period.denominator - rounds_of(edges, path) * period.numerator
}

// Any offsets at all, as long as they're fractions. They're counted in parts of a tick.
pub spec data Candidate { offsets: List<Int>, parts_per_tick: Int }

pub spec fn Candidate.offset(self, node: Int) -> Int { @offsets.get(node) else 0 }

// Each offset is a whole multiple of this many ticks.
pub spec fn Candidate.is_on_step(self, step: Int) -> Bool {
  step >= 1 and @parts_per_tick == 1 and every offset in @offsets { offset % step == 0 }
}

// It starts nothing before 0, and satisfies every edge at this period.
pub spec fn Candidate.works(self, edges: [Edge], period: Fraction, goal: Goal) -> Bool {
  @parts_per_tick > 0 and (every offset in @offsets { offset >= 0 }) and every edge in edges {
    not is_beyond(
      @offset(edge.from) + ticks_needed(edge, period) * @parts_per_tick,
      @offset(edge.to),
      goal,
    )
  }
}

// No offset is negative, and no timetable that works could start any node sooner.
pub spec fn are_earliest(edges: [Edge], offsets: [i128], period: Fraction, goal: Goal) -> Bool {
  (every offset in offsets { offset >= 0 }) and every other: Candidate {
    if other.works(edges, period, goal) {
      every node, offset in offsets { offset * other.parts_per_tick <= other.offset(node) }
    }
  }
}

// If some offsets satisfy every edge, then no cycle beats their period, and none is a deadlock.
pub proof fn offsets_limit_every_cycle(
  edges: [Edge],
  offsets: [i128],
  period: Fraction,
  goal: Goal,
) {
  require meets_every_edge(edges, offsets, period, goal)
  claim every cycle: [Int] {
    if is_cycle(edges, cycle) { not beats(edges, cycle, period, goal) }
  }

  claim every cycle: [Int] { not is_deadlock(edges, cycle, goal) }

  prove every cycle: [Int] {
    if is_cycle(edges, cycle) { not beats(edges, cycle, period, goal) }
  } by {
    if is_cycle(edges, cycle) { spare_time_adds_up(edges, cycle, offsets, period, goal) }
  }
}

// If no edge of a cycle has time to spare, and one is short of time, the cycle beats the period.
pub proof fn cycle_short_of_time_beats(
  edges: [Edge],
  cycle: [Int],
  offsets: [i128],
  period: Fraction,
) {
  require is_cycle(edges, cycle)
  require every index in cycle { spare_ticks(edges[index], offsets, period, :highest) <= 0 }
  require any index in cycle { spare_ticks(edges[index], offsets, period, :highest) < 0 }
  claim beats(edges, cycle, period, :highest)

  spare_time_adds_up(edges, cycle, offsets, period, :lowest)
}

// A simple cycle repeats no edge, so its totals are within the graph's.
pub proof fn totals_fit(node_count: Int, edges: [Edge], cycle: [Int]) {
  require input.is_valid(node_count, edges), is_simple_cycle(edges, cycle)
  claim has_no_repeats(cycle)
  claim has_small_totals(edges, cycle)

  duration_is_within_total(edges, cycle)
  picks_are_within_total(edges.map(edge => edge.rounds), cycle)
}

// A cycle whose ratio is the period has no time to spare on any of its edges.
pub proof fn cycle_at_period_is_tight(
  edges: [Edge],
  cycle: [Int],
  offsets: [i128],
  period: Fraction,
  goal: Goal,
) {
  require meets_every_edge(edges, offsets, period, goal), is_cycle(edges, cycle)
  require period.is_ratio_of(duration_of(edges, cycle), rounds_of(edges, cycle))
  claim every index in cycle { spare_ticks(edges[index], offsets, period, goal) == 0 }

  spare_time_adds_up(edges, cycle, offsets, period, goal)
}

// The round cancels out of the gap between two starts, which leaves the edge's duration and slack.
pub proof fn starts_keep_edge(
  edge: Edge,
  offsets: [i128],
  period: Fraction,
  goal: Goal,
  round: Int,
  before: Fraction,
  after: Fraction,
) {
  spec before_ticks = (offsets.get(edge.from) else 0) + (round - edge.rounds) * period.numerator
  spec after_ticks = (offsets.get(edge.to) else 0) + round * period.numerator

  require spare_ticks(edge, offsets, period, goal) >= 0
  require before.is_ratio_of(before_ticks, period.denominator)
  require after.is_ratio_of(after_ticks, period.denominator)

  claim not is_beyond(
    edge.duration * before.denominator * after.denominator,
    after.numerator * before.denominator - before.numerator * after.denominator,
    goal,
  )
}

// Offsets that keep each edge of a path keep the whole of it.
pub proof fn candidate_keeps_path(
  other: Candidate,
  edges: [Edge],
  path: [Int],
  period: Fraction,
  goal: Goal,
) {
  require other.works(edges, period, goal), is_path(edges, path), path.size > 0
  claim not is_beyond(
    other.offset(edges[path[0]].from) + ticks_along(edges, path, period) * other.parts_per_tick,
    other.offset(edges[path[path.size - 1]].to),
    goal,
  )

  spec rest = path[..path.size - 1]
  prove ticks_along(edges, path, period)
    == ticks_along(edges, rest, period) + ticks_needed(edges[path[path.size - 1]], period)
  if path.size > 1 { candidate_keeps_path(other, edges, rest, period, goal) }
}

// No offsets work at a period that a cycle beats. A deadlock beats every period.
pub proof fn beaten_period_cannot_work(edges: [Edge], cycle: [Int], period: Fraction, goal: Goal) {
  require is_cycle(edges, cycle), beats(edges, cycle, period, goal)
  claim every other: Candidate { not other.works(edges, period, goal) } by {
    if other.works(edges, period, goal) { candidate_keeps_path(other, edges, cycle, period, goal) }
  }
}
