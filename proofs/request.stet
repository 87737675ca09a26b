part of request

pub proof fn floors_are_bounded(
  node_count: Int,
  edges: [Edge],
  period: Fraction,
  fixed: [FixedStart],
) {
  require is_valid(node_count, edges, period, fixed)
  claim 0 <= latest_of(fixed) * period.denominator < bounds.max_ticks
  claim every node in 0..node_count { 0 <= floor_of(fixed, node) <= latest_of(fixed) }
  claim every node in 0..node_count {
    0 <= floor_of(fixed, node) * period.denominator <= latest_of(fixed) * period.denominator
  }

  claim every start in fixed { floor_of(fixed, start.node) == start.offset }
}

pub proof fn keeps_floor(asked: Request, other: Candidate, node: Int) {
  require asked.allows(other)

  spec floor = floor_of(asked.fixed, node) * asked.period.denominator * other.parts_per_tick

  claim other.offset(node) >= floor
  claim if any start in asked.fixed { start.node == node } { other.offset(node) == floor }
}

pub proof fn earliest_work(asked: Request, offsets: [i128]) {
  require asked.has_earliest(offsets)
  claim any other: Candidate { asked.allows(other) }

  spec own = Candidate { offsets: offsets.map(offset => offset + 0), parts_per_tick: 1 }
  prove asked.allows(own)
}

pub proof fn own_period_is_valid(node_count: Int, edges: [Edge], cycle: [Int], period: Fraction) {
  require input.is_valid(node_count, edges), cycles.is_simple_cycle(edges, cycle)
  require finding.is_period_of(period, edges, cycle)
  claim is_valid(node_count, edges, period, [])

  spec duration = cycles.duration_of(edges, cycle)
  bounds.duration_is_within_signs(edges, cycle)
  bounds.signs_add_up(edges)
  fraction.lowest_terms_are_smallest(period, duration, cycles.rounds_of(edges, cycle))
}
