part of mirror

pub proof fn keeps_answer(
  node_count: Int,
  deadlines: [Edge],
  waits: [Edge],
  found: Finding,
  translated: Finding,
) {
  require are_mirrored(deadlines, waits), is_translation(found, translated)
  require found.is_right(node_count, waits, :highest)
  claim translated.is_right(node_count, deadlines, :lowest)

  if found is :paced(cycle, _) | :deadlock(cycle) { keeps_cycle(deadlines, waits, cycle) }
  if found is :paced(_, offsets) | :unconstrained(offsets)
      and translated is :paced(_, mirrored) | :unconstrained(mirrored) {
    keeps_offsets(node_count, deadlines, waits, offsets, mirrored)
  }
}

pub spec fn is_translation(found: Finding, translated: Finding) -> Bool {
  match found {
    :paced(cycle, offsets) => translated is :paced(back, mirrored)
      and back == cycle.reversed()
      and is_negated(offsets, mirrored)
    :deadlock(cycle) => translated is :deadlock(back) and back == cycle.reversed()
    :unconstrained(offsets) =>
      translated is :unconstrained(mirrored) and is_negated(offsets, mirrored)
  }
}

spec fn is_negated(offsets: Offsets, mirrored: Offsets) -> Bool {
  mirrored.ticks == offsets.ticks
    and mirrored.period.numerator == -offsets.period.numerator
    and mirrored.period.denominator == offsets.period.denominator
}

proof fn keeps_cycle(deadlines: [Edge], waits: [Edge], cycle: [Int]) {
  require are_mirrored(deadlines, waits), is_simple_cycle(waits, cycle)

  spec back = cycle.reversed()

  claim is_simple_cycle(deadlines, back)
  claim duration_of(deadlines, back) == -duration_of(waits, cycle)
  claim rounds_of(deadlines, back) == rounds_of(waits, cycle)
}

proof fn keeps_offsets(
  node_count: Int,
  deadlines: [Edge],
  waits: [Edge],
  offsets: Offsets,
  mirrored: Offsets,
) {
  require are_mirrored(deadlines, waits), is_negated(offsets, mirrored)
  require offsets.are_right(node_count, waits, :highest)
  claim mirrored.are_right(node_count, deadlines, :lowest)
}

pub proof fn keeps_period(deadlines: [Edge], waits: [Edge], period: Fraction, opposite: Fraction) {
  require are_mirrored(deadlines, waits), cycles.is_unbeaten(deadlines, period, :lowest)
  require opposite.numerator == -period.numerator, opposite.denominator == period.denominator
  claim bounds.spread(waits, opposite) == bounds.spread(deadlines, period)
  claim cycles.is_unbeaten(waits, opposite, :highest)

  prove bounds.positive_total(waits) == bounds.negative_total(deadlines)
  prove bounds.negative_total(waits) == bounds.positive_total(deadlines)
  prove every cycle: [Int] {
    if is_simple_cycle(waits, cycle) { not cycles.beats(waits, cycle, opposite, :highest) }
  } by {
    keeps_cycle(deadlines, waits, cycle)
  }
}
