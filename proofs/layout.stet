part of layout

spec fn has_every_node(order: [Int], node_count: Int) -> Bool {
  order.size == node_count
    and (every node in order { 0 <= node < node_count })
    and every node in 0..node_count { order.has(node) }
}

spec fn are_positions(positions: [u32], node_count: Int) -> Bool {
  is_reordering(positions, node_count)
}

// It has as many numbers as `count`, all different and all below it.
spec fn is_reordering(numbers: [u32], count: Int) -> Bool {
  numbers.size == count
    and (every number in numbers { number < count })
    and numbers.all_distinct(number => number)
}

spec fn is_renumbered(edge: Edge, original: Edge, positions: [u32]) -> Bool {
  edge.duration == original.duration
    and edge.rounds == original.rounds
    and edge.from == positions[original.from]
    and edge.to == positions[original.to]
}

proof fn misses_none(numbers: [u32], count: Int) {
  require is_reordering(numbers, count)
  claim every wanted in 0..count {
    any number in numbers { number == wanted }
  }

  pigeonhole_in_range(numbers, number => Int(number), 0, count)
}

proof fn appears_once(numbers: [Int], wanted: Int) {
  require cycles.has_no_repeats(numbers)
  claim numbers.count_of(wanted) == if numbers.has(wanted) { 1 } else { 0 }

  if numbers.size > 0 { appears_once(numbers[..numbers.size - 1], wanted) }
}

proof fn reordering_keeps_sum(amounts: [Int], numbers: [u32]) {
  require is_reordering(numbers, amounts.size)
  claim numbers.sum(number => amounts.get(number) else 0) == amounts.sum()

  misses_none(numbers, amounts.size)
  spec picks = numbers.map(number => Int(number))
  spec all = range_list(0, amounts.size)
  prove every number in picks + all { picks.count_of(number) == all.count_of(number) } by {
    prove all[number] == number
    appears_once(picks, number)
  }

  permutation_sum(picks, all, number => amounts.get(number) else 0)
}

proof fn keeps_totals(laid_out: Layout, node_count: Int, original: [Edge]) {
  require is_valid(node_count, original), are_positions(laid_out.positions, node_count)
  require is_reordering(laid_out.indexes, original.size), laid_out.edges.size == original.size
  require every at, edge in laid_out.edges {
    is_renumbered(edge, original[laid_out.indexes[at]], laid_out.positions)
  }

  claim input.total_duration(laid_out.edges) == input.total_duration(original)
  claim is_valid(node_count, laid_out.edges)

  spec durations = original.map(edge => max(edge.duration, -edge.duration))
  reordering_keeps_sum(durations, laid_out.indexes)
  prove laid_out.edges.map(edge => max(edge.duration, -edge.duration))
    == laid_out.indexes.map(index => durations.get(index) else 0)
  spec rounds = original.map(edge => edge.rounds)
  reordering_keeps_sum(rounds, laid_out.indexes)
  prove laid_out.edges.map(edge => edge.rounds)
    == laid_out.indexes.map(index => rounds.get(index) else 0)
}

spec fn Layout.has_translated(self, offsets: Offsets, ticks: [i128]) -> Bool {
  ticks.size == @positions.size
    and every node, position in @positions { ticks[node] == offsets.ticks[position] }
}

proof fn keeps_edges_met(laid_out: Layout, original: [Edge], offsets: Offsets, ticks: [i128]) {
  require laid_out.is_copy_of(ticks.size, original),
    offsets.are_right(ticks.size, laid_out.edges, :highest)
  require laid_out.has_translated(offsets, ticks)
  claim cycles.meets_every_edge(original, ticks, offsets.period, :highest)
  claim bounds.has_small_ticks(original, offsets.period)

  misses_none(laid_out.indexes, original.size)
}

// A timetable for the original graph is one for the layout too, once its nodes are renumbered.
proof fn keeps_earliest(laid_out: Layout, original: [Edge], offsets: Offsets, ticks: [i128]) {
  require laid_out.is_copy_of(ticks.size, original),
    offsets.are_right(ticks.size, laid_out.edges, :highest)
  require laid_out.has_translated(offsets, ticks)
  claim cycles.are_earliest(original, ticks, offsets.period, :highest)

  prove every other: cycles.Candidate {
    if other.works(original, offsets.period, :highest) {
      every node, offset in ticks { offset * other.parts_per_tick <= other.offset(node) }
    }
  } by {
    spec moved = cycles.Candidate {
      offsets: range_list(0, ticks.size).map(
        wanted => other.offset(laid_out.positions.find_where(position => position == wanted) else 0)
      ),
      parts_per_tick: other.parts_per_tick,
    }

    prove every node, position in laid_out.positions {
      moved.offset(position) == other.offset(node)
    }

    prove moved.works(laid_out.edges, offsets.period, :highest)
  }
}

pub proof fn keeps_room(laid_out: Layout, node_count: Int, original: [Edge], period: Fraction) {
  require laid_out.is_copy_of(node_count, original), bounds.leaves_room(original, period)
  claim bounds.leaves_room(laid_out.edges, period)

  spec rises = original.map(edge => bounds.most_rise(edge, period))
  reordering_keeps_sum(rises, laid_out.indexes)
  prove laid_out.edges.map(edge => bounds.most_rise(edge, period))
    == laid_out.indexes.map(index => rises.get(index) else 0)
}
