// Howard's policy iteration, which finds the cycle with the highest ratio of duration to rounds.
//
// It raises the period to the ratio of a slower cycle, until there is none.

part proofs/howard

import ./bounds { leaves_room }
import ./cycles { Totals, begins_at_lowest, duration_of, is_simple_cycle, rounds_of, totals_of }
import ./finding { Finding, Offsets }
import ./fraction { Fraction }
import ./guesses { Guesser }
import ./input { Edge, Goal, is_valid }
import ./layout { Layout }
import ./mirror
import ./policy { Policy }
import ./ratios { Ratios }

pub fn search(node_count: Size, edges: [Edge], goal: Goal) -> Finding {
  proved require is_valid(node_count, edges)
  claim never panics
  claim terminates
  claim result.is_right(node_count, edges, goal)
  claim if result is :paced(cycle, _) | :deadlock(cycle) { begins_at_lowest(cycle) }

  found = match goal {
    :highest => find_highest(node_count, edges)
    :lowest => find_lowest(node_count, edges)
  }

  match take found {
    :paced(cycle, offsets) => :paced(lowest_first(cycle, proof_only(edges)), offsets)
    :deadlock(cycle) => :deadlock(lowest_first(cycle, proof_only(edges)))
    :unconstrained(offsets) => :unconstrained(offsets)
  }
}

// Returns the earliest offsets at a period that no cycle beats.
pub fn offsets_at(node_count: Size, edges: [Edge], period: Fraction, goal: Goal) -> List<i128> {
  proved require is_valid(node_count, edges) and bounds.spread(edges, period) < 1 << 63
  proved require cycles.is_unbeaten(edges, period, goal)
  claim never panics
  claim terminates
  claim result.size == node_count and bounds.are_small(result)
  claim cycles.meets_every_edge(edges, result, period, goal)

  match goal {
    :highest => offsets_of_waits(node_count, edges, period)
    :lowest => {
      (waits, opposite) = (mirror.as_waits(node_count, edges), mirror.negated(period))
      proof mirror.keeps_period(edges, waits, period, opposite)
      offsets_of_waits(node_count, waits, opposite)
    }
  }
}

fn offsets_of_waits(node_count: Size, edges: [Edge], period: Fraction) -> List<i128> {
  proved require is_valid(node_count, edges) and bounds.spread(edges, period) < 1 << 63
  proved require cycles.is_unbeaten(edges, period, :highest)
  claim never panics
  claim terminates
  claim result.size == node_count and bounds.are_small(result)
  claim cycles.meets_every_edge(edges, result, period, :highest)

  laid_out = Layout(node_count, edges)
  proof bounds.chosen_period_leaves_room(node_count, edges, period)
  proof layout.keeps_room(laid_out, node_count, edges, period)
  var waits = Policy.new(node_count)
  if waits.find_slower_cycles(laid_out.edges, period).first() is some(cycle) {
    slower = laid_out.callers_cycle(cycle, proof_only(edges))
    panic("edges {slower} beat the period")
  }

  laid_out.callers_offsets(Offsets { period, ticks: waits.offsets }, proof_only(edges)).ticks
}

fn lowest_first(cycle: [Int], edges: ProofOnly<[Edge]>) -> List<Int> {
  proved require is_simple_cycle(edges, cycle)
  claim never panics
  claim is_simple_cycle(edges, result) and begins_at_lowest(result)
  claim duration_of(edges, result) == duration_of(edges, cycle)
  claim rounds_of(edges, result) == rounds_of(edges, cycle)

  at = cycle.find_min_by(index => index) else panic("a cycle has an edge")
  proof can_begin_anywhere(edges, cycle, at)
  cycle[at..] + cycle[..at]
}

fn find_lowest(node_count: Size, edges: [Edge]) -> Finding {
  proved require is_valid(node_count, edges)
  claim never panics
  claim terminates
  claim result.is_right(node_count, edges, :lowest)

  waits = mirror.as_waits(node_count, edges)
  found = find_highest(node_count, waits)
  spec untranslated = found
  translated = mirror.translate(found)
  proof mirror.keeps_answer(node_count, edges, waits, untranslated, translated)
  translated
}

fn find_highest(node_count: Size, edges: [Edge]) -> Finding {
  proved require is_valid(node_count, edges)
  claim never panics
  claim terminates
  claim result.is_right(node_count, edges, :highest)

  laid_out = Layout(node_count, edges)
  laid_out.translate(raise_period(node_count, laid_out.edges), proof_only(edges))
}

fn raise_period(node_count: Size, edges: [Edge]) -> Finding {
  proved require is_valid(node_count, edges)
  claim never panics
  claim terminates
  claim result.is_right(node_count, edges, :highest)

  var waits = Policy.new(node_count), slowest: List<Int>? = none
  var period = input.unreachable_period(edges, :highest)
  var guesser = Guesser.new(Ratios.of(edges)), guess: Fraction? = none
  proof bounds.first_period_leaves_room(node_count, edges, period)
  loop {
    invariant leaves_room(edges, period) and is_set_by(period, slowest, edges)

    // A guess is above the period, so a cycle that beats either one raises the period.
    invariant if guess is some(higher) {
      guesser.possible.has(higher) and leaves_room(edges, higher) and period.is_below(higher)
    }

    decreases (most_raises_left(period), Int(guess is not none))

    found = waits.find_slower_cycles(edges, guess else period)
    if found.is_empty() {
      // Only the period itself can end the search. After a guess that's too high, it's tried next.
      guesser.rule_out_above(guess.take() else break)
      continue
    }

    cycle = found[find_slowest(node_count, edges, found)]
    proof cycles.totals_fit(node_count, edges, cycle)
    Totals { duration, rounds } = totals_of(edges, cycle)
    if rounds == 0 { return :deadlock(cycle) }

    ratio = Fraction(duration, rounds)

    proof bounds.duration_is_within_signs(edges, cycle)

    // The ratio is made of the graph's own durations, so the next search can't overflow.
    proof bounds.ratio_leaves_room(node_count, edges, ratio)
    proof raise_is_progress(period, guess else period, ratio, duration, rounds)
    period = ratio
    waits.lead_with(cycle, edges, period)
    slowest = cycle

    // A chase is costly, and the cycle that it finds is often barely slower than the period.
    if waits.is_chasing { guesser.hurry() }
    guess = guesser.next(period)
    proof if guess is some(higher) { bounds.ratio_leaves_room(node_count, edges, higher) }
  }

  offsets = Offsets { period, ticks: waits.offsets }
  if take slowest is some(cycle) { :paced(cycle, offsets) } else { :unconstrained(offsets) }
}

// Returns the position of the cycle with the highest ratio, or of a deadlock.
fn find_slowest(node_count: Size, edges: [Edge], found: [List<Int>]) -> Int {
  proved require is_valid(node_count, edges) and found.size > 0
  proved require every cycle in found { is_simple_cycle(edges, cycle) }
  claim never panics
  claim terminates
  claim 0 <= result < found.size

  var slowest = 0, most = Totals { duration: 0, rounds: 0 }
  for at, cycle in found {
    proof cycles.totals_fit(node_count, edges, cycle)
    totals = totals_of(edges, cycle)
    if at == 0 or i128(totals.duration) * most.rounds > i128(most.duration) * totals.rounds {
      (slowest, most) = (at, totals)
    }
  }

  slowest
}
