// Howard's policy iteration, which finds the cycle with the highest ratio of duration to rounds.
//
// It raises the period to the ratio of a slower cycle, until there is none.

import ./cycles { Totals, totals_of }
import ./fraction { Fraction }
import ./guesses { Guesser }
import ./input { Edge, Goal }
import ./layout { Layout }
import ./policy { Policy }

// A cycle is a list of edge indexes. Each edge leads to the next.
pub type Finding =
  | paced(List<Int>, List<i128>)  // The best cycle, and each node's offset at its ratio.
  | deadlock(List<Int>)
  | unconstrained(List<i128>)  // Offsets that work even at `input.unreachable_period`.

// The graph has to have passed `input.validate`. The cycle begins with its lowest edge.
pub fn search(node_count: Size, edges: [Edge], goal: Goal) -> Finding {
  finding = match goal {
    :highest => find_highest(node_count, edges)
    :lowest => find_lowest(node_count, edges)
  }

  match take finding {
    :paced(cycle, offsets) => :paced(lowest_first(cycle), offsets)
    :deadlock(cycle) => :deadlock(lowest_first(cycle))
    :unconstrained(offsets) => :unconstrained(offsets)
  }
}

fn lowest_first(cycle: [Int]) -> List<Int> {
  at = cycle.find_min_by(index => index) else panic("a cycle has an edge")
  cycle[at..] + cycle[..at]
}

// "B starts at most 5 after A" says that A starts at least -5 after B. Those waits have the same
// offsets as the deadlines, and the same cycles, but backward and with their ratios negated.
fn find_lowest(node_count: Size, edges: [Edge]) -> Finding {
  waits = edges.map(edge => Edge { ..edge, from: edge.to, to: edge.from, duration: -edge.duration })
  match take find_highest(node_count, waits) {
    :paced(cycle, offsets) => :paced(cycle.reversed(), offsets)
    :deadlock(cycle) => :deadlock(cycle.reversed())
    :unconstrained(offsets) => :unconstrained(offsets)
  }
}

fn find_highest(node_count: Size, edges: [Edge]) -> Finding {
  laid_out = Layout(node_count, edges)
  match raise_period(node_count, laid_out.edges) {
    :paced(cycle, offsets) =>
      :paced(laid_out.callers_cycle(cycle), laid_out.callers_offsets(offsets))
    :deadlock(cycle) => :deadlock(laid_out.callers_cycle(cycle))
    :unconstrained(offsets) => :unconstrained(laid_out.callers_offsets(offsets))
  }
}

fn raise_period(node_count: Size, edges: [Edge]) -> Finding {
  var waits = Policy.new(node_count), slowest: List<Int>? = none
  var period = input.unreachable_period(edges, :highest)
  var guesser = Guesser.new(input.unreachable_period(edges, :lowest)), guess: Fraction? = none
  loop {
    cycle = slowest_of(waits.find_slower_cycles(edges, guess else period), edges) else {
      // Only the period itself can end the search. After a guess that was too high, it's tried
      // next.
      guesser.rule_out_above(guess.take() else break)
      continue
    }

    Totals { duration, rounds } = totals_of(edges, cycle)
    if rounds == 0 { return :deadlock(cycle) }
    period = Fraction(duration, rounds)
    slowest = cycle
    guess = guesser.next(period)
  }

  if take slowest is some(cycle) {
    :paced(cycle, waits.offsets)
  } else {
    :unconstrained(waits.offsets)
  }
}

// A deadlock counts as slower than any cycle that has a ratio.
fn slowest_of(found: [List<Int>], edges: [Edge]) -> List<Int>? {
  var slowest = 0, most = totals_of(edges, try found.first())
  for at in 1..found.size {
    totals = totals_of(edges, found[at])
    if i128(totals.duration) * most.rounds > i128(most.duration) * totals.rounds {
      (slowest, most) = (at, totals)
    }
  }

  found[slowest]
}
