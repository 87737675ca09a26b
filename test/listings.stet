// Plain rings and lines of 200,000 nodes get the same answers, and get them quickly, for both goals
// and however their edges are listed.
import pace { Edge, Fraction, Goal }
import ../bench/listings { Listing, for_goal, sign_of }
import ./timing { holds_within }

const n = 200_000

// A search whose time grew with the square of the size would take minutes.
const time_limit = 20s

type Case = ring | ring_planned | ring_too_fast | gentle_ring | minute_line | rising_line

fn main() -> u8 {
  for case in Case.all {
    for listing in Listing.all {
      for goal in Goal.all {
        if not check(case, listing, goal) { return 1 }
      }
    }
  }

  0
}

fn check(case: Case, listing: Listing, goal: Goal) -> Bool {
  edges = for_goal(goal, listing.of(case.edges()))
  name = "{case.name}, {listing.name}, {goal.name}"
  holds_within(time_limit, name, () => case.holds(edges, goal))
}

fn Case.edges(self) -> List<Edge> {
  match self {
    :ring | :ring_planned | :ring_too_fast => ring(node => 100 + n - node)
    :gentle_ring => ring(node => 300 - 240 * node / n)
    :minute_line => minute_line()
    :rising_line => rising_line()
  }
}

fn Case.holds(self, edges: [Edge], goal: Goal) -> Bool {
  sign = sign_of(goal)
  match self {
    :ring => pace.solve(n, edges, goal) is :paced(found)
      and found.period == Fraction(sign * 200_201, 2)
      and found.cycle.size == n
      and found.cycle.all(index => edges[index].rounds == 1)
    :ring_planned => pace.plan(n, edges, Fraction(sign * 100_101), goal) is :planned(found)
      and found.critical_edges.is_empty()
      and found.offset(0).is_zero()
      and found.offset(1) == Fraction(99_999)
      and found.offset(100_000) == Fraction(4_999_950_000)
      and found.offset(n - 1).is_zero()
    :ring_too_fast => pace.plan(n, edges, Fraction(sign * 100_100), goal)
        is :period_not_met(needed, _)
      and needed == Fraction(sign * 200_201, 2)
    :gentle_ring =>
      pace.solve(n, edges, goal) is :paced(found) and found.period == Fraction(sign * 451_251, 2500)
    :minute_line => {
      :planned(found) = pace.plan(n, edges, Fraction(sign * 240), goal) else return false
      offsets = found.offsets_in_steps(60)
      edges.size == 399_978
        and offsets.sum() == 133_318_000_320
        and (offsets[9], offsets[199_998], offsets[n - 1]) == (60, 1_333_320, 0)
    }
    :rising_line => pace.solve(n, edges, goal) is :paced(found)
      and found.period == Fraction(sign * 200_132, 3)
      and found.cycle.map(index => edges[index].from).sorted() == [n - 2, n - 1]
  }
}

// Each station leads to the next, and to the one after.
fn ring(duration_at: fn(Int) -> Int) -> List<Edge> {
  var edges = List<Edge>()
  for skip in 1..=2 {
    for from in 0..n {
      edges.push(Edge { from, to: (from + skip) % n, duration: duration_at(from), rounds: skip })
    }
  }

  edges
}

// Its exact offsets are on half minutes, and rounding them up puts off one node after another.
fn minute_line() -> List<Edge> {
  var edges = List<Edge>()
  for (first, skip, duration, rounds) in [
    (0, -8, 90, 1),
    (0, 15, 30, 0),
    (0, 9, 30, 0),
    (2, 12, 210, 1),
    (2, 7, 30, 0),
    (0, -13, 90, 1),
  ] {
    for from in first..n by 3 {
      if 0 <= from + skip < n { edges.push(Edge { from, to: from + skip, duration, rounds }) }
    }
  }

  edges
}

// The way back gets slower along the line, and can skip stations.
fn rising_line() -> List<Edge> {
  var edges = List<Edge>()
  for from in 3..n {
    edges.push(Edge { from, to: from - 3, duration: 154 + from, rounds: 1 })
  }

  for from in 0..n - 1 {
    edges.push(Edge { from, to: from + 1, duration: 93, rounds: 2 })
  }

  for from in 1..n {
    edges.push(Edge { from, to: from - 1, duration: 40 + from, rounds: 1 })
  }

  edges
}
