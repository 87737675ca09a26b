// Short ways to write a request and plan it, for the tests and the benchmark.
import pace { Edge, FixedStart, Fraction, Goal, Timetable }
import ./listings { sign_of }

// Each item is (from, to, duration, rounds).
pub fn edges_of(items: [(Int, Int, Int, Int)]) -> List<Edge> {
  items.map(((from, to, duration, rounds)) => Edge { from, to, duration, rounds })
}

pub fn fixed_at(node: Int, offset: Int) -> FixedStart { FixedStart { node, offset } }

// Plans a request that's expected to have a timetable, and panics if it doesn't.
pub fn planned(
  node_count: Size,
  edges: [Edge],
  period: Fraction,
  goal: Goal = :highest,
  fixed: [FixedStart] = [],
) -> Timetable {
  outcome = pace.plan(node_count, edges, period, goal, fixed) catch problem { panic("{problem}") }
  :planned(found) = outcome else panic("expected a timetable")
  found
}

// The period that `solve` gives, or 0 if it gives none.
pub fn own_period(node_count: Size, edges: [Edge], goal: Goal) -> Fraction {
  outcome = pace.solve(node_count, edges, goal) catch problem { panic("{problem}") }
  if outcome is :paced(best) { best.period } else { Fraction(0) }
}

// An easier period is a longer one, or for the lowest ratio, a shorter one. This is a third past a
// whole number, so every time at that period is in thirds.
pub fn easier_in_thirds(period: Fraction, goal: Goal) -> Fraction {
  whole = if goal == :highest { period.ceil() } else { period.floor() }
  Fraction(3 * whole + sign_of(goal), 3)
}

// A multiple of the step that's about `count` steps easier than this period.
pub fn easier_in_steps(period: Fraction, goal: Goal, step: Int, count: Int) -> Fraction {
  Fraction((period.floor() / step + sign_of(goal) * count) * step)
}
