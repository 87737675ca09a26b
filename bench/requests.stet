// Short ways to write a request and plan it, for the tests and the benchmark.
import pace { Edge, FixedStart, Fraction, Goal, Timetable }

// Each item is (from, to, duration, rounds).
pub fn edges_of(items: [(Int, Int, Int, Int)]) -> List<Edge> {
  items.map(((from, to, duration, rounds)) => Edge { from, to, duration, rounds })
}

pub fn fixed_at(node: Int, offset: Int) -> FixedStart { FixedStart { node, offset } }

// Plans a request that's expected to have a timetable, and panics if it doesn't.
pub fn planned(
  node_count: Size,
  edges: [Edge],
  period: Fraction,
  goal: Goal = :highest,
  fixed: [FixedStart] = [],
) -> Timetable {
  outcome = pace.plan(node_count, edges, period, goal, fixed) catch problem { panic("{problem}") }
  :planned(found) = outcome else panic("expected a timetable")
  found
}
