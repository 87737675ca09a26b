// Solves a large graph of each shape, and checks the answer against the edges, and the time taken.
import pace { Edge, Fraction, Goal, Schedule }
import ../bench/shapes { Shape }

const node_count = 100_000

fn main() -> u8 {
  var is_right = check("the ramp in its own order", :ramp, shapes.ramp(node_count))
  for shape in Shape.all {
    if not check(shape.name, shape, shape.edges(node_count)) { is_right = false }
  }

  if is_right { 0 } else { 1 }
}

// Most shapes take about a second at most. A search that took a sweep for each node of a chain
// would take minutes.
fn time_limit(shape: Shape) -> Duration {
  if shape == :hidden { 2m } else { 30s }
}

fn check(name: Str, shape: Shape, edges: [Edge]) -> Bool {
  for goal in Goal.all {
    start = Clock.monotonic()
    outcome = pace.solve(node_count, edges, goal)
    taken = Clock.monotonic() - start
    is_right = match outcome {
      :paced(found) => shape != :acyclic and is_best_schedule(edges, goal, found)
      :deadlock(_) => false
      :unconstrained => shape == :acyclic
    }

    if not is_right or taken > time_limit(shape) {
      Log.line("{name}: {if is_right { "right" } else { "wrong" }} {goal.name} ratio in {taken}")
      return false
    }
  }

  true
}

// If every edge is met and the period is a cycle's ratio, then no other cycle can beat it.
fn is_best_schedule(edges: [Edge], goal: Goal, found: Schedule) -> Bool {
  along = found.cycle.map(index => edges[index])
  for at, edge in along {
    if edge.to != along[(at + 1) % along.size].from { return false }
  }

  found.period == Fraction(along.sum(edge => edge.duration), along.sum(edge => edge.rounds))
    and edges.all(edge => is_met(edge, goal, found))
}

fn is_met(edge: Edge, goal: Goal, found: Schedule) -> Bool {
  from = found.offset(edge.from)
  ready = Fraction(from.numerator + edge.duration * from.denominator, from.denominator)
  start = found.start(edge.to, edge.rounds)
  match goal {
    :highest => not start.is_less_than(ready)
    :lowest => not ready.is_less_than(start)
  }
}
