// Solves a large graph of each shape, and checks the answer against the edges. A search that took
// a step for each node of a chain would run out of time here.
import pace { Edge, Fraction, Goal, Schedule }
import ../bench/shapes { Shape }

const node_count = 100_000

fn main() -> u8 {
  for shape in Shape.all {
    edges = shape.edges(node_count)
    for goal in Goal.all {
      is_right = match pace.solve(node_count, edges, goal) {
        :paced(found) => shape != :acyclic and is_best_schedule(edges, goal, found)
        :deadlock(_) => false
        :unconstrained => shape == :acyclic
      }

      if not is_right {
        Log.line("wrong {goal.name} ratio for the shape {shape.name}")
        return 1
      }
    }
  }

  0
}

// If every edge is met and the period is a cycle's ratio, then no other cycle can beat it.
fn is_best_schedule(edges: [Edge], goal: Goal, found: Schedule) -> Bool {
  steps = found.cycle.map(index => edges[index])
  for at, step in steps {
    if step.to != steps[(at + 1) % steps.size].from { return false }
  }

  found.period == Fraction(steps.sum(step => step.duration), steps.sum(step => step.rounds))
    and edges.all(edge => is_met(edge, goal, found))
}

fn is_met(edge: Edge, goal: Goal, found: Schedule) -> Bool {
  from = found.offset(edge.from)
  ready = Fraction(from.numerator + edge.duration * from.denominator, from.denominator)
  start = found.start(edge.to, edge.rounds)
  match goal {
    :highest => not start.is_less_than(ready)
    :lowest => not ready.is_less_than(start)
  }
}
