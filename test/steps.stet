// Asks timetables of 200,000 nodes for their offsets in steps, and checks them and the time taken.
import pace { Edge, Fraction, Goal }
import ../bench/requests { easier_in_steps, own_period, planned }
import ../bench/shapes { Shape }

const node_count = 200_000
const step = 60

fn main() -> u8 {
  var is_right = check_ring()
  for shape in [Shape.line, Shape.backlog, Shape.kanban, Shape.stages, Shape.acyclic] {
    edges = shape.edges(node_count)
    for goal in Goal.all {
      if not check(shape.name, edges, goal) { is_right = false }
    }
  }

  // This guards the cost of the second search, on a line where it has to move nearly every node.
  if not check("zigzag", shapes.zigzag(node_count), :highest) { is_right = false }
  if is_right { 0 } else { 1 }
}

fn check_ring() -> Bool {
  var edges = List.filled_by(node_count, node => Edge {
    from: node,
    to: (node + 1) % node_count,
    duration: if node == 0 { 45 } else { 60 },
    rounds: Int(node == node_count - 1),
  })

  period = Fraction(12_000_000)
  minutes = List.filled_by(node_count, node => i128(node) * 60)
  is_on_minutes = planned(node_count, edges, period).offsets_in_steps(step) == minutes

  // With every trip that short, each node has to put off all those after it.
  for edit edge in edges { edge.duration = 45 }
  is_put_off = planned(node_count, edges, period).offsets_in_steps(step) == minutes

  // A minute less is plenty for the exact offsets, but not for these.
  _ = planned(node_count, edges, Fraction(11_999_940)).offsets_in_steps(step) catch problem {
    is_whole_ring = problem is :cycle_not_met(cycle) and cycle.size == node_count
    if is_on_minutes and is_put_off and is_whole_ring { return true }
  }

  Log.line("the ring's offsets are wrong")
  false
}

// Plans at a period that's a few steps easier than the graph's own, which leaves room to round.
fn check(name: Str, edges: [Edge], goal: Goal) -> Bool {
  period = easier_in_steps(own_period(node_count, edges, goal), goal, step, count: 4)
  start = Clock.monotonic()
  found = planned(node_count, edges, period, goal)
  ready = Clock.monotonic()
  offsets = found.offsets_in_steps(step) catch problem { panic("{name}: {problem}") }
  taken = Clock.monotonic() - ready

  is_right = offsets.size == node_count
    and offsets.all(offset => offset >= 0 and offset % step == 0)
    and edges.all(edge => {
      gap = offsets[edge.to] + period.numerator * edge.rounds - offsets[edge.from]
      if goal == :highest { gap >= edge.duration } else { gap <= edge.duration }
    })

  // It takes up to four times as long as planning. The rest allows for a busy machine.
  is_fast = taken < (ready - start) * 6 + 2s
  if not (is_right and is_fast) {
    Log.line("{name}: {if is_right { "right" } else { "wrong" }} {goal.name} offsets in {taken}")
  }

  is_right and is_fast
}
