// Times the package on each shape of graph and each goal, with as many nodes as its argument says.
import pace { Edge, Goal }
import ./requests { easier_in_thirds, fixed_at, own_period, planned }
import ./shapes { Shape }

fn main() -> u8 {
  node_count = Env.args().first()?.to_int() else 0
  if node_count < 100 {
    Log.line("usage: bench NODES, where NODES is at least 100")
    return 2
  }

  for shape in Shape.all {
    edges = shape.edges(node_count)
    Console.print("{shape.name}, with {edges.size} edges")
    for goal in Goal.all {
      time_search(node_count, edges, goal)
      time_plan(node_count, edges, goal)
    }
  }

  0
}

fn time_search(node_count: Size, edges: [Edge], goal: Goal) {
  start = Clock.monotonic()
  answer = match pace.solve(node_count, edges, goal) {
    :paced(found) => "period {found.period}, from a cycle of {found.cycle.size}"
    :deadlock(_) => "deadlock"
    :unconstrained => "unconstrained"
  }

  Console.print("  {goal.name} in {(Clock.monotonic() - start).ms()} ms: {answer}")
}

// Plans at a period that's a little easier than the graph's own, with one node fixed late.
fn time_plan(node_count: Size, edges: [Edge], goal: Goal) {
  period = easier_in_thirds(own_period(node_count, edges, goal), goal)
  start = Clock.monotonic()
  found = planned(node_count, edges, period, goal, [fixed_at(0, 1 << 40)])
  ready = Clock.monotonic()
  _ = found.margin(0)
  margin_time = Clock.monotonic() - ready
  Console.print(
    "    a timetable in {(ready - start).ms()} ms, and a margin in {margin_time.ms()} ms"
  )
}
