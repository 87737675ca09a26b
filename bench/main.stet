// Times the package on each shape of graph, with as many nodes as its argument says.
import pace
import ./shapes { Shape }

fn main() -> u8 {
  node_count = Env.args().first()?.to_int() else 0
  if node_count < 100 {
    Log.line("usage: bench NODES, where NODES is at least 100")
    return 2
  }

  for shape in Shape.all {
    edges = shape.edges(node_count)
    start = Clock.monotonic()
    answer = match pace.solve(node_count, edges) catch e { panic("{e}") } {
      :paced(found) => "period {found.period}, from a cycle of {found.cycle.size}"
      :deadlock(_) => "deadlock"
      :unconstrained => "unconstrained"
    }

    elapsed = Clock.monotonic() - start
    Console.print("{shape.name.pad_end(8)} {edges.size} edges, {elapsed.ms()} ms: {answer}")
  }

  0
}
