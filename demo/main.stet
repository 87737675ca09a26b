// A paint line whose racks go round a circular conveyor. How many racks are worth having?
import pace { Edge, Schedule }

const stations: List<Text> = ["load", "spray", "bake", "unload"]

// The durations are in minutes.
fn paint_line(racks: Size) -> List<Edge> {
  [
    Edge { from: 0, to: 1, duration: 3 },
    Edge { from: 1, to: 2, duration: 5 },
    Edge { from: 2, to: 3, duration: 13 },

    // Loading needs a rack, and the next one to come back set out `racks` rounds ago.
    Edge { from: 3, to: 0, duration: 2, rounds: racks },

    // The booth holds one rack at a time, and the oven two.
    Edge { from: 1, to: 1, duration: 5, rounds: 1 },
    Edge { from: 2, to: 2, duration: 13, rounds: 2 },
  ]
}

fn route(edges: [Edge], cycle: [Int]) -> Text {
  cycle.map(index => stations[edges[index].from]).join(", ")
}

fn print_schedule(edges: [Edge], found: Schedule) {
  for node, name in stations {
    Console.print("  {name} starts at {found.offset(node)}, then at {found.start(node, 1)}")
  }

  for index, edge in edges {
    slack = found.slack(index)
    if slack.is_zero() { continue }
    Console.print("  {stations[edge.from]} -> {stations[edge.to]} has {slack} to spare")
  }
}

fn main() {
  for racks in 0..=4 {
    edges = paint_line(racks)
    label = racks.with_noun("rack", "racks")
    match pace.solve(stations.size, edges) {
      :paced(found) => {
        Console.print(
          "{label}: one every {found.period} minutes, set by {route(edges, found.cycle)}"
        )
        if racks == 4 { print_schedule(edges, found) }
      }
      :deadlock(cycle) => Console.print("{label}: deadlock among {route(edges, cycle)}")
      :unconstrained => Console.print("{label}: nothing limits the pace")
    }
  }
}
