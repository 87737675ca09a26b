// Plans timetables of 200,000 nodes, and checks them against the edges, and the time taken.
import pace { Edge, Fraction, Goal, Timetable }
import ../bench/requests { easier_in_thirds, fixed_at, own_period, planned }
import ../bench/shapes { Shape }

const node_count = 200_000

fn main() -> u8 {
  var is_right = check_ring()
  for shape in [Shape.line, Shape.backlog, Shape.kanban, Shape.shop, Shape.acyclic] {
    edges = shape.edges(node_count)
    for goal in Goal.all {
      if not check(shape.name, edges, goal) { is_right = false }
    }
  }

  // This guards that planning keeps up with `solve` on a line that's only quick with a chase.
  if not check("zigzag", shapes.zigzag(node_count), :highest) { is_right = false }
  if is_right { 0 } else { 1 }
}

fn check_ring() -> Bool {
  last = node_count - 1
  edges = List.filled_by(node_count, node => Edge {
    from: node,
    to: (node + 1) % node_count,
    duration: 3,
    rounds: if node == last { 1000 } else { 0 },
  })

  fixed = [fixed_at(0, 0)]
  tight = planned(node_count, edges, Fraction(600), :highest, fixed)
  loose = planned(node_count, edges, Fraction(601), :highest, fixed)
  is_right = tight.critical_edges == List.filled_by(node_count, index => index)
    and loose.critical_edges.is_empty()
    and loose.margin(7) == Fraction(1000)
    and loose.offset(last) == Fraction(599_997)
    and loose.latest_offset(last) == Fraction(600_997)
  if not is_right { Log.line("the ring's timetable is wrong") }
  is_right
}

// Plans at a period that's a third easier than a whole number, so every time is in thirds.
fn check(name: Str, edges: [Edge], goal: Goal) -> Bool {
  start = Clock.monotonic()
  own = own_period(node_count, edges, goal)
  solved = Clock.monotonic()
  found = planned(node_count, edges, easier_in_thirds(own, goal), goal, [fixed_at(0, 1 << 40)])
  is_right = works(edges, goal, found)
  _ = found.margin(0)
  taken = Clock.monotonic() - solved

  // It takes up to five times as long as the search. The rest allows for a busy machine.
  is_fast = taken < (solved - start) * 10 + 2s
  if not (is_right and is_fast) {
    Log.line("{name}: {if is_right { "right" } else { "wrong" }} {goal.name} timetable in {taken}")
  }

  is_right and is_fast
}

fn thirds(time: Fraction) -> i128 { time.numerator * (3 / time.denominator) }

fn works(edges: [Edge], goal: Goal, found: Timetable) -> Bool {
  for node in 0..node_count {
    offset = thirds(found.offset(node))
    if offset < 0 or found.latest_offset(node) is some(latest) and thirds(latest) < offset {
      return false
    }
  }

  for index, edge in edges {
    gap = thirds(found.start(edge.to, edge.rounds)) - thirds(found.offset(edge.from))
    spare = if goal == :highest { gap - 3 * edge.duration } else { 3 * edge.duration - gap }
    if spare < 0 or spare != thirds(found.slack(index)) { return false }
  }

  found.offset(0) == Fraction(1 << 40) and found.latest_offset(0) == found.offset(0)
}
