// Follows each node's link to its parent, to find the cycles of those links and an order for the
// nodes.

pub data Trace {
  // The nodes of each cycle, each after its parent.
  cycles: List<List<Int>> = [],

  // All the nodes that have a parent. Each comes after it, except for one node of each cycle.
  order: List<Int> = [],
}

pub fn Trace.of(parents: [u32?]) -> Trace {
  var trace = Trace {}, is_seen = List.filled(parents.size, false), path = List<Int>()
  for start in 0..parents.size {
    var node = start
    while not is_seen[node] and parents[node] is some(parent) {
      is_seen[node] = true
      path.push(node)
      node = parent
    }

    if path.find(node) is some(at) { trace.cycles.push(path[at..].reversed()) }
    for member in reverse path { trace.order.push(member) }
    path.clear()
  }

  trace
}

test "each node comes after its parent, and a cycle is cut once" {
  trace = Trace.of([3, none, 1, 4, 5, 3, 6])
  expect trace.cycles == [[5, 4, 3], [6]]
  expect trace.order == [5, 4, 3, 0, 2, 6]
}
