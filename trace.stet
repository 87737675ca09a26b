// Goes from each node to its parent, to find the cycles among the parents and an order for the
// nodes.

part proofs/trace

import ./cycles { has_no_repeats }

pub data Trace {
  // The nodes of each cycle, each after its parent.
  cycles: List<List<Int>> = [],

  // All the nodes that have a parent. Each comes after it, except for one node of each cycle.
  order: List<Int> = [],
}

pub fn Trace.of(parents: [u32?]) -> Trace {
  proved require are_in_range(parents)
  claim never panics
  claim terminates
  claim every nodes in result.cycles { is_loop(parents, nodes) }
  claim has_no_repeats(result.order) and every node in result.order { has_parent(parents, node) }
  claim every node in 0..parents.size {
    if has_parent(parents, node) { result.order.has(node) }
  }

  claim if result.cycles.is_empty() { has_parents_first(parents, result.order) }

  var trace = Trace {}, is_seen = List.filled(parents.size, false), path = List<Int>()
  for start in 0..parents.size {
    invariant every node in trace.order { has_parent(parents, node) and is_seen[node] }
    invariant every node in 0..parents.size {
      if is_seen[node] { trace.order.has(node) }
    }

    end = climb(parents, start, edit is_seen, edit path)
    if path.find(end) is some(at) { trace.cycles.push(path[at..].reversed()) }

    spec before = trace.order
    for at, member in reverse path {
      invariant trace.order == before + path[at..].reversed()

      trace.order.push(member)
    }

    proof joins_order(parents, before, path, end, trace.order)
    path.clear()
  }

  trace
}

// Goes from parent to parent, until it comes to a node that has none or has been seen, and returns
// that. The nodes before it go in the path.
fn climb(parents: [u32?], start: Size, edit is_seen: List<Bool>, edit path: List<Int>) -> Int {
  proved require are_in_range(parents) and start < parents.size
  proved require is_seen.size == parents.size and path.is_empty()
  claim never panics
  claim terminates
  claim is_climb(parents, path, result) and (path + [result])[0] == start
  claim marks_path(old is_seen, is_seen, path)
  claim not has_parent(parents, result) or is_seen[result]

  var node: Int = start
  while not is_seen[node] and parents[node] is some(parent) {
    decreases is_seen.size - is_seen.count(seen => seen)

    is_seen[node] = true
    path.push(node)
    node = parent
  }

  node
}

pub spec fn are_in_range(parents: [u32?]) -> Bool {
  parents.size <= 1 << 30 and every parent in parents {
    if parent is some(node) { node < parents.size }
  }
}

pub spec fn has_parent(parents: [u32?], node: Int) -> Bool {
  0 <= node < parents.size and parents[node] is not none
}

pub spec fn is_child(parents: [u32?], node: Int, parent: Int) -> Bool {
  0 <= node < parents.size and parents[node] is some(own) and own == parent
}

// Each node is the child of the one before, and the first is the child of the last.
pub spec fn is_loop(parents: [u32?], nodes: [Int]) -> Bool {
  nodes.size > 0
    and has_no_repeats(nodes)
    and is_child(parents, nodes[0], nodes[nodes.size - 1])
    and every at in 1..nodes.size { is_child(parents, nodes[at], nodes[at - 1]) }
}

// Each node comes after its parent, unless that has no parent itself.
pub spec fn has_parents_first(parents: [u32?], order: [Int]) -> Bool {
  every at, node in order {
    if 0 <= node < parents.size and parents[node] is some(parent) and has_parent(parents, parent) {
      any before in 0..at { order[before] == parent }
    }
  }
}

test "each node comes after its parent, and a cycle is cut once" {
  trace = Trace.of([3, none, 1, 4, 5, 3, 6])
  expect trace.cycles == [[5, 4, 3], [6]]
  expect trace.order == [5, 4, 3, 0, 2, 6]
}
