part of trace

// Each node is the child of the one after it, and the last is the child of `end`.
spec fn is_climb(parents: [u32?], path: [Int], end: Int) -> Bool {
  has_no_repeats(path) and every at, node in path {
    is_child(parents, node, if at + 1 < path.size { path[at + 1] } else { end })
  }
}

// The nodes that have been seen since `before` are just those of the path.
spec fn marks_path(before: [Bool], after: [Bool], path: [Int]) -> Bool {
  after.size == before.size
    and after.count(seen => seen) == before.count(seen => seen) + path.size
    and (every node in path { 0 <= node < before.size and not before[node] and after[node] })
    and every node in 0..before.size { after[node] == (before[node] or path.has(node)) }
}

proof fn joins_order(parents: [u32?], before: [Int], path: [Int], end: Int, after: [Int]) {
  require after == before + path.reversed()
  require is_climb(parents, path, end), has_no_repeats(before)
  require every node in path { not before.has(node) }
  claim has_no_repeats(after)
  claim every node in before { after.has(node) }
  claim every node in path { after.has(node) }
  claim every node in after { before.has(node) or path.has(node) }
  claim if has_parents_first(parents, before)
      and (before.has(end) or not has_parent(parents, end)) {
    has_parents_first(parents, after)
  }
}
