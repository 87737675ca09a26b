// Strongly connected components, by Kosaraju's method. The package `graph` finds them too, but
// isn't proved never to panic there.

import graph { Network }

// Gives two nodes the same label exactly when each leads to the other.
pub fn label(node_count: Size, pairs: [(Int, Int)]) -> List<u32?> {
  proved require node_count <= 1 << 30 and pairs.size <= 1 << 30
  proved require every pair in pairs { 0 <= pair.0 < node_count and 0 <= pair.1 < node_count }
  claim never panics
  claim terminates
  claim result.size == node_count

  ahead = Network.from_edges(node_count, pairs) else panic("the graph was validated")
  behind = Network.from_edges(node_count, pairs.map(((from, to)) => (to, from)))
    else panic("the graph was validated")

  var labels = List<u32?>.filled(node_count, none), waiting = List<u32>()
  for root in reverse finishing_order(ahead) {
    invariant labels.size == node_count and every node in waiting { node < node_count }

    // In this order, the root leads to every unlabeled node that leads to it.
    waiting.push(root)
    while waiting.pop() is some(node) {
      decreases (labels.count(label => label is none), waiting.size)

      if labels[node] is not none { continue }
      labels[node] = root
      waiting.extend(behind.successors(node))
    }
  }

  labels
}

// An entry on the stack, which says to enter a node, or to leave it.
data Entry { node: u32, is_leaving: Bool = false }

// All the nodes, in the order that a depth-first search leaves them.
fn finishing_order(network: Network) -> List<u32> {
  claim never panics
  claim terminates
  claim every node in result { node < network.graph.node_count }

  node_count = network.graph.node_count
  var order = List<u32>(), is_seen = List.filled(node_count, false)
  var stack = List.filled_by(node_count, node => Entry { node: u32(node) })
  while stack.pop() is some(entry) {
    invariant every each in stack { each.node < node_count }
    decreases (is_seen.count(seen => not seen), stack.size)

    if entry.is_leaving {
      order.push(entry.node)
    } else if not is_seen[entry.node] {
      is_seen[entry.node] = true
      stack.push(Entry { ..entry, is_leaving: true })
      for node in network.successors(entry.node) { stack.push(Entry { node }) }
    }
  }

  order
}

type Node = Int where 0 <= it < 7

test "the labels agree with the package `graph`" (items: [(Node, Node)]) {
  pairs = items.map(((from, to)) => (Int(from), Int(to)))
  own = label(7, pairs)
  other = (try graph.Graph.from_edges(7, pairs)).strongly_connected_components().labels
  for a in 0..7 {
    for b in 0..7 { expect (own[a] == own[b]) == (other[a] == other[b]) }
  }
}
