// The nodes that a chase has yet to go on from. Each wave holds those that the last one delayed.
//
// When a node is delayed, all that wait on it will be too, so going on from them meanwhile is
// wasted. They're set aside until the delay reaches them, which is Tarjan's subtree disassembly.
// Without that, every short cut would send a wave of its own down the whole of a line.

import graph { Network }

// A node with very many edges may be delayed by every wave. Once it has taken this many steps, it's
// left to the next sweep, so that it can't use up all of the chase's.
const steps_per_node: u16 = 10_000

pub type Waves {
  pub readonly node_count: Size,
  pub readonly next: List<Size> = [],
  is_in_next: List<Bool>,
  pub readonly is_set_aside: List<Bool>,
  steps_left: List<u16>,
}
  claim @is_in_next.size == @node_count and @is_set_aside.size == @node_count
  claim @steps_left.size == @node_count
  claim every node in @next { node < @node_count }

pub fn Waves.new(node_count: Size) -> Waves {
  Waves {
    node_count,
    is_in_next: List.filled(node_count, false),
    is_set_aside: List.filled(node_count, false),
    steps_left: List.filled(node_count, steps_per_node),
  }
}

pub fn Waves.add(edit self, node: Size) {
  if @steps_left[node] == 0 { return }
  @is_set_aside[node] = false
  if @is_in_next[node] { return }
  @is_in_next[node] = true
  @next.push(node)
}

pub fn Waves.start_next(edit self) -> List<Size> {
  claim result == old @next and @node_count == old @node_count

  for node in @next { @is_in_next[node] = false }
  replace(edit @next, [])
}

pub fn Waves.charge(edit self, node: Size, steps: Int) {
  @steps_left[node] = u16(max(@steps_left[node] - steps, 0))
}

// A node that's delayed again loses its turn in this wave. If it kept it, a delay could run far
// ahead by short cuts within one wave, before the slower route had caught up to set it aside.
pub fn Waves.is_due(self, node: Size) -> Bool { not (@is_in_next[node] or @is_set_aside[node]) }

// Sets aside a node that has just been delayed, those that it holds back from 0, and so on.
pub fn Waves.set_aside(edit self, first: Size, network: Network, parents: [u32?], offsets: [i128]) {
  proved require first < @node_count and network.graph.node_count == @node_count
  proved require parents.size == @node_count and offsets.size == @node_count
  claim never panics
  claim terminates
  claim @node_count == old @node_count

  var found: List<Size> = [first]
  while found.pop() is some(node) {
    decreases (@is_set_aside.count(is_aside => not is_aside), found.size)

    if @is_set_aside[node] { continue }
    @is_set_aside[node] = true

    // Those that wait on a node in the next wave were set aside when it was put there.
    if @is_in_next[node] { continue }
    for follower in network.successors(node) {
      if parents[follower] == u32(node) and offsets[follower] > 0 { found.push(follower) }
    }
  }
}

// Any order gives the same offsets in the end, so only a test sees which nodes get a turn.
test "a delayed node loses its turn, and so do those that it holds back from 0" {
  network = try Network.from_edges(5, [(0, 1), (1, 2), (0, 3), (0, 4)])
  var waves = Waves.new(5)
  for node in [4, 3, 2, 1, 0, 4] { waves.add(node) }
  expect waves.start_next() == [4, 3, 2, 1, 0]

  waves.set_aside(0, network, [none, 0, 1, 0, none], [5, 6, 7, 0, 9])
  waves.add(0)
  expect [0, 1, 2, 3, 4].filter(node => waves.is_due(node)) == [3, 4]
  expect waves.start_next() == [0] and waves.is_due(0)
}

test "a node that has used up its steps gets no more turns" {
  var waves = Waves.new(2)
  waves.charge(0, steps_per_node - 1)
  waves.charge(1, steps_per_node + 1)
  for node in 0..2 { waves.add(node) }
  expect waves.start_next() == [0]
}
