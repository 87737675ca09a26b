// A chase follows the delays that a sweep leaves behind.
//
// A sweep carries a delay only as far as its next change of direction, and only by the routes that
// the layout favors. A chase mends the broken edges wherever they lead. It goes in *waves*, each of
// which gives a turn to the nodes that the last one delayed.
//
// When a node is delayed, all that wait on it will be too, so giving them turns meanwhile is
// wasted. They're set aside until the delay reaches them, which is Tarjan's subtree disassembly.
// Without that, every short cut would send a wave of its own down the whole of a line.
//
// A turn costs one unit of *work* for the node, and one for each edge from it. The whole chase has
// a budget of work, and so has each node. What's left undone is done by a later sweep.

part of policy

// Most searches end sooner than this. A chase takes as long as a few sweeps, and may not help.
const sweeps_before_chasing = 8

// A chase's budget is enough to go over the whole graph this many times. It seldom needs it all.
const laps_per_chase = 32

// A node with very many edges may be delayed by every wave. This stops it from using up the
// chase's budget.
const work_per_node: u16 = 10_000

// Mends broken edges until none is left, or the budget runs out.
fn Policy.chase(edit self, edges: [Edge], period: Fraction) {
  proved require @is_for(edges) and leaves_room(edges, period) and @is_sound(edges, period)
  claim never panics
  claim terminates
  claim @order == old @order and @offsets.size == old @offsets.size
  claim @has_real_choices(edges) and @is_sound(edges, period)
  claim @offsets.sum() >= (old @offsets).sum()

  network = Network.from_edges(@offsets.size, edges.map(edge => (edge.from, edge.to)))
    else panic("the graph was validated")
  var waves = Waves.new(@offsets.size), chase_budget = laps_per_chase * (@offsets.size + edges.size)
  for edge in edges {
    if @can_chase(edge, period) { waves.add(edge.from) }
  }

  while not waves.next.is_empty() {
    invariant @is_raised_from(old self, edges, period) and waves.node_count == @offsets.size
    decreases chase_budget

    for node in waves.start_next() {
      work = 1 + network.out_edges(node).size
      chase_budget -= work
      if chase_budget < 0 { return }
      if waves.take_turn(node, work) { @go_on_from(node, edit waves, network, edges, period) }
    }
  }
}

// Mends the edges from this node, and adds the nodes that they delay to the next wave.
fn Policy.go_on_from(
  edit self,
  node: Size,
  edit waves: Waves,
  network: Network,
  edges: [Edge],
  period: Fraction,
) {
  proved require @is_for(edges) and leaves_room(edges, period) and @is_sound(edges, period)
  proved require network.graph.node_count == @offsets.size and network.edge_count == edges.size
  proved require waves.node_count == @offsets.size and node < @offsets.size
  claim never panics
  claim terminates
  claim @is_raised_from(old self, edges, period) and waves.node_count == @offsets.size

  for index in network.out_edges(node) {
    invariant @is_raised_from(old self, edges, period) and waves.node_count == @offsets.size

    if not @can_chase(edges[index], period) { continue }
    _ = @wait_on(index, edges, period)
    if not waves.pass_on(node, edges[index].to, network, @parents, @offsets) { return }
  }
}

// Whether an edge is broken, and there's room to mend it. An offset that leaves none has been round
// a slower cycle.
inline fn Policy.can_chase(self, edge: Edge, period: Fraction) -> Bool {
  start = @offsets[edge.from]
  start < max_ticks and start + ticks_across(edge, period) > @offsets[edge.to]
}

// Decides which nodes get a turn, and when.
type Waves {
  node_count: Size,
  next: List<Size> = [],
  is_in_next: List<Bool>,
  is_set_aside: List<Bool>,
  node_budgets: List<u16>,  // The work that each node has left.
}
  claim @is_in_next.size == @node_count and @is_set_aside.size == @node_count
  claim @node_budgets.size == @node_count
  claim every node in @next { node < @node_count }

fn Waves.new(node_count: Size) -> Waves {
  Waves {
    node_count,
    is_in_next: List.filled(node_count, false),
    is_set_aside: List.filled(node_count, false),
    node_budgets: List.filled(node_count, work_per_node),
  }
}

// Puts a node in the next wave, unless it has used up its own budget.
fn Waves.add(edit self, node: Size) {
  if @node_budgets[node] == 0 { return }
  @is_set_aside[node] = false
  if @is_in_next[node] { return }
  @is_in_next[node] = true
  @next.push(node)
}

fn Waves.start_next(edit self) -> List<Size> {
  claim result == old @next and @node_count == old @node_count

  for node in @next { @is_in_next[node] = false }
  replace(edit @next, [])
}

// Returns whether a node still has its turn in this wave. Its budget pays for the turn either way.
fn Waves.take_turn(edit self, node: Size, work: Int) -> Bool {
  @node_budgets[node] = u16(max(@node_budgets[node] - work, 0))

  // A node that's delayed again loses its turn in this wave. If it kept it, a delay could run far
  // ahead by short cuts within one wave, before the slower route had caught up to set it aside.
  not (@is_in_next[node] or @is_set_aside[node])
}

// Records that a node has just delayed another, and returns whether the node's turn goes on. It
// doesn't if it waits on the one that it delayed: they're on a slower cycle, which stays aside.
inline fn Waves.pass_on(
  edit self,
  node: Size,
  delayed: Size,
  network: Network,
  parents: [u32?],
  offsets: [i128],
) -> Bool {
  proved require delayed < @node_count and network.graph.node_count == @node_count
  proved require parents.size == @node_count and offsets.size == @node_count

  @set_aside(delayed, network, parents, offsets)
  if @is_set_aside[node] { return false }
  @add(delayed)
  true
}

// Sets aside a node that has just been delayed, those that it holds back from 0, and so on.
fn Waves.set_aside(edit self, first: Size, network: Network, parents: [u32?], offsets: [i128]) {
  proved require first < @node_count and network.graph.node_count == @node_count
  proved require parents.size == @node_count and offsets.size == @node_count
  claim never panics
  claim terminates
  claim @node_count == old @node_count

  var found: List<Size> = [first]
  while found.pop() is some(node) {
    decreases (@is_set_aside.count(is_aside => not is_aside), found.size)

    if @is_set_aside[node] { continue }
    @is_set_aside[node] = true

    // Those that wait on a node in the next wave were set aside when it was put there.
    if @is_in_next[node] { continue }
    for follower in network.successors(node) {
      if parents[follower] == u32(node) and offsets[follower] > 0 { found.push(follower) }
    }
  }
}

test "one chase carries a delay all the way, though it zigzags against the order of the edges" {
  edges = [(2, 0), (4, 2), (1, 4), (3, 1)].map(((from, to)) => Edge { from, to, duration: 0 })
    + [Edge { from: 5, to: 3, duration: 9 }]
  var waits = Policy.new(6)
  waits.chase(edges, Fraction(1))
  expect waits.offsets == [9, 9, 9, 9, 9, 0]
}

// Going on from each node just once would leave most of these with the short cuts' offsets.
test "one chase carries a delay by the slowest route, though short cuts get there first" {
  var edges = List<Edge>()
  for (skip, duration) in [(3, 2), (1, 1)] {
    for to in 0..1000 - skip { edges.push(Edge { from: to + skip, to, duration }) }
  }

  var waits = Policy.new(1000)
  waits.chase(edges, Fraction(1))
  expect waits.offsets == List.filled_by(1000, node => i128(999 - node))
}

test "a chase round a slower cycle stops after one lap" {
  edges = [Edge { from: 0, to: 1, duration: 5 }, Edge { from: 1, to: 0, duration: 0, rounds: 1 }]
  var waits = Policy.new(2)
  waits.chase(edges, Fraction(1))
  expect waits.offsets == [4, 5] and waits.follow_parents(edges, Fraction(1)).size == 1
}

// Any order gives the same offsets in the end, so only a test sees which nodes get a turn.
test "a delayed node loses its turn, and so do those that it holds back from 0" {
  network = try Network.from_edges(5, [(0, 1), (1, 2), (0, 3), (0, 4)])
  var waves = Waves.new(5)
  for node in [4, 3, 2, 1, 0, 4] { waves.add(node) }
  expect waves.start_next() == [4, 3, 2, 1, 0]

  waves.set_aside(0, network, [none, 0, 1, 0, none], [5, 6, 7, 0, 9])
  waves.add(0)
  for node in [0, 1, 2] { expect not waves.take_turn(node, work: 1) }
  for node in [3, 4] { expect waves.take_turn(node, work: 1) }
  expect waves.start_next() == [0] and waves.take_turn(0, work: 1)
}

test "a node that has used up its budget gets no more turns" {
  var waves = Waves.new(2)
  _ = waves.take_turn(0, work: work_per_node - 1)
  _ = waves.take_turn(1, work: work_per_node + 1)
  for node in 0..2 { waves.add(node) }
  expect waves.start_next() == [0]
}
