// Howard's policy iteration, which finds the cycle with the highest ratio of duration to rounds.
//
// In a policy, each node waits on at most one of the edges that lead to it. Two steps take turns:
// - Evaluating the policy raises the period to the ratio of its slowest cycle, and works out the
//   earliest offsets that its edges allow.
// - Improving it moves each node to the edge that would hold it back the longest.
//
// The search ends when no edge holds a node back any further. It has to, since the period never
// falls, and while it stays the same the offsets only rise, so no policy comes up twice.
//
// Offsets are counted in ticks of 1 / the period's denominator, which makes them whole numbers.

import ./fraction { Fraction }
import ./input { Edge, Goal }
import ./layout { Arc, Layout }

// A cycle is a list of edge indexes, which begins with the lowest. Each edge leads to the next.
pub type Finding =
  | paced(List<Int>, List<i128>)  // The best cycle, and each node's offset at its ratio.
  | deadlock(List<Int>)
  | unconstrained(List<i128>)  // Offsets that work even at `input.unreachable_period`.

// The graph has to have passed `input.validate`.
pub fn search(node_count: Size, edges: [Edge], goal: Goal) -> Finding {
  match goal {
    :highest => find_highest(node_count, edges)
    :lowest => find_lowest(node_count, edges)
  }
}

// "B starts at most 5 after A" says that A starts at least -5 after B. Those waits have the same
// offsets as the deadlines, and the same cycles, but backward and with their ratios negated.
fn find_lowest(node_count: Size, edges: [Edge]) -> Finding {
  waits = edges.map(edge => Edge { ..edge, from: edge.to, to: edge.from, duration: -edge.duration })
  match take find_highest(node_count, waits) {
    :paced(cycle, offsets) => :paced(lowest_first(cycle.reversed()), offsets)
    :deadlock(cycle) => :deadlock(lowest_first(cycle.reversed()))
    :unconstrained(offsets) => :unconstrained(offsets)
  }
}

fn find_highest(node_count: Size, edges: [Edge]) -> Finding {
  Layout { arcs, positions } = Layout(node_count, edges)
  var policy = Policy.new(node_count), slowest: List<Int>? = none
  var period = input.unreachable_period(edges, :highest)
  while policy.improve(arcs, period) {
    trace = policy.trace()
    for nodes in trace.cycles {
      cycle = nodes.map(node => arcs[policy.choices[node]])
      duration = cycle.sum(arc => arc.duration)
      rounds = cycle.sum(arc => arc.rounds)
      if ticks_needed(duration, rounds, period) <= 0 { continue }
      if rounds == 0 { return :deadlock(edge_indexes(cycle)) }
      period = Fraction(duration, rounds)
      slowest = edge_indexes(cycle)
    }

    policy.evaluate(trace.order, arcs, period)
  }

  offsets = positions.map(position => policy.offsets[position])
  if take slowest is some(cycle) { :paced(cycle, offsets) } else { :unconstrained(offsets) }
}

// How far an edge or a path puts its last node's offset after its first's.
fn ticks_needed(duration: Int, rounds: Int, period: Fraction) -> i128 {
  i128(duration) * period.denominator - period.numerator * rounds
}

fn edge_indexes(arcs: [Arc]) -> List<Int> { lowest_first(arcs.map(arc => Int(arc.edge))) }

fn lowest_first(cycle: [Int]) -> List<Int> {
  at = cycle.find_min_by(index => index) else panic("a cycle has an edge")
  cycle[at..] + cycle[..at]
}

// A node that has a parent waits on the arc arcs[choices[node]], which comes from that parent.
// Having the parents in a small list of their own makes them quicker to follow.
type Policy { parents: List<u32?>, choices: List<u32>, offsets: List<i128> }

fn Policy.new(node_count: Size) -> Policy {
  Policy {
    parents: List.filled(node_count, none),
    choices: List.filled(node_count, u32(0)),
    offsets: List.filled(node_count, i128(0)),
  }
}

// The earliest offset that an arc allows the node that it leads to.
fn Policy.earliest(self, arc: Arc, period: Fraction) -> i128 {
  @offsets[arc.from] + ticks_needed(arc.duration, arc.rounds, period)
}

// Returns whether any offset rose. If none did, they satisfy every arc.
//
// This adds each arc to an offset at most once, which the limits in `input.validate` rely on. A
// second sweep with no evaluation before it could overflow.
fn Policy.improve(edit self, arcs: [Arc], period: Fraction) -> Bool {
  var has_risen = false
  for index, arc in arcs {
    offset = @earliest(arc, period)
    if offset > @offsets[arc.to] {
      @parents[arc.to] = arc.from
      @choices[arc.to] = u32(index)
      @offsets[arc.to] = offset
      has_risen = true
    }
  }

  has_risen
}

// The nodes of each of a policy's cycles, and all the nodes that have a parent, each after it. A
// cycle has no first node, so the order goes round it twice, which covers every path along it.
type Trace { cycles: List<List<u32>> = [], order: List<u32> = [] }

fn Policy.trace(self) -> Trace {
  var trace = Trace {}, is_seen = List.filled(@parents.size, false), path = List<u32>()
  for start in 0..@parents.size {
    var node = u32(start)
    while not is_seen[node] and @parents[node] is some(parent) {
      is_seen[node] = true
      path.push(node)
      node = parent
    }

    if path.find(node) is some(at) {
      cycle = path[at..].reversed()
      trace.order.extend(cycle)
      trace.cycles.push(cycle)
    }

    for member in reverse path { trace.order.push(member) }
    path.clear()
  }

  trace
}

// Sets the earliest offsets that aren't negative and satisfy the policy's arcs.
fn Policy.evaluate(edit self, order: [u32], arcs: [Arc], period: Fraction) {
  @offsets.fill(0)
  for node in order {
    @offsets[node] = max(@earliest(arcs[@choices[node]], period), 0)
  }
}
