// Howard's policy iteration, which finds the cycle with the highest ratio of duration to rounds.
//
// In a policy, each node waits on just one of the edges that lead to it. Two steps take turns:
// - Evaluating the policy raises the period to the ratio of its slowest cycle, and works out the
//   earliest offsets that its edges allow.
// - Improving it moves each node to the edge that would hold it back the longest.
//
// The search ends when no edge holds a node back any further. It has to, since the period never
// falls, and while it stays the same the offsets only rise, so no policy comes up twice.
//
// Offsets are counted in ticks of 1 / the period's denominator, which makes them whole numbers.

import graph { Network }
import ./fraction { Fraction }
import ./input { Edge }

// A cycle is a list of edge indexes, each leading to the next.
pub type Finding =
  | paced(List<Int>, List<i128>)  // The slowest cycle, and each node's offset at its ratio.
  | deadlock(List<Int>)
  | unconstrained

// The graph has to have passed `input.validate`.
pub fn search(node_count: Size, edges: [Edge]) -> Finding {
  incoming = Network.from_edges(node_count, edges.map(edge => (edge.to, edge.from)))
    else panic("the graph was validated")

  var policy = Policy.new(node_count), slowest: List<Int>? = none
  var period = Fraction(period_below_every_ratio(edges))
  while policy.improve(incoming, edges, period) {
    trace = policy.trace(edges)
    for cycle in trace.cycles {
      duration = cycle.sum(index => edges[index].duration)
      rounds = cycle.sum(index => edges[index].rounds)
      if rounds == 0 {
        if duration > 0 { return :deadlock(cycle) }
      } else if ticks_needed(duration, rounds, period) > 0 {
        period = Fraction(duration, rounds)
        slowest = cycle
      }
    }

    policy.evaluate(trace.order, edges, period)
  }

  cycle = slowest else return :unconstrained
  :paced(cycle, take policy.offsets)
}

// Any cycle that reaches back a round is too slow for this period.
fn period_below_every_ratio(edges: [Edge]) -> Int { -edges.sum(edge => edge.duration.abs()) - 1 }

// How far an edge or a path puts its last node's offset after its first's.
fn ticks_needed(duration: Int, rounds: Int, period: Fraction) -> i128 {
  i128(duration) * period.denominator - period.numerator * rounds
}

// For each node, the index of the edge that it waits on, and its offset.
type Policy { choices: List<Int?>, offsets: List<i128> }

fn Policy.new(node_count: Size) -> Policy {
  Policy { choices: List.filled(node_count, none), offsets: List.filled(node_count, i128(0)) }
}

// The earliest offset that an edge allows the node that it leads to.
fn Policy.earliest(self, edge: Edge, period: Fraction) -> i128 {
  @offsets[edge.from] + ticks_needed(edge.duration, edge.rounds, period)
}

// Returns whether any offset rose. If none did, they satisfy every edge.
fn Policy.improve(edit self, incoming: Network, edges: [Edge], period: Fraction) -> Bool {
  var has_risen = false
  for node in 0..@choices.size {
    // A tie has to keep the present choice, or the search might go round in circles.
    var latest = i128.min_value()
    if @choices[node] is some(index) { latest = @earliest(edges[index], period) }
    for index in incoming.out_edges(node) {
      offset = @earliest(edges[index], period)
      if offset > latest {
        latest = offset
        @choices[node] = Int(index)
      }
    }

    if latest > @offsets[node] {
      @offsets[node] = latest
      has_risen = true
    }
  }

  has_risen
}

// A policy's cycles, and its edges in an order that has each after the one that it waits on. A
// cycle has no first edge, so the order goes round it twice, which covers every path along it.
type Trace { cycles: List<List<Int>> = [], order: List<Int> = [] }

fn Policy.trace(self, edges: [Edge]) -> Trace {
  var trace = Trace {}, is_seen = List.filled(@choices.size, false), path = List<Int>()
  for start in 0..@choices.size {
    var node = start
    while not is_seen[node] and @choices[node] is some(index) {
      is_seen[node] = true
      path.push(index)
      node = edges[index].from
    }

    if path.find_where(index => edges[index].to == node) is some(at) {
      cycle = path[at..].reversed()
      trace.order.extend(cycle)
      trace.cycles.push(cycle)
    }

    for index in reverse path { trace.order.push(index) }
    path.clear()
  }

  trace
}

// Sets the earliest offsets that aren't negative and satisfy the policy's edges.
fn Policy.evaluate(edit self, order: [Int], edges: [Edge], period: Fraction) {
  @offsets.fill(0)
  for index in order {
    @offsets[edges[index].to] = max(@earliest(edges[index], period), 0)
  }
}
