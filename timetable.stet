// The earliest timetable at a chosen period, and how far it can be stretched.
//
// A timetable *works* if it has this period, keeps every edge and fixed start, and has no negative
// offset. Its offsets in steps are in steps.stet.

part steps, proofs/steps, proofs/timetable

import ./bounds
import ./components
import ./cycles { Candidate, spare_ticks }
import ./fraction { Fraction }
import ./input { Edge, Goal }
import ./links { Link, Links, Routes, unreached }
import ./pushes
import ./request { FixedStart, Request }

// Times are kept as ticks: numerators over the period's denominator, not yet in lowest terms.
pub type Timetable {
  pub readonly period: Fraction,
  pub readonly critical_edges: List<Int>,  // All whose margin is 0, in rising order.
  goal: Goal,
  fixed_nodes: List<Int>,
  internal readonly offset_ticks: List<i128>,
  room: Routes,           // How far each node can be put off.
  backward_links: Links,  // From each edge's follower to its leader, as long as its slack.
  internal readonly asked: ProofOnly<Request>,
}
  claim @asked.is_valid() and @period == @asked.period and @asked.has_earliest(@offset_ticks)
  claim @goal == @asked.goal and @backward_links.node_count == @asked.node_count
  claim pushes.are_backward(@backward_links.all, @asked.edges, @offset_ticks, @period, @asked.goal)
  claim @fixed_nodes == @asked.fixed.map(start => start.node)
  claim is_room(@room, @fixed_nodes, @backward_links)

internal fn Timetable.new(
  edges: [Edge],
  period: Fraction,
  goal: Goal,
  fixed: [FixedStart],
  take offset_ticks: List<i128>,
) -> Timetable {
  spec asked = Request { node_count: (old offset_ticks).size, edges, period, goal, fixed }

  proved require asked.is_valid() and asked.has_earliest(offset_ticks)
  claim never panics
  claim terminates
  claim result.asked == asked

  proof bounds.chosen_period_leaves_room(offset_ticks.size, edges, period)
  backward_links = pushes.backward(edges, offset_ticks, period, goal)
  fixed_nodes = fixed.map(start => start.node)
  room = room_with(fixed_nodes, backward_links)
  critical_edges = find_critical(backward_links, room.distances)
  Timetable {
    period,
    critical_edges,
    goal,
    fixed_nodes,
    offset_ticks,
    room,
    backward_links,
    asked: proof_only(asked),
  }
}

// How far each node can be put off before it pushes a pinned node. That's the least slack along any
// chain of edges to one, or `unreached` if there's no such chain.
fn room_with(pinned: [Int], backward_links: Links) -> Routes {
  proved require every node in pinned { 0 <= node < backward_links.node_count }
  claim never panics
  claim terminates
  claim is_room(result, pinned, backward_links)

  var starts = List.filled(backward_links.node_count, unreached)
  for node in pinned { starts[node] = 0 }

  backward_links.shortest_routes(starts)
}

// An edge has no margin if it has no slack, and edges without slack lead on from its follower to a
// fixed node, or back round to its leader.
fn find_critical(backward_links: Links, room_ticks: [i128]) -> List<Int> {
  proved require room_ticks.size == backward_links.node_count
  claim never panics
  claim terminates

  all = backward_links.all
  tight = all.filter_map(link => if link.length == 0 { (link.from, link.to) } else { none })
  loops = components.label(backward_links.node_count, tight)
  var critical = List<Int>()
  for index, link in all {
    Link { from: follower, to: leader, length: slack } = link
    if slack == 0 and (room_ticks[follower] == 0 or loops[follower] == loops[leader]) {
      critical.push(index)
    }
  }

  critical
}

// When a node starts in round 0. It's the earliest that any timetable that works could give it.
pub fn Timetable.offset(self, node: Size) -> Fraction {
  claim result.is_ratio_of(@offset_ticks[node], @period.denominator)

  Fraction(@offset_ticks[node], @period.denominator)
}

// The latest offset that a node has in any timetable that works, or none if there's no limit.
pub fn Timetable.latest_offset(self, node: Size) -> Fraction? {
  require node < @offset_ticks.size

  // The node can take any offset from its earliest to this one, and no other.
  claim every time: Fraction {
    @asked.allows_offset(node, time)
      == (time.numerator * @period.denominator >= @offset_ticks[node] * time.denominator
        and is_within(time, result))
  }

  claim never panics

  room = @room.distances[node]
  proof if room < unreached { latest_fits(self, node) }
  latest: Fraction? = if room == unreached {
    none
  } else {
    Fraction(@offset_ticks[node] + room, @period.denominator)
  }

  proof range_is_exact(self, node, latest)
  latest
}

// When a node starts in any round: its offset, plus that many periods.
pub fn Timetable.start(self, node: Size, round: Int) -> Fraction {
  claim result.is_ratio_of(@offset_ticks[node] + round * @period.numerator, @period.denominator)

  Fraction(@offset_ticks[node] + @period.numerator * round, @period.denominator)
}

// How much time an edge has to spare under these offsets.
pub fn Timetable.slack(self, edge: Size) -> Fraction {
  claim result.is_ratio_of(
    spare_ticks(@asked.edges[edge], @offset_ticks, @period, @asked.goal),
    @period.denominator,
  )

  Fraction(@backward_links.all[edge].length, @period.denominator)
}

// The most that an edge's duration alone can grow (or shrink, for the lowest ratio) while some
// timetable still works, or none if there's no limit. Each call searches the graph.
pub fn Timetable.margin(self, edge: Size) -> Fraction? {
  require edge < @backward_links.all.size

  // The edge can use all of it, and no more.
  claim every growth: Fraction {
    @asked.allows_growth(@asked.edges[edge], growth) == is_within(growth, result)
  }

  claim never panics
  claim terminates

  // The leader is already at its earliest, so all that can be gained is by putting off the
  // follower.
  Link { from: follower, to: leader, length: slack } = @backward_links.all[edge]
  pinned = @fixed_nodes + [leader]
  routes = room_with(pinned, @backward_links)
  room = routes.distances[follower]
  proof if room < unreached { room_fits(self, pinned, routes, edge) }
  most: Fraction? = if room == unreached {
    none
  } else {
    Fraction(slack + room, @period.denominator)
  }

  proof margin_is_exact(self, routes, edge, most)
  most
}

// The time isn't past the limit, if there is one.
internal spec fn is_within(time: Fraction, limit: Fraction?) -> Bool {
  not (limit is some(most) and most.is_below(time))
}
