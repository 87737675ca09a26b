// The earliest timetable at a chosen period, and how far it can be stretched.
//
// A timetable *works* if it has this period, keeps every edge and fixed start, and has no negative
// offset.

import graph { Graph }
import ./fraction { Fraction }
import ./input { Edge, Goal }
import ./links { Link, Links, unreached }
import ./pushes
import ./request { FixedStart }

// Times are kept as ticks: numerators over the period's denominator, not yet in lowest terms.
pub type Timetable {
  pub readonly period: Fraction,
  pub readonly critical_edges: List<Int>,  // All whose margin is 0, in rising order.
  fixed_nodes: List<Int>,
  offset_ticks: List<i128>,
  room_ticks: List<i128>,  // How far each node can be put off.
  slack_links: Links,      // From each edge's follower back to its leader.
}

internal fn Timetable.new(
  edges: [Edge],
  period: Fraction,
  goal: Goal,
  fixed: [FixedStart],
  take offset_ticks: List<i128>,
) -> Timetable {
  slack_links = pushes.backward(edges, offset_ticks, period, goal)
  fixed_nodes = fixed.map(start => start.node)
  room_ticks = room_with(fixed_nodes, slack_links)
  critical_edges = find_critical(slack_links, room_ticks)
  Timetable { period, critical_edges, fixed_nodes, offset_ticks, room_ticks, slack_links }
}

// How far each node can be put off before it pushes a pinned node. That's the least slack along any
// chain of edges to one, or `unreached` if there's no such chain.
fn room_with(pinned: [Int], slack_links: Links) -> List<i128> {
  var starts = List.filled(slack_links.node_count, unreached)
  for node in pinned { starts[node] = 0 }
  slack_links.shortest_routes(starts).distances
}

// An edge has no margin if it has no slack, and edges without slack lead on from its follower to a
// fixed node, or back round to its leader.
fn find_critical(slack_links: Links, room_ticks: [i128]) -> List<Int> {
  pairs =
    slack_links.all.filter_map(link => if link.length == 0 { (link.from, link.to) } else { none })
  tight = Graph.from_edges(slack_links.node_count, pairs) else panic("the graph was validated")
  loops = tight.strongly_connected_components().labels

  var critical = List<Int>()
  for index, link in slack_links.all {
    if link.length == 0 and (room_ticks[link.from] == 0 or loops[link.from] == loops[link.to]) {
      critical.push(index)
    }
  }

  critical
}

// When a node starts in round 0. It's the earliest that any timetable that works could give it.
pub fn Timetable.offset(self, node: Size) -> Fraction {
  Fraction(@offset_ticks[node], @period.denominator)
}

// The latest offset that a node has in any timetable that works, or none if there's no limit.
pub fn Timetable.latest_offset(self, node: Size) -> Fraction? {
  room = @room_ticks[node]
  if room == unreached { none } else { Fraction(@offset_ticks[node] + room, @period.denominator) }
}

// When a node starts in any round: its offset, plus that many periods.
pub fn Timetable.start(self, node: Size, round: Int) -> Fraction {
  Fraction(@offset_ticks[node] + @period.numerator * round, @period.denominator)
}

// How much time an edge has to spare under these offsets.
pub fn Timetable.slack(self, edge: Size) -> Fraction {
  Fraction(@slack_links.all[edge].length, @period.denominator)
}

// The most that an edge's duration alone can grow (or shrink, for the lowest ratio) while some
// timetable still works, or none if there's no limit. Each call searches the graph.
pub fn Timetable.margin(self, edge: Size) -> Fraction? {
  // The leader is already at its earliest, so all that can be gained is by putting off the
  // follower.
  Link { from: follower, to: leader, length: slack } = @slack_links.all[edge]
  room = room_with(@fixed_nodes + [leader], @slack_links)[follower]
  if room == unreached { none } else { Fraction(slack + room, @period.denominator) }
}
