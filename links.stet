// Shortest routes along links whose lengths aren't negative, by Dijkstra's method. The package
// `graph` has that too, but only for lengths of 32 bits.

part proofs/links

import graph { Network }
import ./visits { Visit, Visits }

// The distance of a node that no route leads to.
pub const unreached = i128.max_value()

pub data Link { from: Int, to: Int, length: i128 }

// A link is known by its index in `all`.
pub type Links { pub readonly node_count: Size, pub readonly all: List<Link>, network: Network }
  claim are_between(@node_count, @all)
  claim @network.graph.node_count == @node_count and @network.edge_count == @all.size
  claim every node in 0..@node_count {
    every index in @network.out_edges(node) { @all[index].from == node }
  }

  claim every index, link in @all {
    any listed in @network.out_edges(link.from) { listed == index }
  }

pub spec fn are_between(node_count: Int, all: [Link]) -> Bool {
  node_count <= 1 << 30 and all.size <= 1 << 30 and every link in all {
    0 <= link.from < node_count and 0 <= link.to < node_count and link.length >= 0
  }
}

pub fn Links.new(node_count: Size, take all: List<Link>) -> Links {
  proved require are_between(node_count, all)
  claim never panics
  claim terminates
  claim result.node_count == node_count and result.all == old all

  network = Network.from_edges(node_count, all.map(link => (link.from, link.to)))
    else panic("the graph was validated")
  Links { node_count, all, network }
}

// Each node's distance, and the last link of its route, unless that begins at the node itself.
pub type Routes {
  pub readonly distances: List<i128>,
  arrivals: List<u32?>,
  pub readonly starts: ProofOnly<List<i128>>,
  depths: ProofOnly<Depths>,
}

// Each distance is that of a route, and no link would shorten one.
pub spec fn Routes.are_shortest(self, links: Links) -> Bool {
  @is_forest(links) and every link in links.all { not is_shortcut(link, @distances) }
}

// Finds the shortest route to each node. A route may begin at any node, at the distance that
// `starts` gives it.
pub fn Links.shortest_routes(self, starts: [i128]) -> Routes {
  proved require starts.size == @node_count and every start in starts { start >= 0 }
  claim never panics
  claim terminates
  claim result.are_shortest(self) and result.starts == starts

  var routes = Routes {
    distances: starts,
    arrivals: List.filled(starts.size, none),
    starts: proof_only(starts),
    depths: proof_only(Depths { counts: starts.map(_ => 0) }),
  }

  var waiting = first_visits(starts)
  loop {
    invariant routes.is_forest(self) and routes.starts == starts
    invariant are_at_nodes(waiting, @node_count)
    invariant every link in @all { is_covered(link, routes.distances, waiting) }
    decreases (routes.distances.sum(), waiting.items().size)

    visit = waiting.pop() else break
    if visit.distance == routes.distances[visit.node] {
      @go_on_from(visit.node, edit routes, edit waiting)
    }
  }

  routes
}

fn first_visits(starts: [i128]) -> Visits {
  claim never panics
  claim terminates
  claim are_at_nodes(result, starts.size)
  claim every node, distance in starts {
    distance == unreached or result.items().has(Visit { distance, node })
  }

  var first = List<Visit>()
  for node, distance in starts {
    invariant every done in 0..node {
      starts[done] == unreached or first.has(Visit { distance: starts[done], node: done })
    }

    if distance < unreached { first.push(Visit { distance, node }) }
  }

  Visits.of(first)
}

// Takes each link from this node that shortens a route.
fn Links.go_on_from(self, node: Size, edit routes: Routes, edit waiting: Visits) {
  proved require node < @node_count
    and routes.is_forest(self)
    and are_at_nodes(waiting, @node_count)
  proved require every link in @all {
    link.from == node or is_covered(link, routes.distances, waiting)
  }

  claim never panics
  claim terminates
  claim routes.is_forest(self) and routes.starts == old routes.starts
  claim are_at_nodes(waiting, @node_count)
  claim every link in @all { is_covered(link, routes.distances, waiting) }
  claim routes.distances.sum() < (old routes.distances).sum()
    or (routes.distances == old routes.distances and waiting.items() == (old waiting).items())

  distance = routes.distances[node]
  onward = @network.out_edges(node)
  for at, index in onward {
    invariant are_at_nodes(waiting, @node_count) and routes.distances[node] == distance
    invariant every link in @all {
      link.from == node or is_covered(link, routes.distances, waiting)
    }

    invariant every done in 0..at { not is_shortcut(@all[onward[done]], routes.distances) }

    Link { to, length, .. } = @all[index]
    if length < routes.distances[to] - distance {
      routes.take_link(index, self)
      waiting.push(Visit { distance: distance + length, node: to })
    }
  }
}

inline fn Routes.take_link(edit self, index: u32, links: Links) {
  proved require @is_forest(links) and index < links.all.size
  proved require is_shortcut(links.all[index], @distances)

  spec link = links.all[index]

  claim never panics
  claim @is_forest(links) and @starts == old @starts
  claim @distances[link.to] == (old @distances)[link.from] + link.length
  claim @distances == (old @distances).with_item_at(link.to, @distances[link.to])

  Link { from, to, length } = links.all[index]
  @distances[to] = @distances[from] + length
  @arrivals[to] = index
  @depths = proof_only(Depths { counts: @depths.counts.with_item_at(to, @depths.counts[from] + 1) })
}

// The links of a node's route, in order.
pub fn Routes.route_to(self, end: Size, links: Links) -> List<Int> {
  proved require @is_forest(links) and end < links.node_count
  claim never panics
  claim terminates
  claim result == @route(end, links)

  var route = List<Int>(), node: Int = end
  while @arrivals[node] is some(index) {
    invariant @route(end, links) == @route(node, links) + route.reversed()
    decreases (@distances[node], @depths.counts[node])

    route.push(index)
    node = links.all[index].from
  }

  route.reversed()
}
