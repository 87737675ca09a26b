// Shortest routes along links whose lengths aren't negative, by Dijkstra's method. The package
// `graph` has that too, but only for lengths of 32 bits.

import graph { Network }
import ./visits { Visit, Visits }

// The distance of a node that no route leads to.
pub const unreached = i128.max_value()

pub data Link { from: Int, to: Int, length: i128 }

// A link is known by its index in `all`.
pub type Links { pub readonly node_count: Size, pub readonly all: List<Link>, network: Network }

pub fn Links.new(node_count: Size, take all: List<Link>) -> Links {
  network = Network.from_edges(node_count, all.map(link => (link.from, link.to)))
    else panic("the graph was validated")
  Links { node_count, all, network }
}

// Each node's distance, and the last link of its route, unless that begins at the node itself.
pub type Routes { pub readonly distances: List<i128>, arrivals: List<u32?> }

// Finds the shortest route to each node. A route may begin at any node, at the distance that
// `starts` gives it.
pub fn Links.shortest_routes(self, starts: [i128]) -> Routes {
  var routes = Routes { distances: starts, arrivals: List.filled(starts.size, none) }
  var first = List<Visit>()
  for node, distance in starts {
    if distance < unreached { first.push(Visit { distance, node }) }
  }

  var waiting = Visits.of(first)
  while waiting.pop() is some(visit) {
    if visit.distance != routes.distances[visit.node] { continue }
    for index in @network.out_edges(visit.node) {
      Link { to, length, .. } = @all[index]
      if length < routes.distances[to] - visit.distance {
        routes.distances[to] = visit.distance + length
        routes.arrivals[to] = index
        waiting.push(Visit { distance: visit.distance + length, node: to })
      }
    }
  }

  routes
}

// The links of a node's route, in order.
pub fn Routes.route_to(self, end: Size, links: Links) -> List<Int> {
  var route = List<Int>(), node: Int = end
  while @arrivals[node] is some(index) {
    route.push(index)
    node = links.all[index].from
  }

  route.reversed()
}
