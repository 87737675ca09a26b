part of links

// How many links each node's route had when it was found. That tells the nodes of a route apart
// where its links have no length.
spec data Depths { counts: List<Int> }

pub spec fn is_shortcut(link: Link, distances: [i128]) -> Bool {
  (distances.get(link.from) else 0) + link.length < (distances.get(link.to) else 0)
}

spec fn are_at_nodes(waiting: Visits, node_count: Int) -> Bool {
  every visit in waiting.items() { 0 <= visit.node < node_count }
}

// If the link is a shortcut, a visit is waiting that will take it.
spec fn is_covered(link: Link, distances: [i128], waiting: Visits) -> Bool {
  not is_shortcut(link, distances)
    or waiting.items().has(Visit { distance: distances.get(link.from) else 0, node: link.from })
}

spec fn Routes.rank(self, node: Int) -> Int { @depths.counts.get(node) else 0 }

spec fn Routes.is_before(self, first: Int, second: Int) -> Bool {
  0 <= first < @distances.size
    and 0 <= second < @distances.size
    and @distances[first] >= 0
    and @rank(first) >= 0
    and (@distances[first] < @distances[second]
      or (@distances[first] == @distances[second] and @rank(first) < @rank(second)))
}

// A node is at its start, or else nearer by a link from a node that's before it.
pub spec fn Routes.is_forest(self, links: Links) -> Bool {
  @distances.size == links.node_count
    and @arrivals.size == links.node_count
    and @starts.size == links.node_count
    and @depths.counts.size == links.node_count
    and (every node in 0..links.node_count {
      0 <= @distances[node] <= @starts[node] and @rank(node) >= 0
    })
    and every node in 0..links.node_count {
      if @arrivals[node] is some(index) {
        index < links.all.size
          and links.all[index].to == node
          and @is_before(links.all[index].from, node)
          and @distances[links.all[index].from] + links.all[index].length <= @distances[node]
          and @distances[node] < @starts[node]
      } else {
        @distances[node] == @starts[node]
      }
    }
}

pub spec fn Routes.route(self, end: Int, links: Links) -> [Int] {
  decreases (max(@distances.get(end) else 0, 0), max(@rank(end), 0))

  if 0 <= end < @arrivals.size
      and @arrivals[end] is some(index)
      and index < links.all.size
      and @is_before(links.all[index].from, end) {
    @route(links.all[index].from, links) + [Int(index)]
  } else {
    []
  }
}

// Where a walk along these links begins.
pub spec fn origin_of(all: [Link], walk: [Int], end: Int) -> Int {
  if walk.size > 0 and 0 <= walk[0] < all.size { all[walk[0]].from } else { end }
}

// Each link leads to the next, and the last one leads to `end`.
pub spec fn is_walk(all: [Link], walk: [Int], end: Int) -> Bool {
  (every index in walk { 0 <= index < all.size })
    and (every at in 1..walk.size { all[walk[at - 1]].to == all[walk[at]].from })
    and (walk.size == 0 or all[walk[walk.size - 1]].to == end)
}

pub spec fn length_of(all: [Link], walk: [Int]) -> Int {
  walk.sum(index => all.get(index)?.length else 0)
}

// A route begins at a node that's at its start, and goes through others that aren't, once each.
pub proof fn route_is_real(routes: Routes, links: Links, end: Int) {
  require routes.are_shortest(links), 0 <= end < links.node_count

  spec route = routes.route(end, links)
  spec origin = origin_of(links.all, route, end)

  claim is_walk(links.all, route, end) and 0 <= origin < links.node_count
  claim routes.distances[origin] == routes.starts[origin]
  claim routes.distances[end] == routes.starts[origin] + length_of(links.all, route)
  claim routes.distances[origin] <= routes.distances[end]
  claim every index in route {
    routes.distances[links.all[index].to] < routes.starts[links.all[index].to]
  }

  claim every index in route {
    links.all[index].to == end or routes.is_before(links.all[index].to, end)
  }

  claim every at in 0..route.size {
    every before in 0..at { links.all[route[before]].to != links.all[route[at]].to }
  }

  decreases (routes.distances[end], routes.rank(end))

  if routes.arrivals[end] is some(index) { route_is_real(routes, links, links.all[index].from) }
}

// Amounts that grow by no more than each link's length, in some parts of a unit, grow by no more
// than a whole walk's.
pub proof fn walk_limits_growth(all: [Link], walk: [Int], end: Int, amounts: [Int], parts: Int) {
  require is_walk(all, walk, end)
  require every link in all {
    (amounts.get(link.to) else 0) <= (amounts.get(link.from) else 0) + link.length * parts
  }

  claim (amounts.get(end) else 0)
    <= (amounts.get(origin_of(all, walk, end)) else 0) + length_of(all, walk) * parts

  if walk.size > 0 {
    spec last = all[walk[walk.size - 1]]
    spec rest = walk[..walk.size - 1]
    walk_limits_growth(all, rest, last.from, amounts, parts)
  }
}
