fn links(node_count: Size, all: [(Int, Int, i128)]) -> Links {
  Links(node_count, all.map(((from, to, length)) => Link { from, to, length }))
}

test "a route begins wherever is nearest, and may take more links to be shorter" {
  roads = links(5, [(0, 2, 9), (0, 1, 3), (1, 2, 4), (2, 3, 5), (4, 0, 0)])
  routes = roads.shortest_routes([1, unreached, 20, 12, unreached])
  expect routes.distances == [1, 4, 8, 12, unreached]
  expect routes.route_to(2, roads) == [1, 2]
  expect routes.route_to(each(0, 3, 4), roads) == []
}

test "a route doesn't go round a loop that has no length" {
  roads = links(3, [(0, 1, 0), (1, 1, 0), (1, 2, 0), (2, 1, 0), (2, 0, 0)])
  expect roads.shortest_routes([0, 5, 5]).route_to(2, roads) == [0, 2]
}

test "a route that's too long to measure doesn't count" {
  roads = links(3, [(0, 1, unreached - 2), (1, 2, unreached)])
  expect roads.shortest_routes([1, unreached, unreached]).distances == [1, unreached - 1, unreached]
}
