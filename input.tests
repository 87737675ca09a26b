const good = Edge { from: 0, to: 1, duration: -5, rounds: 1 }

test "a good graph is accepted, even an empty one" {
  validate(0, [])
  validate(2, [good, good])
}

test "an edge has to join two of the graph's nodes" {
  node = each(-1, 2, Int.max_value())
  expect validate(2, [good, Edge { ..good, from: node }]) fails :no_such_node(1)
  expect validate(2, [good, Edge { ..good, to: node }]) fails :no_such_node(1)
}

expect validate(2, [good, Edge { ..good, rounds: -1 }]) fails :negative_rounds(1)
expect validate((1 << 30) + 1, []) fails :too_many_items

test "the totals may reach the largest Int, and no further" {
  longest = Edge { ..good, duration: Int.max_value() - 5, rounds: Int.max_value() - 1 }
  validate(2, [good, longest])
  expect validate(2, [Edge { ..good, duration: -6 }, longest]) fails :totals_too_large
  expect validate(2, [Edge { ..good, rounds: 2 }, longest]) fails :totals_too_large
  expect validate(2, [Edge { ..good, duration: Int.min_value() }]) fails :totals_too_large
}

expect "{GraphError.no_such_node(3)}" == "edge 3 names a node that isn't in the graph"
expect "{GraphError.negative_rounds(0)}" == "edge 0 reaches back a negative number of rounds"
expect "{GraphError.too_many_items}" == "the graph has more than 2^30 nodes or edges"

expect "{GraphError.totals_too_large}"
  == "the graph's durations or its rounds add up to 2^63 or more"
