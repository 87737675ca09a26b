// Any slower cycle gives the right answer in the end, so only a test sees that it's the slowest.
test "of the cycles that are found, the search goes on from the slowest" {
  edges = [
    Edge { from: 0, to: 0, duration: 9, rounds: 3 },
    Edge { from: 1, to: 1, duration: 7, rounds: 2 },
    Edge { from: 2, to: 2, duration: -8, rounds: 1 },
    Edge { from: 3, to: 3, duration: 1 },
  ]

  expect find_slowest(4, edges, [[0], [1], [2]]) == 1
  expect find_slowest(4, edges, [[2]]) == 0
  expect find_slowest(4, edges, [[0], [3], [1]]) == 1
}
