import sim
import tasks

fn edge(from: Int, to: Int, duration: Int, rounds: Int = 0) -> Edge {
  Edge { from, to, duration, rounds }
}

fn paced(node_count: Size, edges: [Edge], goal: Goal = :highest) -> Schedule {
  :paced(found) = solve(node_count, edges, goal) else panic("expected a schedule")
  found
}

fn offsets(found: Schedule, node_count: Size) -> Text {
  List.filled_by(node_count, node => "{found.offset(node)}").join(" ")
}

fn slack(found: Schedule, edge_count: Size) -> Text {
  List.filled_by(edge_count, index => "{found.slack(index)}").join(" ")
}

test "the slowest cycle sets the period, though another is longer" {
  edges = [edge(0, 1, 3), edge(1, 0, 4, 2), edge(1, 2, 5), edge(2, 0, 1, 3), edge(2, 2, 2, 1)]
  found = paced(3, edges)
  expect found.period == Fraction(7, 2) and found.cycle == [0, 1]
  expect offsets(found, 3) == "0 3 8"
  expect slack(found, 5) == "0 0 0 3/2 3/2"
  expect found.start(1, 3) == Fraction(27, 2) and found.start(1, -1) == Fraction(-1, 2)
}

test "nodes before, after and apart from the cycle get offsets too" {
  edges = [edge(0, 1, 10), edge(1, 1, 5, 2), edge(1, 2, 1, 1), edge(3, 3, 1, 1)]
  found = paced(5, edges)
  expect found.period == Fraction(5, 2) and found.cycle == [1]
  expect offsets(found, 5) == "0 10 17/2 0 0"
  expect slack(found, 4) == "0 0 0 3/2"
}

expect paced(2, [edge(0, 1, 1), edge(0, 1, 2), edge(1, 0, 2, 1)]).cycle == [1, 2]
expect paced(1, [edge(0, 0, 0, 4)]).period == Fraction(0)
expect paced(1, [edge(0, 0, -9, 2), edge(0, 0, -9, 1)]).period == Fraction(-9, 2)

test "a cycle that takes time and reaches back no rounds is a deadlock" {
  expect solve(1, [edge(0, 0, 1)]) is :deadlock([0])
  expect solve(3, [edge(2, 2, 99, 1), edge(0, 1, 5), edge(1, 0, -4)]) is :deadlock([1, 2])
}

test "a cycle that takes no time and reaches back no rounds limits nothing" {
  together = [edge(0, 1, 5), edge(1, 0, each(-5, -6))]
  expect solve(2, together) is :unconstrained
  expect paced(2, together + [edge(1, 0, 1, 4)]).period == Fraction(3, 2)
}

test "a graph without cycles is unconstrained" {
  expect solve(each(0, 3), []) is :unconstrained
  expect solve(3, [edge(0, 1, 5), edge(1, 2, 5, 1), edge(0, 2, 1)]) is :unconstrained
}

test "the lowest ratio treats each edge as a deadline" {
  edges = [edge(0, 1, 3), edge(1, 0, 4, 2), edge(1, 2, 5), edge(2, 0, 1, 5), edge(2, 2, 2, 1)]
  found = paced(3, edges, :lowest)
  expect found.period == Fraction(9, 5) and found.cycle == [0, 2, 3]
  expect offsets(found, 3) == "0 3 8"
  expect slack(found, 5) == "0 17/5 0 0 1/5"
}

test "for the lowest ratio, a deadlock is a deadline that has already passed" {
  expect solve(1, [edge(0, 0, -1), edge(0, 0, 3, 1)], :lowest) is :deadlock([0])
  expect paced(1, [edge(0, 0, 1), edge(0, 0, 3, 1)], :lowest).period == Fraction(3)
  expect solve(2, [edge(0, 1, -5, 1)], :lowest) is :unconstrained
}

test "a cycle can be a deadlock for one goal, and have time to spare for the other" {
  edges = [edge(0, 0, 5, 1), edge(2, 0, -4), edge(1, 2, 1), edge(0, 1, 2)]
  expect solve(3, edges, :lowest) is :deadlock([1, 3, 2])
  expect plan(3, edges, Fraction(5), :lowest) is :deadlock([1, 3, 2])

  found = paced(3, edges)
  expect found.period == Fraction(5) and found.cycle == [0]
  expect offsets(found, 3) == "0 2 3"
  expect slack(found, 4) == "0 1 0 0"
}

const negative_loop = [edge(0, 1, 3), edge(1, 0, -10, 2)]

test "at a negative period, earlier rounds start later" {
  found = paced(2, negative_loop, each(Goal.all))
  expect found.period == Fraction(-7, 2) and found.cycle == [0, 1]
  expect offsets(found, 2) == "0 3"
  expect found.start(0, -3) == Fraction(21, 2) and found.start(1, -3) == Fraction(27, 2)
}

test "asking a schedule about a missing node or edge panics" {
  sim.allow_panics(3)
  found = paced(2, negative_loop, each(Goal.all))
  expect tasks.isolated(() => found.offset(2)) fails tasks.StopReport { .. }
  expect tasks.isolated(() => found.start(2, 0)) fails tasks.StopReport { .. }
  expect tasks.isolated(() => found.slack(2)) fails tasks.StopReport { .. }
}

test "ratios that floats would confuse are told apart" {
  n = 1 << 61
  found = paced(2, [edge(0, 0, n + 1, n), edge(1, 1, n, n - 1)])
  expect found.period == Fraction(n, n - 1) and found.slack(0) == Fraction(1, n - 1)
}

expect solve(1, [edge(0, 1, 1)]) fails :no_such_node(0)

fn ticks_at(period: Fraction, ticks: [i128]) -> finding.Offsets {
  finding.Offsets { period, ticks }
}

test "a wrong finding fails its check" {
  edges = [edge(0, 1, 3), edge(1, 0, 4, 2), edge(1, 1, 1, 1), edge(0, 0, 0)]
  period = Fraction(7, 2)
  right = ticks_at(period, [0, 6])
  expect checked(:paced([0, 1], right), edges, :highest) is :paced(_)
  wrong = ticks_at(period, [0, each(5, 7)])
  expect checked(:paced([0, 1], wrong), edges, :highest) fails :broken_edge
  expect checked(:paced([0, 1], right), edges, :lowest) fails :broken_edge
  expect checked(:paced([2], ticks_at(Fraction(1), [0, 3])), edges, :highest) fails :broken_edge
  expect checked(:paced([2], right), edges, :highest) fails :wrong_period
  expect checked(:paced([3], right), edges, :highest) fails :no_rounds
  expect checked(:paced([0, 2], right), edges, :highest) fails :not_a_cycle
  expect checked(:deadlock([]), edges, :highest) fails :not_a_cycle
  expect checked(:deadlock([4]), edges, :highest) fails :not_a_cycle
  expect checked(:deadlock([each(2, 3)]), edges, :highest) fails :not_a_deadlock
  expect checked(:unconstrained(right), edges, :highest) fails :wrong_period

  goal = each(Goal.all)
  unreachable = input.unreachable_period(edges, goal)
  expect checked(:unconstrained(ticks_at(unreachable, [0, 3])), edges, goal) fails :broken_edge
}
