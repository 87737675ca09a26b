// Worked examples of planning a timetable.
import pace { Clash, FixedStart, Fraction, Goal, Plan }
import sim
import tasks
import ../bench/listings { for_goal, sign_of }
import ../bench/requests { edges_of, fixed_at, planned }

const tram = edges_of([(0, 1, 12, 0), (1, 0, 13, 2), (0, 0, 10, 1)])

fn clash_of(outcome: Plan) -> Clash {
  :clash(found) = outcome else panic("expected a clash")
  found
}

fn listed(count: Size, time_of: fn(Int) -> Fraction?) -> Text {
  List.filled_by(count, index => time_of(index).map(time => "{time}") else "none").join(" ")
}

test "the tram has time to spare at a longer period" {
  found = planned(2, tram, Fraction(15))
  expect found.period == Fraction(15)
  expect listed(2, node => found.offset(node)) == "0 12"
  expect listed(2, node => found.latest_offset(node)) == "none none"
  expect listed(3, edge => found.slack(edge)) == "0 5 5"
  expect listed(3, edge => found.margin(edge)) == "5 5 5"
  expect found.critical_edges == []
}

test "the tram can run at its own period" {
  found = planned(2, tram, Fraction(25, 2))
  expect listed(2, node => found.offset(node)) == "0 12"
  expect listed(3, edge => found.slack(edge)) == "0 0 5/2"
  expect listed(3, edge => found.margin(edge)) == "0 0 5/2"
  expect found.critical_edges == [0, 1]
}

test "a period that can't be met is reported before a clash" {
  for fixed in [List<FixedStart>(), [fixed_at(1, 10)]] {
    expect pace.plan(2, tram, Fraction(12), fixed: fixed) is :period_not_met(needed, [0, 1])
      and needed == Fraction(25, 2)
  }
}

test "a late fixed start pushes the other nodes" {
  found = planned(2, tram, Fraction(15), fixed: [fixed_at(1, 20)])
  expect listed(2, node => found.offset(node)) == "3 20"
  expect listed(2, node => found.latest_offset(node)) == "8 20"
  expect listed(3, edge => found.slack(edge)) == "5 0 5"
  expect listed(3, edge => found.margin(edge)) == "5 5 5"
  expect found.start(0, 2) == Fraction(33)
}

test "a node can be fixed at its earliest" {
  found = planned(2, tram, Fraction(15), fixed: [fixed_at(1, 12)])
  expect listed(2, node => found.offset(node)) == "0 12"
  expect listed(2, node => found.latest_offset(node)) == "0 12"
  expect listed(3, edge => found.margin(edge)) == "0 5 5"
  expect found.critical_edges == [0]
}

test "a clash shows the chain, and how far it pushes" {
  period = Fraction(15)
  expect clash_of(pace.plan(2, tram, period, fixed: [fixed_at(0, 5), fixed_at(1, 15)]))
    == Clash { chain: [0], node: 1, excess: Fraction(2) }
  expect clash_of(pace.plan(2, tram, period, fixed: [fixed_at(1, 10)]))
    == Clash { chain: [0], node: 1, excess: Fraction(2) }
  expect clash_of(pace.plan(2, tram, period, fixed: [fixed_at(0, 0), fixed_at(1, 20)]))
    == Clash { chain: [1], node: 0, excess: Fraction(3) }
}

test "two loops that tie are both critical, but not the edge between them" {
  edges = edges_of([
    (0, 1, 4, 0),
    (1, 0, 6, 1),
    (2, 3, 7, 0),
    (3, 2, 13, 2),
    (1, 2, 3, 0),
    (3, 0, 1, 2),
    (3, 4, 2, 0),
  ])

  found = planned(5, edges, Fraction(10))
  expect listed(5, node => found.offset(node)) == "0 4 7 14 16"
  expect listed(7, edge => found.slack(edge)) == "0 0 0 0 0 5 0"
  expect listed(7, edge => found.margin(edge)) == "0 0 0 0 5 5 none"
  expect found.critical_edges == [0, 1, 2, 3]
}

const unconstrained = edges_of([(0, 1, 5, 0), (1, 0, -8, 0), (1, 2, 9, 1)])

test "an unconstrained graph has a timetable at a negative period" {
  found = planned(4, unconstrained, Fraction(-1))
  expect listed(4, node => found.offset(node)) == "0 5 15 0"
  expect listed(3, edge => found.margin(edge)) == "3 3 none"
}

test "an unconstrained graph keeps a fixed start" {
  found = planned(4, unconstrained, Fraction(7, 2), fixed: [fixed_at(2, 12)])
  expect listed(4, node => found.offset(node)) == "0 5 12 0"
  expect listed(4, node => found.latest_offset(node)) == "3/2 13/2 12 none"
  expect listed(3, edge => found.slack(edge)) == "0 3 3/2"
  expect listed(3, edge => found.margin(edge)) == "3/2 3 3/2"
}

test "for the lowest ratio, each edge is a deadline" {
  found = planned(2, tram, Fraction(8), :lowest, [fixed_at(0, 4)])
  expect listed(2, node => found.offset(node)) == "4 7"
  expect listed(2, node => found.latest_offset(node)) == "4 16"
  expect listed(3, edge => found.slack(edge)) == "9 0 2"
  expect listed(3, edge => found.margin(edge)) == "9 9 2"

  expect clash_of(pace.plan(2, tram, Fraction(8), :lowest, [fixed_at(0, 4), fixed_at(1, 20)]))
    == Clash { chain: [0], node: 0, excess: Fraction(4) }
  expect pace.plan(2, tram, Fraction(11), :lowest) is :period_not_met(allowed, [2])
    and allowed == Fraction(10)
}

// It leads from node 0 to node 3, though its edges aren't listed in that order.
const chain = edges_of([(1, 2, 9, 1), (0, 1, 4, 0), (2, 3, 6, 0)])

test "a clash's chain is listed in the edges' own direction, for either goal" {
  fixed = [fixed_at(0, 2), fixed_at(3, 15)]
  expect clash_of(pace.plan(4, chain, Fraction(7, 2), :highest, fixed))
    == Clash { chain: [1, 0, 2], node: 3, excess: Fraction(5, 2) }
  expect clash_of(pace.plan(4, for_goal(:lowest, chain), Fraction(-7, 2), :lowest, fixed))
    == Clash { chain: [2, 0, 1], node: 3, excess: Fraction(5, 2) }
}

test "the edges between two fixed starts all count the same spare time" {
  found = planned(4, chain, Fraction(7, 2), fixed: [fixed_at(0, 2), fixed_at(3, 18)])
  expect listed(4, node => found.offset(node)) == "2 6 23/2 18"
  expect listed(4, node => found.latest_offset(node)) == "2 13/2 12 18"
  expect listed(3, edge => found.slack(edge)) == "0 0 1/2"
  expect listed(3, edge => found.margin(edge)) == "1/2 1/2 1/2"
  expect found.critical_edges == []
  expect listed(4, node => found.start(node, -3)) == "-17/2 -9/2 1 15/2"
}

test "fixed starts can make edges critical, though there's no loop" {
  found = planned(4, chain, Fraction(3), fixed: [fixed_at(0, 2), fixed_at(3, 18)])
  expect listed(4, node => found.offset(node)) == "2 6 12 18"
  expect listed(4, node => found.latest_offset(node)) == "2 6 12 18"
  expect listed(3, edge => found.margin(edge)) == "0 0 0"
  expect found.critical_edges == [0, 1, 2]
}

// The first search's offsets break an edge at this period, so `plan` has to search again.
test "a period can be larger in size than all the durations together" {
  goal = each(Goal.all)
  found = planned(4, for_goal(goal, chain), Fraction(-100 * sign_of(goal)), goal)
  expect listed(4, node => found.offset(node)) == "0 4 113 119"
  expect listed(4, node => found.latest_offset(node)) == "none none none none"
  expect listed(3, edge => found.margin(edge)) == "none none none"
  expect found.offsets_in_steps(25) == [0, 25, 150, 175]
}

test "a deadlock is reported before a clash, but after a refusal" {
  edges = edges_of([(0, 1, 12, 0), (1, 0, 13, 0)])
  period = Fraction(100)
  expect pace.plan(2, edges, period, fixed: [fixed_at(1, 10)]) is :deadlock([0, 1])
  expect pace.plan(2, edges, period, fixed: [fixed_at(2, 0)]) fails :no_such_node(0)
  expect pace.plan(2, edges, period, fixed: [fixed_at(1, -1)]) fails :negative_start(0)
  twice = [fixed_at(1, 10), fixed_at(1, 10)]
  expect pace.plan(2, edges, period, fixed: twice) fails :fixed_twice(1)
}

expect pace.plan(0, [], Fraction(0), each(Goal.all)) is :planned(_)

test "asking about a missing node or edge panics" {
  sim.allow_panics(5)
  found = planned(2, tram, Fraction(15))
  expect tasks.isolated(() => found.offset(2)) fails tasks.StopReport { .. }
  expect tasks.isolated(() => found.latest_offset(2)) fails tasks.StopReport { .. }
  expect tasks.isolated(() => found.start(2, 0)) fails tasks.StopReport { .. }
  expect tasks.isolated(() => found.slack(3)) fails tasks.StopReport { .. }
  expect tasks.isolated(() => found.margin(3)) fails tasks.StopReport { .. }
}
