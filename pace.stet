// Finds the cycle that sets the pace of a repeating process.

pub module

import ./fraction
import ./howard
import ./input
import ./schedule

pub type Edge = input.Edge
pub type Fraction = fraction.Fraction
pub type Goal = input.Goal
pub type GraphError = input.GraphError
pub type Schedule = schedule.Schedule

pub type Outcome =
  | paced(Schedule)
  | deadlock(List<Int>)  // The edges of a cycle that reaches back zero rounds and can't be met.
  | unconstrained        // No cycle limits the period.

// Finds the cycle with the highest or lowest ratio of duration to rounds, among nodes
// 0..node_count.
pub fn solve(node_count: Size, edges: [Edge], goal: Goal = :highest) -> Outcome fails GraphError
    uses nothing {
  input.validate(node_count, edges)
  match take howard.search(node_count, edges, goal) {
    :paced(cycle, offsets) => :paced(schedule.from_cycle(edges, goal, cycle, offsets))
    :deadlock(cycle) => :deadlock(cycle)
    :unconstrained => :unconstrained
  }
}
