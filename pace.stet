// Finds the cycle that sets the pace of a repeating process, and plans one at a chosen pace.

pub module

import ./bounds
import ./checks
import ./cycles { Candidate, beats, begins_at_lowest, is_cycle, is_deadlock, is_simple_cycle }
import ./earliest
import ./finding { Finding, Offsets }
import ./fraction
import ./howard
import ./input
import ./request { Request }
import ./schedule
import ./timetable

pub type Clash = earliest.Clash
pub type Edge = input.Edge
pub type FixedStart = request.FixedStart
pub type Fraction = fraction.Fraction
pub type Goal = input.Goal
pub type GraphError = input.GraphError
pub type PlanError = request.PlanError
pub type Schedule = schedule.Schedule
pub type StepError = timetable.StepError
pub type Timetable = timetable.Timetable

pub type Outcome =
  | paced(Schedule)
  | deadlock(List<Int>)  // The edges of a cycle that reaches back zero rounds and can't be met.
  | unconstrained        // No cycle limits the period.

// Finds the cycle with the highest or lowest ratio of duration to rounds, among nodes
// 0..node_count.
pub fn solve(node_count: Size, edges: [Edge], goal: Goal = :highest) -> Outcome fails GraphError
    uses nothing {
  // Every valid graph gets an answer.
  claim never panics
  claim terminates
  claim succeeds
    == (input.is_well_formed(node_count, edges) and input.is_within_limits(node_count, edges))
  claim if succeeds and result is :paced(found) {
    found.has_period_of_cycle(edges) and found.satisfies(edges, goal) and found.has_tight_cycle()
  }

  claim if succeeds and result is :paced(found) {
    every cycle: [Int] {
      if is_cycle(edges, cycle) { not beats(edges, cycle, found.period, goal) }
    }
  }

  claim if succeeds and result is :paced(found) {
    found.has_earliest_offsets(node_count, edges, goal) and found.has_small_numbers()
  }

  claim if succeeds and result is :paced(found) {
    is_simple_cycle(edges, found.cycle) and begins_at_lowest(found.cycle)
  }

  claim if succeeds and result is :deadlock(cycle) {
    is_deadlock(edges, cycle, goal) and is_simple_cycle(edges, cycle) and begins_at_lowest(cycle)
  }

  claim if succeeds and result is :unconstrained { cycles.is_unconstrained(edges, goal) }

  // A deadlock is never missed, and no limit is made up for a graph without cycles.
  claim if succeeds and any cycle: [Int] { is_deadlock(edges, cycle, goal) } {
    result is :deadlock(_)
  }

  claim if succeeds and every path: [Int] { not is_cycle(edges, path) } { result is :unconstrained }

  claim if fails problem { problem.is_true_of(node_count, edges) }

  input.validate(node_count, edges)
  answer = howard.search(node_count, edges, goal)
  proof if answer is :paced(cycle, _) | :deadlock(cycle) {
    cycles.totals_fit(node_count, edges, cycle)
  }

  checked(answer, edges, goal) catch flaw {
    panic("the search's answer failed its check: {flaw.name}")
  }
}

fn checked(take answer: Finding, edges: [Edge], goal: Goal) -> Outcome fails checks.Flaw {
  proved require if answer is :paced(cycle, _) | :deadlock(cycle) {
    checks.can_add_up(edges, cycle)
  }

  proved require if answer is :paced(_, offsets) | :unconstrained(offsets) {
    checks.can_measure(edges, offsets.ticks, offsets.period)
  }

  claim never panics

  match take answer {
    :paced(cycle, offsets) => {
      found = schedule.from_cycle(edges, goal, cycle, offsets)
      proof schedule.is_best(found, edges, goal)
      :paced(found)
    }
    :deadlock(cycle) => {
      checks.deadlock(edges, cycle, goal)
      :deadlock(cycle)
    }
    :unconstrained(offsets) => {
      checks.unconstrained(edges, offsets, goal)
      :unconstrained
    }
  }
}

pub type Plan =
  | planned(Timetable)
  | deadlock(List<Int>)
  | period_not_met(Fraction, List<Int>)  // The period and the cycle that `solve` gives.
  | clash(Clash)

// Plans the earliest timetable that has this period and keeps these fixed starts, or shows what
// rules one out.
pub fn plan(
  node_count: Size,
  edges: [Edge],
  period: Fraction,
  goal: Goal = :highest,
  fixed: [FixedStart] = [],
) -> Plan fails PlanError uses nothing {
  spec asked = Request { node_count, edges, period, goal, fixed }

  // Every valid request gets an answer, and it's a timetable exactly when one works.
  claim never panics
  claim terminates
  claim succeeds == asked.is_valid()
  claim if succeeds {
    (result is :planned(_)) == any other: Candidate { asked.allows(other) }
  }

  // timetable.stet says what a Timetable's methods return, in terms of what was asked.
  claim if succeeds and result is :planned(found) { found.asked == asked }

  claim if succeeds and result is :deadlock(cycle) {
    is_deadlock(edges, cycle, goal) and is_simple_cycle(edges, cycle) and begins_at_lowest(cycle)
  }

  claim if succeeds and result is :period_not_met(ratio, cycle) {
    finding.is_period_of(ratio, edges, cycle)
      and finding.is_beyond(ratio, period, goal)
      and cycles.is_unbeaten(edges, ratio, goal)
      and is_simple_cycle(edges, cycle)
      and begins_at_lowest(cycle)
  }

  // A clash isn't reported in place of a deadlock or a period that can't be met.
  claim if succeeds and result is :clash(clash) {
    clash.is_true_of(asked) and cycles.is_unbeaten(edges, period, goal)
  }

  claim if fails problem { problem.is_true_of(node_count, edges, period, fixed) }

  request.validate(node_count, edges, period, fixed)
  answer = howard.search(node_count, edges, goal)
  proof finding.settles_period(answer, node_count, edges, period, goal)
  match answer {
    :deadlock(cycle) => {
      proof cycles.beaten_period_cannot_work(edges, cycle, period, goal)
      :deadlock(cycle)
    }
    :paced(cycle, best) if rules_out(best.period, period, goal) => {
      proof cycles.beaten_period_cannot_work(edges, cycle, period, goal)
      proof cycles.offsets_limit_every_cycle(edges, best.ticks, best.period, goal)
      :period_not_met(best.period, cycle)
    }
    :paced(_, known) | :unconstrained(known) => plan_from(known, edges, period, goal, fixed)
  }
}

fn rules_out(ratio: Fraction, period: Fraction, goal: Goal) -> Bool {
  claim result == finding.is_beyond(ratio, period, goal)

  match goal {
    :highest => period.is_less_than(ratio)
    :lowest => ratio.is_less_than(period)
  }
}

// Plans at a period that no cycle beats, given the offsets that the search ended with.
fn plan_from(
  known: Offsets,
  edges: [Edge],
  period: Fraction,
  goal: Goal,
  fixed: [FixedStart],
) -> Plan {
  spec asked = Request { node_count: known.ticks.size, edges, period, goal, fixed }

  proved require asked.is_valid() and bounds.are_small(known.ticks)
  proved require cycles.is_unbeaten(edges, period, goal)
  claim never panics
  claim terminates
  claim match result {
    :planned(found) => found.asked == asked and any other: Candidate { asked.allows(other) }
    :clash(clash) => clash.is_true_of(asked) and every other: Candidate { not asked.allows(other) }
    else => false
  }

  proof bounds.chosen_period_leaves_room(known.ticks.size, edges, period)
  base = earliest.reused(known, edges, period, goal)
    else howard.offsets_at(known.ticks.size, edges, period, goal)
  offsets = earliest.with_fixed_starts(edges, period, goal, fixed, base) catch clash {
    proof earliest.clash_cannot_work(clash, asked)
    return :clash(clash)
  }

  proof request.earliest_work(asked, offsets)
  :planned(Timetable(edges, period, goal, fixed, offsets))
}
