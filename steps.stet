// A timetable's offsets in steps of a whole size, such as whole minutes.
//
// Rounding up can break an edge, if it moves the leader further than the follower. So each edge
// says how many more steps its follower has to be put off than its leader. Those *shortfalls* make
// a graph with no rounds, whose own earliest offsets are the fewest *extra steps* to put each node
// off by, after rounding it up.

part of timetable

// The graph of shortfalls is searched and planned just as a caller's graph is.
import ./earliest
import ./howard

// An Int is the index of the fixed start that's at fault, and a list holds the indexes of edges.
// The last two cases mean that no offsets on the step work.
pub type StepError =
  | step_below_one
  | period_off_step
  | start_off_step(Int)
  | cycle_not_met(List<Int>)      // No offsets on the step keep all of this cycle's edges.
  | start_pushed(Int, List<Int>)  // On the step, this chain pushes the fixed start past its time.

pub StepError is Shown {
  fn text(self) -> Text {
    match self {
      :step_below_one => "the step is below 1"
      :period_off_step => "the period isn't a multiple of the step"
      :start_off_step(index) => "fixed start {index} isn't a multiple of the step"
      :cycle_not_met(cycle) => "at this step and period, the cycle of edges {cycle} can't be kept"
      :start_pushed(index, chain) =>
        "at this step, edges {chain} push fixed start {index} past its time"
    }
  }
}

// The earliest offsets that work and are all multiples of the step. Each is the node's offset
// rounded up, unless an edge needs it to be later.
pub fn Timetable.offsets_in_steps(self, step: Int) -> List<i128> fails StepError uses nothing {
  claim never panics
  claim terminates
  claim succeeds == (@asked.fits_step(step) and @asked.allows_step(step))
  claim if succeeds { @asked.has_earliest_on(step, result) }
  claim if succeeds {
    every node, offset in result { offset >= @offset_ticks[node] }
  }

  // If the exact offsets still work when they're just rounded up, then that's the answer.
  claim if succeeds {
    every plain: Candidate {
      if @is_rounded_to(plain, step) and @asked.allows(plain) {
        every node, offset in result { offset == plain.offset(node) }
      }
    }
  }

  claim if fails problem { problem.is_true_of(self, step) }

  if step < 1 { fail :step_below_one }
  if @period.denominator != 1 or @period.numerator % step != 0 { fail :period_off_step }

  // The period is a whole number, so from here on a tick is one of the durations' own units.
  if @fixed_nodes.find_where(node => @offset_ticks[node] % step != 0) is some(index) {
    fail :start_off_step(index)
  }

  rounded = @offset_ticks.map(offset => steps_to_cover(offset, step))
  shortfalls = @backward_links.all.map(link => @shortfall(link, rounded, step))
  spec rounding = Rounding { found: self, step, rounded, shortfalls }
  prove rounding.is_right()
  extras = fewest_extra_steps(rounded.size, shortfalls, @goal, @fixed_nodes) catch problem {
    proof fault_is_real(rounding, problem)
    proof fault_rules_out_step(self, problem, step)
    fail problem
  }

  proof extras_fit(rounding, extras)
  offsets = List.filled_by(rounded.size, node => (rounded[node] + extras[node]) * step)
  proof extras_are_earliest(rounding, extras, offsets)
  proof plain_rounding_is_earliest(self, step, offsets)
  offsets
}

internal spec fn Timetable.is_rounded_to(self, other: Candidate, step: Int) -> Bool {
  other.is_on_step(step)
    and every node, exact in @offset_ticks { exact <= other.offset(node) < exact + step }
}

internal spec fn StepError.is_true_of(self, found: Timetable, step: Int) -> Bool {
  asked = found.asked
  match self {
    :step_below_one => step < 1
    :period_off_step =>
      step >= 1 and (asked.period.denominator != 1 or asked.period.numerator % step != 0)
    :start_off_step(index) =>
      step >= 1 and asked.fixed.get(index) is some(start) and start.offset % step != 0
    :cycle_not_met(cycle) => asked.fits_step(step)
      and cycles.is_simple_cycle(asked.edges, cycle)
      and cycles.begins_at_lowest(cycle)
      and every other: Candidate {
        if other.is_on_step(step) { not asked.keeps_path(other, cycle) }
      }
    :start_pushed(index, chain) => asked.fits_step(step)
      and asked.fixed.get(index) is some(start)
      and pushes.is_chain_to(asked.edges, chain, start.node, asked.goal)
      and every other: Candidate {
        source = pushes.source_of(asked.edges, chain, asked.goal)
        if other.is_on_step(step)
            and other.offset(source) >= (found.offset_ticks.get(source) else 0)
            and asked.keeps_path(other, chain) {
          other.offset(start.node) > start.offset
        }
      }
  }
}

fn steps_to_cover(time: i128, step: Int) -> i128 {
  require step > 0
  claim (result - 1) * step < time <= result * step

  time.div_round(step, :ceiling) else never
}

// No shortfall is over one step, and a graph has at most this many edges to add them up along.
const max_extra_steps = 1 << 30

// An edge in the same direction as the caller's, which makes up for what rounding took from it.
fn Timetable.shortfall(self, link: Link, rounded: [i128], step: Int) -> Edge {
  proved require @is_rounded(rounded, step) and link.length >= 0
  proved require 0 <= link.from < rounded.size and 0 <= link.to < rounded.size
  claim never panics
  claim @is_shortfall(result, link, rounded, step)

  Link { from: follower, to: leader, length: slack } = link
  leader_moved = rounded[leader] * step - @offset_ticks[leader]
  follower_moved = rounded[follower] * step - @offset_ticks[follower]

  // Extra steps could use no more slack than this, and the rest might be too large for the search.
  usable_slack = min(slack, i128(max_extra_steps + 1) * step)
  steps = Int(steps_to_cover(leader_moved - follower_moved - usable_slack, step))
  pushes.edge_between(leader, follower, steps, @goal)
}

// The fewest steps to put off each node that make up every shortfall, and move no fixed node.
fn fewest_extra_steps(
  node_count: Size,
  shortfalls: [Edge],
  goal: Goal,
  fixed_nodes: [Int],
) -> List<i128> fails StepError {
  spec graph = Shortfalls { node_count, edges: shortfalls, goal, fixed_nodes }

  proved require graph.is_valid()
  claim never panics
  claim terminates
  claim if succeeds { graph.has_fewest(result) }
  claim if fails problem { graph.has_fault(problem) }

  if not shortfalls.any(edge => pushes.has_push(edge, goal)) { return List.filled(node_count, 0) }
  proof totals_are_small(shortfalls, goal)
  base = match howard.search(node_count, shortfalls, goal) {
    :unconstrained(offsets) => offsets.ticks
    :deadlock(cycle) => {
      proof deadlock_is_fault(graph, cycle)
      fail :cycle_not_met(cycle)
    }
    :paced(_, _) => panic("no shortfall reaches back a round")
  }

  (period, unmoved) = (Fraction(0), fixed_nodes.map(node => FixedStart { node, offset: 0 }))
  spec asked = Request { node_count, edges: shortfalls, period, goal, fixed: unmoved }
  prove graph.is_asked_by(asked)
  proof can_be_planned(graph, asked)
  extras = earliest.with_fixed_starts(shortfalls, period, goal, unmoved, base) catch clash {
    index = fixed_nodes.find(clash.node) else panic("a clash is at a fixed node")
    proof clash_is_fault(graph, asked, clash)
    fail :start_pushed(index, clash.chain)
  }

  proof earliest_are_fewest(graph, asked, extras)
  extras
}
