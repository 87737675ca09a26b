// Finds the earliest offsets that keep the fixed starts, or a chain of edges that rules them out.

part proofs/earliest

import ./bounds { are_small, max_ticks }
import ./checks
import ./cycles { Candidate, is_path, meets_every_edge }
import ./finding { Offsets }
import ./fraction { Fraction }
import ./input { Edge, Goal }
import ./links { Links, Routes }
import ./pushes
import ./request { FixedStart, Request, floor_of }

// The edges of `chain` push `node` past its fixed time, by `excess`. They're listed in their own
// direction, so the node is at the chain's end, or for the lowest ratio, at its beginning. The push
// comes from the other end, at that node's fixed time, or at 0 if it has none.
pub data Clash { chain: List<Int>, node: Int, excess: Fraction }

internal spec fn Clash.is_true_of(self, asked: Request) -> Bool {
  source = pushes.source_of(asked.edges, @chain, asked.goal)
  gap = (floor_of(asked.fixed, @node) - floor_of(asked.fixed, source)) * asked.period.denominator
  push = pushes.push_along(asked.edges, @chain, asked.period, asked.goal)
  pushes.is_chain_to(asked.edges, @chain, @node, asked.goal)
    and (any start in asked.fixed { start.node == @node })
    and push > gap
    and @excess.is_ratio_of(push - gap, asked.period.denominator)
}

// Offsets that satisfy every edge at one period do at any easier one, even when they're rounded
// down to its ticks. That saves a second search, which could be much slower than the first. This is
// none if they don't fit, or if the period is even harder than `input.unreachable_period`.
pub fn reused(known: Offsets, edges: [Edge], period: Fraction, goal: Goal) -> List<i128>? {
  proved require input.is_well_formed(known.ticks.size, edges) and are_small(known.ticks)
  proved require bounds.has_small_ticks(edges, period)
  claim never panics
  claim terminates
  claim if result is some(offsets) {
    offsets.size == known.ticks.size
      and are_small(offsets)
      and meets_every_edge(edges, offsets, period, goal)
  }

  var offsets = List<i128>()
  for ticks in known.ticks {
    offset = try ticks.mul_div(period.denominator, known.period.denominator, :floor)
    if offset >= max_ticks { return none }
    offsets.push(offset)
  }

  // At a harder period they may break an edge, and this is what finds that out.
  _ = checks.slack_ticks(edges, offsets, period, goal) catch _ { return none }
  offsets
}

// `base` is any offsets that satisfy every edge. They're put off until no node is before its fixed
// time. Each node can then come forward by its own lead, or by another's plus the slack between
// them, whichever is least. No slack is negative, so those are shortest routes.
pub fn with_fixed_starts(
  edges: [Edge],
  period: Fraction,
  goal: Goal,
  fixed: [FixedStart],
  base: [i128],
) -> List<i128> fails Clash {
  spec asked = Request { node_count: base.size, edges, period, goal, fixed }

  proved require request.is_valid(base.size, edges, period, fixed)
  proved require pushes.can_link(edges, base, period, goal)
  claim never panics
  claim terminates
  claim if succeeds { asked.has_earliest(result) }

  // `fewest_extra_steps` in steps.stet plans its shortfalls at a period of 0. It needs this to show
  // that no node gets more than `max_extra_steps`, so that the offsets in steps can't overflow.
  claim if succeeds and period.numerator == 0 and period.denominator == 1 {
    every offset in result {
      offset <= request.latest_of(fixed) + pushes.total_push(edges, goal)
    }
  }

  claim if fails clash { clash.is_true_of(asked) }

  proof request.floors_are_bounded(base.size, edges, period, fixed)
  floors = floor_ticks(base.size, fixed, period)
  last_start = i128(request.last_start(fixed)) * period.denominator
  leads = List.filled_by(base.size, node => base[node] + last_start - floors[node])
  slack = pushes.forward(edges, base, period, goal)
  routes = slack.shortest_routes(leads)
  offsets = List.filled_by(base.size, node => base[node] + last_start - routes.distances[node])
  spec placed = Placement { asked, base, last_start, slack, routes, offsets }

  // Each offset is a floor plus one chain's push, so the limit on a request's size covers it.
  proof offsets_are_small(placed)

  for start in fixed {
    excess = offsets[start.node] - floors[start.node]
    if excess > 0 {
      route = routes.route_to(start.node, slack)
      proof route_is_clash(placed, start.node)
      fail Clash {
        chain: pushes.as_chain(route, goal),
        node: start.node,
        excess: Fraction(excess, period.denominator),
      }
    }
  }

  proof offsets_are_earliest(placed)
  proof offsets_are_within_push(placed)
  offsets
}

// The time that each node can't start before: its fixed time, or else 0.
fn floor_ticks(node_count: Size, fixed: [FixedStart], period: Fraction) -> List<i128> {
  proved require request.are_well_formed(node_count, fixed)
  claim never panics
  claim terminates
  claim result.size == node_count
  claim every node in 0..node_count { result[node] == floor_of(fixed, node) * period.denominator }

  var floors = List.filled(node_count, i128(0))
  for start in fixed { floors[start.node] = i128(start.offset) * period.denominator }

  floors
}

// A clash really does rule out every timetable.
pub proof fn clash_cannot_work(clash: Clash, asked: Request) {
  require asked.is_valid(), clash.is_true_of(asked)
  claim every other: Candidate { not asked.allows(other) } by {
    if asked.allows(other) {
      cycles.candidate_keeps_path(other, asked.edges, clash.chain, asked.period, asked.goal)
      request.keeps_floor(asked, other, asked.edges[clash.chain[0]].from)
      request.keeps_floor(asked, other, asked.edges[clash.chain[clash.chain.size - 1]].to)
    }
  }
}
