// Finds the earliest offsets that keep the fixed starts, or a chain of edges that rules them out.

import ./bounds { max_ticks }
import ./checks
import ./finding { Offsets }
import ./fraction { Fraction }
import ./input { Edge, Goal }
import ./pushes
import ./request { FixedStart }

// The edges of `chain` push `node` past its fixed time, by `excess`. They're listed in their own
// direction, so the node is at the chain's end, or for the lowest ratio, at its beginning. The push
// comes from the other end, at that node's fixed time, or at 0 if it has none.
pub data Clash { chain: List<Int>, node: Int, excess: Fraction }

// Offsets that satisfy every edge at one period do at any easier one, even when they're rounded
// down to its ticks. That saves a second search, which could be much slower than the first. This is
// none if they don't fit, or if the period is even harder than `input.unreachable_period`.
pub fn reused(known: Offsets, edges: [Edge], period: Fraction, goal: Goal) -> List<i128>? {
  var offsets = List<i128>()
  for ticks in known.ticks {
    offset = try ticks.mul_div(period.denominator, known.period.denominator, :floor)
    if offset >= max_ticks { return none }
    offsets.push(offset)
  }

  _ = checks.slack_ticks(edges, offsets, period, goal) catch _ { return none }
  offsets
}

// `base` is any offsets that satisfy every edge. They're put off until no node is before its fixed
// time. Each node can then come forward by its own lead, or by another's plus the slack between
// them, whichever is least. No slack is negative, so those are shortest routes.
pub fn with_fixed_starts(
  edges: [Edge],
  period: Fraction,
  goal: Goal,
  fixed: [FixedStart],
  base: [i128],
) -> List<i128> fails Clash {
  floors = floor_ticks(base.size, fixed, period)
  delay = i128(request.last_start(fixed)) * period.denominator
  leads = List.filled_by(base.size, node => base[node] + delay - floors[node])
  slack = pushes.forward(edges, base, period, goal)
  routes = slack.shortest_routes(leads)
  offsets = List.filled_by(base.size, node => base[node] + delay - routes.distances[node])

  for start in fixed {
    excess = offsets[start.node] - floors[start.node]
    if excess > 0 {
      route = routes.route_to(start.node, slack)
      fail Clash {
        chain: if goal == :highest { route } else { route.reversed() },
        node: start.node,
        excess: Fraction(excess, period.denominator),
      }
    }
  }

  offsets
}

// The time that each node can't start before: its fixed time, or else 0.
fn floor_ticks(node_count: Size, fixed: [FixedStart], period: Fraction) -> List<i128> {
  var floors = List.filled(node_count, i128(0))
  for start in fixed { floors[start.node] = i128(start.offset) * period.denominator }
  floors
}
