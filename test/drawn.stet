// Times the search on two kinds of graph that are drawn at random, to find any that makes its time
// grow with the square of the size. test/large.stet checks the answers on large graphs.
import pace { Edge, Goal }
import random
import ../bench/listings { Listing, for_goal }
import ../bench/requests { easier_in_steps, own_period, planned }
import ../bench/shapes
import ./timing { holds_within }

const step = 60

fn main() -> u8 {
  if check_deliveries() and check_slopes() { 0 } else { 1 }
}

// Here one long delay has to find its way along a line. The slowest takes under a second, and with
// a sweep for every few stations, it takes many.
fn check_deliveries() -> Bool {
  node_count = 30_000
  for seed in 0..100 {
    var rng = random.new(seed)
    edges = shapes.drawn_with_deliveries(node_count, edit rng)
    for goal in Goal.all {
      name = "deliveries {seed}, {goal.name}"
      if not holds_within(5s, name, () => pace.solve(node_count, edges, goal) is :paced(_)) {
        return false
      }
    }
  }

  true
}

// Here many cycles nearly tie, and the edges may be listed in any order. The slowest takes under
// two seconds, and with a sweep for every few stations, some take far longer.
fn check_slopes() -> Bool {
  node_count = 50_000
  for seed in 0..120 {
    var rng = random.new(seed)
    drawn = shapes.drawn_with_slopes(node_count, 3 + seed % 14, edit rng)
    (listing, goal) = (Listing.all[seed % 5], Goal.all[rng.below(2)])
    edges = for_goal(goal, listing.of(drawn))
    name = "slopes {seed}, {listing.name}, {goal.name}"
    if not holds_within(10s, name, () => is_answered(node_count, edges, goal)) { return false }
  }

  true
}

// Finds the period, plans at the next one that's on the step, and asks for offsets on it too.
fn is_answered(node_count: Size, edges: [Edge], goal: Goal) -> Bool {
  period = easier_in_steps(own_period(node_count, edges, goal), goal, step, count: 1)

  // The period may leave no room to round, and that has to be found as quickly.
  _ = planned(node_count, edges, period, goal).offsets_in_steps(step) catch problem {
    return problem is :cycle_not_met(_)
  }

  true
}
