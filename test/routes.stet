// Times the search on rings and lines that are drawn at random, with durations that slope along
// them, to find any skips or order of edges that make its time grow with the square of the size.
import pace { Edge, Goal }
import random
import tasks
import ../bench/listings { Listing, for_goal }
import ../bench/requests { easier_in_steps, own_period, planned }
import ../bench/shapes

const node_count = 50_000
const step = 60

// The slowest takes under two seconds. With a sweep for every few stations, some take far longer.
const limits = tasks.Limits { cpu: :total(10s) }

fn main() -> u8 {
  for seed in 0..120 {
    var rng = random.new(seed)
    drawn = shapes.drawn_route(node_count, 3 + seed % 14, edit rng)
    (listing, goal) = (Listing.all[seed % 5], Goal.all[rng.below(2)])
    edges = for_goal(goal, listing.of(drawn))
    tasks.isolated(limits, () => publish(edges, goal)) catch problem {
      Log.line("route {seed}, {listing.name}, {goal.name}: {problem}")
      return 1
    }
  }

  0
}

// Finds the period, plans at the next one that's on the step, and asks for offsets on it too.
fn publish(edges: [Edge], goal: Goal) {
  period = easier_in_steps(own_period(node_count, edges, goal), goal, step, count: 1)
  found = planned(node_count, edges, period, goal)

  // The period may leave no room to round, and that has to be found as quickly.
  _ = found.offsets_in_steps(step) catch :cycle_not_met(_) { return }
}
