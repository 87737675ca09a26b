// Times the search on long lines that are drawn at random, to find any route that makes it take a
// sweep for every few stations. test/large.stet checks the answers on large graphs.
import pace { Goal }
import random
import ../bench/shapes

const node_count = 30_000

// The slowest line takes under a second. With a sweep for every few stations, it takes many.
const time_limit = 5s

fn main() -> u8 {
  for seed in 0..100 {
    var rng = random.new(seed)
    edges = shapes.drawn_line(node_count, edit rng)
    for goal in Goal.all {
      start = Clock.monotonic()
      is_paced = pace.solve(node_count, edges, goal) is :paced(_)
      taken = Clock.monotonic() - start
      if not is_paced or taken > time_limit {
        Log.line("line {seed}: {if is_paced { "a" } else { "no" }} {goal.name} ratio in {taken}")
        return 1
      }
    }
  }

  0
}
