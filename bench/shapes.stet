// Large graphs of several shapes, none of which has a deadlock.
import pace { Edge }
import random { Rng }

pub type Shape =
  | ring
  | line
  | backlog
  | kanban
  | hub
  | stages
  | shop
  | grid
  | tangle
  | hidden
  | ramp
  | fine_ramp
  | ridge
  | acyclic

// Builds a graph on this many nodes. The nodes and edges are shuffled, so that their numbers
// don't help the search.
pub fn Shape.edges(self, node_count: Size) -> List<Edge> {
  var rng = random.new(1)
  var edges = match self {
    :ring => ring(node_count, edit rng)
    :line => line(node_count, edit rng)
    :backlog => backlog(node_count)
    :kanban => kanban(node_count)
    :hub => hub(node_count)
    :stages => stages(node_count, edit rng)
    :shop => shop(node_count, edit rng)
    :grid => grid(node_count, edit rng)
    :tangle => tangle(node_count, edit rng)
    :hidden => hidden(node_count, edit rng)
    :ramp => ramp(node_count)
    :fine_ramp => fine_ramp(node_count)
    :ridge => ridge(node_count, edit rng)
    :acyclic => tangle(node_count, edit rng).filter(edge => edge.from < edge.to)
  }

  var names = List.filled_by(node_count, node => node)
  rng.shuffle(edit names)
  rng.shuffle(edit edges)
  edges.map(edge => Edge { ..edge, from: names[edge.from], to: names[edge.to] })
}

fn timed(from: Int, to: Int, rounds: Int, edit rng: Rng) -> Edge {
  Edge { from, to, duration: rng.between(1, 1000), rounds }
}

// One long cycle, with a carrier at every hundredth station.
fn ring(n: Size, edit rng: Rng) -> List<Edge> {
  List.filled_by(n, at => timed(at, (at + 1) % n, Int(at % 100 == 0), edit rng))
}

// A production line whose stations are blocked when the buffer after them is full.
fn line(n: Size, edit rng: Rng) -> List<Edge> {
  var edges = List<Edge>()
  for at in 1..n {
    edges.push(timed(at - 1, at, 0, edit rng))
    edges.push(timed(at, at, 1, edit rng))
    edges.push(timed(at, at - 1, rng.between(1, 3), edit rng))
  }

  edges
}

// A chain of jobs that can't wait long for each other. The last is held up by a late delivery,
// and that delay has to travel all the way back, against the direction of the work.
fn backlog(n: Size) -> List<Edge> {
  var edges: List<Edge> = [Edge { from: 0, to: 0, duration: 1, rounds: 1 }]
  for at in 1..n {
    edges.push(Edge { from: at - 1, to: at, duration: 1 })
    if at > 1 {
      edges.push(Edge { from: at, to: at - 1, duration: -1, rounds: 1 })
    }
  }

  edges.push(Edge { from: 0, to: n - 1, duration: 3 * n })
  edges
}

// A balanced line whose loops of cards overlap, with a late delivery near its end. That delay has
// to zigzag all the way back: three stations against the work, and then one with it.
fn kanban(n: Size) -> List<Edge> {
  var edges: List<Edge> = [Edge { from: 0, to: n - 3, duration: 3 * n }]
  for at in 1..n - 1 {
    edges.push(Edge { from: at, to: at + 1, duration: 1 })
    if at % 2 == 0 and at > 3 {
      edges.push(Edge { from: at, to: at - 3, duration: 1, rounds: 1 })
    }
  }

  edges
}

// A kanban line whose stations are all linked both ways with a hub, which is the last node. Each
// station that the late delivery reaches delays the hub a little more.
fn hub(n: Size) -> List<Edge> {
  var edges = kanban(n - 1)
  for at in 0..n - 1 {
    edges.push(Edge { from: at, to: n - 1, duration: 5 * (n - at) })
    edges.push(Edge { from: n - 1, to: at, duration: 0, rounds: 10 * n })
  }

  edges
}

// A long chain of small tangles, with no way back from one to the one before.
fn stages(n: Size, edit rng: Rng) -> List<Edge> {
  var edges = List<Edge>()
  for first in 0..n - 9 by 10 {
    for edge in tangle(10, edit rng) {
      edges.push(Edge { ..edge, from: first + edge.from, to: first + edge.to })
    }

    if first > 0 {
      for at in first..first + 10 { edges.push(timed(at - 10, at, 0, edit rng)) }
    }
  }

  edges
}

// A flow shop, where the same jobs pass through a row of machines in every round.
fn shop(n: Size, edit rng: Rng) -> List<Edge> {
  side = n.isqrt()
  var edges = List<Edge>()
  for at in 0..side * side {
    edges.push(timed(at, (at + side) % (side * side), Int(at + side >= side * side), edit rng))
    if at % side > 0 {
      edges.push(timed(at - 1, at, 0, edit rng))
      edges.push(Edge { from: at, to: at - 1, duration: 0, rounds: 1 })
    }
  }

  edges
}

// A square of junctions, each linked both ways with its neighbors.
fn grid(n: Size, edit rng: Rng) -> List<Edge> {
  side = n.isqrt()
  var edges = List<Edge>()
  for at in 0..side * side {
    for before in [if at % side > 0 { at - 1 } else { -1 }, at - side] {
      if before < 0 { continue }
      edges.push(timed(before, at, rng.between(0, 1), edit rng))
      edges.push(timed(at, before, rng.between(1, 2), edit rng))
    }
  }

  edges
}

// Four random edges for each node.
fn tangle(n: Size, edit rng: Rng) -> List<Edge> {
  List.filled_by(4 * n, _ => {
    (from, to) = (rng.below(n), rng.below(n))
    timed(from, to, rng.between(Int(from >= to), 3), edit rng)
  })
}

// The slowest cycle goes through every node, among random edges that are nearly as slow. Each node
// is shifted in time, which changes no cycle's ratio but hides which edges are the slow ones.
fn hidden(n: Size, edit rng: Rng) -> List<Edge> {
  shifts = List.filled_by(n, _ => rng.below(1000))
  List.filled_by(4 * n, index => {
    from = index % n
    to = if index < n { (from + 1) % n } else { rng.below(n) }
    duration = if index < n { 2000 + Int(index == 0) } else { 1999 - rng.below(10) }
    Edge { from, to, duration: duration + shifts[to] - shifts[from], rounds: 1 }
  })
}

// A chain that's linked both ways, where each link is a little slower than the one before.
pub fn ramp(n: Size) -> List<Edge> {
  var edges = List<Edge>()
  for at in 0..n - 1 {
    edges.push(Edge { from: at, to: at + 1, duration: at, rounds: 1 })
    edges.push(Edge { from: at + 1, to: at, duration: at, rounds: 1 })
  }

  edges
}

// A ramp whose links have ratios that differ only in the 24th decimal place.
fn fine_ramp(n: Size) -> List<Edge> {
  ramp(n).map(edge => Edge { ..edge, duration: -1, rounds: 1_000_000_000_000 + edge.duration })
}

// A chain that's slowest in the middle, so it doesn't help to start from either end. Time is moved
// from each link's one edge to its other, so it doesn't help to start from the longest edge.
fn ridge(n: Size, edit rng: Rng) -> List<Edge> {
  var edges = List<Edge>()
  for at in 0..n - 1 {
    (duration, moved) = (7 * min(at, n - at), rng.below(n))
    edges.push(Edge { from: at, to: at + 1, duration: duration + moved, rounds: 1 })
    edges.push(Edge { from: at + 1, to: at, duration: duration - moved, rounds: 2 })
  }

  edges
}

// A line that repeats a few random stations and links, with late deliveries to its ends or its
// middle. A delay may have to take any route through it. The last node makes the deliveries.
pub fn drawn_with_deliveries(n: Size, edit rng: Rng) -> List<Edge> {
  width = rng.between(1, 4)
  depot = n - 1
  var edges: List<Edge> = [Edge { from: depot, to: depot, duration: 5, rounds: 1 }]
  for _ in 0..rng.between(width + 1, 3 * width + 1) {
    (first, reach) = (rng.below(width), rng.between(-3 * width, 3 * width))
    (duration, rounds) = (rng.below(10), rng.between(Int(reach <= 0), 2))
    for from in first..depot by width {
      if 0 <= from + reach < depot {
        edges.push(Edge { from, to: from + reach, duration, rounds })
      }
    }
  }

  for _ in 0..rng.between(1, 2) {
    to = rng.below(3) * (depot - 10) / 2 + rng.below(10)
    edges.push(Edge { from: depot, to, duration: 100 * n })
  }

  edges
}

// One such line, whose delay zigzags so much that its period is only quick to find with a chase. On
// 200,000 nodes, its offsets in whole minutes put off nearly every node past its rounded offset.
pub fn zigzag(n: Size) -> List<Edge> {
  var rng = random.new(46)
  drawn_with_deliveries(n, edit rng)
}

// How the durations of one kind of edge change along a ring or a line.
type Slope = level | rising | falling | gentle | peaked | random

fn Slope.at(self, node: Int, n: Size, edit rng: Rng) -> Int {
  match self {
    :level => 0
    :rising => node
    :falling => n - node
    :gentle => 240 - 240 * node / n
    :peaked => min(node, n - node)
    :random => rng.below(240)
  }
}

// A one-way ring, a two-way ring or a two-way line, with a few kinds of edge that are listed kind
// by kind. Each kind skips its own number of stations, and most have the same slope.
pub fn drawn_with_slopes(n: Size, longest_skip: Int, edit rng: Rng) -> List<Edge> {
  is_ring = rng.chance(0.6)
  is_one_way = is_ring and rng.chance(0.6)
  width = if rng.chance(0.6) { 1 } else { rng.between(2, 4) }
  usual_slope = Slope.all[rng.below(Slope.all.size)]
  var edges = List<Edge>()
  for _ in 0..rng.between(width + 1, 3 * width + 1) {
    skip = rng.between(1, longest_skip) * if is_one_way or rng.chance(0.5) { 1 } else { -1 }
    rounds = if rng.chance(0.3) { skip.abs() } else { rng.between(Int(skip < 0), 2) }
    slope = if rng.chance(0.7) { usual_slope } else { Slope.all[rng.below(Slope.all.size)] }
    least = rng.between(1, 240)
    for from in rng.below(width)..n by width {
      to = from + skip
      if not (is_ring or 0 <= to < n) { continue }

      // Every lap of a ring reaches back a round, so there's no deadlock.
      edges.push(Edge {
        from,
        to: to.floor_mod(n),
        duration: least + slope.at(from, n, edit rng),
        rounds: max(rounds, Int(to >= n)),
      })
    }
  }

  edges
}
