// Compares the package with a slow model, which lists every simple cycle and uses big integers.
import big { Integer }
import graph
import pace { Edge, Fraction, Goal, Schedule }
import random
import ../bench/listings { Listing }
import ../bench/shapes

data Totals { duration: Int, rounds: Int }

// The totals of every simple cycle, each found from its lowest node.
fn all_cycles(node_count: Size, edges: [Edge]) -> List<Totals> {
  var found = List<Totals>()
  for node in 0..node_count {
    extend_path(edges, [node], Totals { duration: 0, rounds: 0 }, edit found)
  }

  found
}

fn extend_path(edges: [Edge], path: [Int], totals: Totals, edit found: List<Totals>) {
  for edge in edges.filter(edge => edge.from == path.last()) {
    if edge.to < path[0] or path[1..].has(edge.to) { continue }
    longer = Totals {
      duration: totals.duration + edge.duration,
      rounds: totals.rounds + edge.rounds,
    }

    if edge.to == path[0] {
      found.push(longer)
    } else {
      extend_path(edges, path + [edge.to], longer, edit found)
    }
  }
}

// Expects a cycle that begins with its lowest edge and visits no node twice, and returns its
// totals.
fn totals_of(edges: [Edge], cycle: [Int]) -> Totals {
  expect cycle.first() == cycle.min()
  along = cycle.map(index => edges[index])
  expect along.size > 0 and Set.of(along.map(edge => edge.from)).size == along.size
  for at, edge in along { expect edge.to == along[(at + 1) % along.size].from }
  Totals { duration: along.sum(edge => edge.duration), rounds: along.sum(edge => edge.rounds) }
}

// A fraction times the period's denominator, which has to be a whole number.
fn scaled(value: Fraction, period: Fraction) -> Integer {
  expect period.denominator % value.denominator == 0
  Integer.from_i128(value.numerator).mul_int(period.denominator / value.denominator)
}

// The time that an edge has to spare under these scaled offsets.
fn spare_time(edge: Edge, offsets: [Integer], period: Fraction, goal: Goal) -> Integer {
  ready = offsets[edge.from].add(Integer.from_int(edge.duration).mul_int(period.denominator))
  start = offsets[edge.to].add(Integer.from_i128(period.numerator).mul_int(edge.rounds))
  if goal == :highest { start.sub(ready) } else { ready.sub(start) }
}

// Starts every node at 0, and delays one whenever an edge is broken.
fn earliest_offsets(
  node_count: Size,
  edges: [Edge],
  period: Fraction,
  goal: Goal,
) -> List<Integer> {
  var offsets = List.filled(node_count, Integer.from_int(0))
  for _ in 0..=node_count {
    before = offsets
    for edge in edges {
      spare = spare_time(edge, offsets, period, goal)
      too_early = if goal == :highest { edge.to } else { edge.from }
      if spare.negative { offsets[too_early] = offsets[too_early].sub(spare) }
    }

    if offsets == before { return offsets }
  }

  panic("no offsets satisfy the edges at this period")
}

fn expect_right_schedule(node_count: Size, edges: [Edge], goal: Goal, found: Schedule) {
  period = found.period
  totals = totals_of(edges, found.cycle)
  expect totals.rounds > 0
  expect period.numerator * totals.rounds == i128(totals.duration) * period.denominator

  offsets = earliest_offsets(node_count, edges, period, goal)
  for node, offset in offsets {
    expect scaled(found.offset(node), period) == offset
    expect scaled(found.start(node, 1), period) == offset.add(scaled(period, period))
  }

  for index, edge in edges {
    expect scaled(found.slack(index), period) == spare_time(edge, offsets, period, goal)
  }

  expect found.cycle.all(index => found.slack(index).is_zero())
}

fn Totals.is_deadlock(self, goal: Goal) -> Bool {
  @rounds == 0 and if goal == :highest { @duration > 0 } else { @duration < 0 }
}

fn Totals.beats(self, period: Fraction, goal: Goal) -> Bool {
  (own, other) = (i128(@duration) * period.denominator, period.numerator * @rounds)
  if goal == :highest { own > other } else { own < other }
}

fn expect_model_agrees(node_count: Size, edges: [Edge]) {
  cycles = all_cycles(node_count, edges)
  for goal in Goal.all {
    outcome = pace.solve(node_count, edges, goal)
    expect (outcome is :deadlock(_)) == cycles.any(cycle => cycle.is_deadlock(goal))
    match outcome {
      :deadlock(cycle) => expect totals_of(edges, cycle).is_deadlock(goal)
      :unconstrained => expect cycles.all(cycle => cycle.rounds == 0)
      :paced(found) => {
        expect_right_schedule(node_count, edges, goal, found)
        expect not cycles.any(cycle => cycle.beats(found.period, goal))
      }
    }
  }
}

// The ranges are small so that ties, parallel edges and zero-round cycles are common.
type Node = Int where 0 <= it < 5
type SmallDuration = Int where -4 <= it <= 6
type FewRounds = Int where 0 <= it <= 3

test "small graphs agree with the model" (items: [(Node, Node, SmallDuration, FewRounds)]) {
  edges = items.map(((from, to, duration, rounds)) => Edge { from, to, duration, rounds })
  expect_model_agrees(5, edges)
}

test "every graph of up to three small edges on two nodes agrees with the model" {
  var choices = List<Edge>()
  for from in 0..2 {
    for to in 0..2 {
      for duration in -1..=1 {
        for rounds in 0..2 { choices.push(Edge { from, to, duration, rounds }) }
      }
    }
  }

  for a in choices {
    expect_model_agrees(2, [a])
    for b in choices {
      expect_model_agrees(2, [a, b])
      for c in choices { expect_model_agrees(2, [a, b, c]) }
    }
  }
}

// Splits the largest Int into this many random shares, some of which are 0.
fn shares_of_max(edit rng: random.Rng, count: Size) -> List<Int> {
  var left = Int.max_value(), shares = List<Int>()
  for _ in 1..count {
    share = if rng.chance(0.3) or left == 0 { 0 } else { rng.below(left) }
    shares.push(share)
    left -= share
  }

  shares.push(left)
  rng.shuffle(edit shares)
  shares
}

test "graphs whose totals are at the limit agree with the model" (seed: Int) {
  var rng = random.new(seed)
  for edge_count in 1..10 {
    node_count = rng.between(1, 4)
    durations = shares_of_max(edit rng, edge_count)
    rounds = shares_of_max(edit rng, edge_count)
    edges = List.filled_by(edge_count, at => Edge {
      from: rng.below(node_count),
      to: rng.below(node_count),
      duration: if rng.chance(0.5) { durations[at] } else { -durations[at] },
      rounds: rounds[at],
    })

    expect_model_agrees(node_count, edges)
  }
}

// These have too many cycles to list, but offsets only exist if no cycle beats the period.
test "larger graphs get a real cycle and the earliest offsets" (seed: Int, goal: Goal) {
  var rng = random.new(seed)
  node_count = rng.between(2, 60)
  longest = rng.between(1, 50)
  var edges: List<Edge> = [Edge { from: 0, to: 0, duration: -longest, rounds: 1 }]
  for _ in 0..rng.below(4 * node_count) {
    (from, to) = (rng.below(node_count), rng.below(node_count))

    // Only edges to a higher node stay within a round, so there's no deadlock.
    rounds = rng.between(if from < to { 0 } else { 1 }, 2)
    edges.push(Edge { from, to, duration: rng.between(-longest / 2, longest), rounds })
  }

  :paced(found) = pace.solve(node_count, edges, goal) else panic("expected a schedule")
  expect_right_schedule(node_count, edges, goal, found)
}

// On these the period creeps up a link at a time, until the search starts to guess.
test "chains of ever slower links get a real cycle and the earliest offsets" (
  seed: Int,
  goal: Goal,
) {
  var rng = random.new(seed)
  node_count = rng.between(50, 90)
  base = rng.between(-100, 100) << rng.below(48)
  rounds = rng.between(1, 3) << rng.below(50)
  sign = if goal == :highest { 1 } else { -1 }
  var edges = List<Edge>()
  for at in 1..node_count {
    duration = sign * (base + at)
    edges.push(Edge { from: at - 1, to: at, duration, rounds })
    edges.push(Edge { from: at, to: at - 1, duration, rounds })
  }

  :paced(found) = pace.solve(node_count, edges, goal) else panic("expected a schedule")
  expect found.period == Fraction(sign * (base + node_count - 1), rounds)
  expect_right_schedule(node_count, edges, goal, found)
}

// Here the links differ by a round in very many, so the guesses have to be as fine as the ratios.
test "chains of barely slower links get a real cycle and the earliest offsets" (
  seed: Int,
  goal: Goal,
) {
  var rng = random.new(seed)
  node_count = rng.between(50, 90)
  base = 1 << rng.between(30, 55)
  duration = (if goal == :highest { -1 } else { 1 }) * rng.between(1, 1 << rng.below(56))
  var edges = List<Edge>()
  for at in 1..node_count {
    edges.push(Edge { from: at - 1, to: at, duration, rounds: base + at })
    edges.push(Edge { from: at, to: at - 1, duration, rounds: base + at })
  }

  :paced(found) = pace.solve(node_count, edges, goal) else panic("expected a schedule")
  expect found.period == Fraction(duration, base + node_count - 1)
  expect_right_schedule(node_count, edges, goal, found)
}

// On some of these a delay zigzags for so many sweeps that the search starts to chase it.
test "lines with late deliveries get a real cycle and the earliest offsets" (
  seed: Int,
  goal: Goal,
) {
  var rng = random.new(seed)
  node_count = rng.between(60, 120)
  edges = shapes.drawn_with_deliveries(node_count, edit rng)
  :paced(found) = pace.solve(node_count, edges, goal) else panic("expected a schedule")
  expect_right_schedule(node_count, edges, goal, found)
}

// On some of these a chase has to go on from a node many times, or closes a slower cycle.
test "rings and lines with sloping durations get a real cycle and the earliest offsets" (
  seed: Int,
  listing: Listing,
  goal: Goal,
) {
  var rng = random.new(seed)
  node_count = rng.between(60, 120)
  edges = listings.for_goal(goal, listing.of(shapes.drawn_with_slopes(node_count, 4, edit rng)))
  match pace.solve(node_count, edges, goal) {
    :paced(found) => expect_right_schedule(node_count, edges, goal, found)
    :unconstrained => expect graph.Graph.from_edges(node_count, edges.map(e => (e.from, e.to)))
        is some(routes)
      and routes.cycles().all(cycle => cycle is none)
    :deadlock(_) => panic("every cycle reaches back a round")
  }
}
