// Compares `plan`, and a timetable's offsets in steps, with a slow model. That delays nodes until
// no rule is broken, in big integers.
import big { Integer }
import pace { Clash, Edge, FixedStart, Fraction, Goal, StepError, Timetable }
import random { Rng }
import ../bench/requests { own_period }

data Request {
  node_count: Size,
  edges: List<Edge>,
  period: Fraction,
  goal: Goal,
  fixed: List<FixedStart>,
}

// The model counts in halves of 1 / the period's denominator, so that it can go just past a limit.
fn Request.whole(self, time: Int) -> Integer {
  Integer.from_int(time).mul_int(@period.denominator).mul_int(2)
}

fn Request.scaled(self, time: Fraction) -> Integer {
  expect @period.denominator % time.denominator == 0
  Integer.from_i128(time.numerator).mul_int(@period.denominator / time.denominator).mul_int(2)
}

// `later` starts at least `gap` after `earlier`.
data Rule { earlier: Int, later: Int, gap: Integer }

// What a timetable has to keep. There's a rule for each edge, in order.
data Model { node_count: Size, rules: List<Rule>, pins: List<(Int, Integer)> }

fn Request.model(self) -> Model {
  rules = @edges.map(edge => {
    gap = @whole(edge.duration).sub(@scaled(@period).mul_int(edge.rounds))
    match @goal {
      :highest => Rule { earlier: edge.from, later: edge.to, gap }
      :lowest => Rule { earlier: edge.to, later: edge.from, gap: gap.neg() }
    }
  })

  Model {
    node_count: @node_count,
    rules,
    pins: @fixed.map(start => (start.node, @whole(start.offset))),
  }
}

fn Rule.spare_time(self, offsets: [Integer]) -> Integer {
  offsets[@later].sub(offsets[@earlier]).sub(@gap)
}

// The earliest offsets that work, if any do.
fn Model.earliest(self) -> List<Integer>? {
  var offsets = List.filled(@node_count, Integer.from_int(0))
  for (node, time) in @pins {
    if offsets[node].compare(time) < 0 { offsets[node] = time }
  }

  for _ in 0..=@node_count {
    for rule in @rules {
      spare = rule.spare_time(offsets)
      if spare.negative { offsets[rule.later] = offsets[rule.later].sub(spare) }
    }
  }

  works = @rules.all(rule => not rule.spare_time(offsets).negative)
    and @pins.all(((node, time)) => offsets[node] == time)
  if works { offsets } else { none }
}

fn Model.allows_offset(self, node: Int, offset: Integer) -> Bool {
  Model { ..self, pins: @pins + [(node, offset)] }.earliest() is not none
}

fn Model.allows_growth(self, edge: Int, growth: Integer) -> Bool {
  var grown = copy self
  grown.rules[edge].gap = @rules[edge].gap.add(growth)
  grown.earliest() is not none
}

// This is beyond any limit that a request could set.
fn very_long() -> Integer { Integer.from_int(1).shl(200) }

fn expect_right_range(model: Model, node: Int, earliest: Integer, latest: Integer?) {
  expect not model.allows_offset(node, earliest.sub_int(1))
  expect model.allows_offset(node, latest else very_long())
  expect model.allows_offset(node, earliest.add(latest else very_long()).shr(1))
  if latest is some(limit) { expect not model.allows_offset(node, limit.add_int(1)) }
}

fn expect_right_timetable(request: Request, found: Timetable) {
  model = request.model()
  offsets = model.earliest() else panic("no timetable works")
  expect found.period == request.period
  for node, offset in offsets {
    expect request.scaled(found.offset(node)) == offset
    latest = found.latest_offset(node).map(time => request.scaled(time))
    expect_right_range(model, node, offset, latest)
    for round in [Int.min_value(), 2, Int.max_value()] {
      expect request.scaled(found.start(node, round))
        == offset.add(request.scaled(request.period).mul_int(round))
    }
  }

  for index, rule in model.rules {
    expect request.scaled(found.slack(index)) == rule.spare_time(offsets)
    margin = found.margin(index).map(time => request.scaled(time))
    expect model.allows_growth(index, margin else very_long())
    if margin is some(limit) { expect not model.allows_growth(index, limit.add_int(1)) }
  }

  indexes = List.filled_by(model.rules.size, index => index)
  expect found.critical_edges
    == indexes.filter(index => not model.allows_growth(index, Integer.from_int(1)))
}

fn expect_real_clash(request: Request, clash: Clash) {
  nodes = request.nodes_along(clash.chain)
  expect Set.of(nodes).size == nodes.size

  ends = if request.goal == :highest { nodes } else { nodes.reversed() }
  expect ends.last() == clash.node
  time = request.fixed.first_where(start => start.node == clash.node)?.offset
    else panic("the node isn't fixed")
  var pushed =
    request.whole(request.fixed.first_where(start => start.node == ends[0])?.offset else 0)
  model = request.model()
  for index in clash.chain { pushed = pushed.add(model.rules[index].gap) }
  expect clash.excess.numerator > 0
  expect request.scaled(clash.excess) == pushed.sub(request.whole(time))
}

fn expect_model_agrees(request: Request) {
  Request { node_count, edges, period, goal, fixed } = request
  outcome = pace.plan(node_count, edges, period, goal, fixed)
  today = pace.solve(node_count, edges, goal)
  model = request.model()
  expect (outcome is :planned(_)) == (model.earliest() is not none)
  is_period_possible = Model { ..model, pins: [] }.earliest() is not none
  match outcome {
    :deadlock(cycle) => expect today is :deadlock(same) and same == cycle
    :period_not_met(needed, cycle) => {
      expect not is_period_possible
      expect today is :paced(best) and best.period == needed and best.cycle == cycle
    }
    :clash(clash) => {
      expect is_period_possible
      expect_real_clash(request, clash)
    }
    :planned(found) => expect_right_timetable(request, found)
  }
}

// The ranges are small so that ties, parallel edges and zero-round cycles are common.
type Node = Int where 0 <= it < 4
type Small = Int where -4 <= it <= 6
type Few = Int where 0 <= it <= 2

test "small requests agree with the model" (
  items: [(Node, Node, Small, Few)],
  period: (Small, Few),
  goal: Goal,
  starts: [(Node, Small)],
) {
  expect_model_agrees(Request {
    node_count: 4,
    edges: items.map(((from, to, duration, rounds)) => Edge { from, to, duration, rounds }),
    period: Fraction(3 * period.0, period.1 + 1),
    goal,
    fixed: Map.of_pairs(starts.map(((node, offset)) => (Int(node), offset + 4)))
      .map((node, offset) => FixedStart { node, offset }),
  })
}

// A graph whose durations and rounds are each up to these limits, and that seldom has a deadlock.
fn drawn_edges(node_count: Size, longest: Int, most_rounds: Int, edit rng: Rng) -> List<Edge> {
  List.filled_by(rng.below(2 * node_count + 1), _ => {
    (from, to) = (rng.below(node_count), rng.below(node_count))
    rounds = if from < to and rng.chance(0.7) { 0 } else { rng.between(1, most_rounds) }
    Edge { from, to, duration: rng.between(-longest, longest), rounds }
  })
}

fn drawn_starts(node_count: Size, latest: Int, edit rng: Rng) -> List<FixedStart> {
  var nodes = List.filled_by(node_count, node => node)
  rng.shuffle(edit nodes)
  nodes.first_items(rng.below(4)).map(node => FixedStart { node, offset: rng.between(0, latest) })
}

test "requests near the graph's own period agree with the model" (seed: Int, goal: Goal) {
  var rng = random.new(seed)
  for _ in 0..10 {
    node_count = rng.between(1, 9)
    edges = drawn_edges(node_count, rng.between(1, 9), 3, edit rng)
    own = own_period(node_count, edges, goal)
    parts = rng.between(1, 3)
    period = Fraction(own.numerator * parts + rng.between(-3, 3), own.denominator * parts)
    fixed = drawn_starts(node_count, 20, edit rng)
    expect_model_agrees(Request { node_count, edges, period, goal, fixed })
  }
}

test "requests whose numbers are each under 2^60 agree with the model" (seed: Int, goal: Goal) {
  var rng = random.new(seed)
  for _ in 0..10 {
    sizes = List.filled_by(5, _ => (1 << if rng.chance(0.7) { 60 } else { rng.between(4, 60) }) - 1)
    node_count = rng.between(1, 4)
    expect_model_agrees(Request {
      node_count,
      edges: drawn_edges(node_count, sizes[0] / 8, sizes[1] / 8, edit rng),
      period: Fraction(rng.between(-sizes[2], sizes[2]), rng.between(1, sizes[3])),
      goal,
      fixed: drawn_starts(node_count, sizes[4], edit rng),
    })
  }
}

test "a graph whose totals are at the limit can be planned at its own period" (goal: Goal) {
  most = Int.max_value()
  (loop_time, loop_rounds) = (each(1, most / 2, most - 1), each(2, most / 2 + 1, most - 2))
  edges = [
    Edge { from: 0, to: 0, duration: each(-1, 1) * loop_time, rounds: loop_rounds },
    Edge { from: 0, to: 1, duration: each(-1, 1) * (most - loop_time) },
    Edge { from: 1, to: 2, duration: 0, rounds: most - loop_rounds },
  ]

  :paced(best) = pace.solve(3, edges, goal) else panic("expected a schedule")
  expect_model_agrees(Request { node_count: 3, edges, period: best.period, goal, fixed: [] })
}

test "the largest requests that are allowed agree with the model" (goal: Goal) {
  most = Int.max_value()
  numerator = each(0, most / 2, most - 2)
  expect_model_agrees(Request {
    node_count: 3,
    edges: [
      Edge { from: 0, to: 1, duration: -1, rounds: most },
      Edge { from: 1, to: 2, duration: 1 },
    ],
    period: Fraction(each(-1, 1) * numerator, most),
    goal,
    fixed: [FixedStart { node: each(0..3), offset: most - 2 - numerator }],
  })
}

fn rounded_up(time: Integer, step: Integer) -> Integer {
  (time.div_rounded(step, :ceiling) else panic("the step is 0")).mul(step)
}

// The earliest multiples of the step that work and aren't before these offsets, if any do.
fn Model.earliest_on(self, step: Integer, exact: [Integer]) -> List<Integer>? {
  var offsets = exact.map(offset => rounded_up(offset, step))
  for _ in 0..=@node_count {
    for rule in @rules {
      spare = rule.spare_time(offsets)
      if spare.negative {
        offsets[rule.later] = rounded_up(offsets[rule.later].sub(spare), step)
      }
    }
  }

  works = @rules.all(rule => not rule.spare_time(offsets).negative)
    and @pins.all(((node, time)) => offsets[node] == time)
  if works { offsets } else { none }
}

// The nodes along a path, which has to be in the graph.
fn Request.nodes_along(self, path: [Int]) -> List<Int> {
  nodes = [@edges[path[0]].from] + path.map(index => @edges[index].to)
  for at, index in path { expect @edges[index].from == nodes[at] }
  nodes
}

fn expect_real_fault(request: Request, step: Int, exact: [Integer], problem: StepError) {
  model = request.model()
  match problem {
    :step_below_one => expect step < 1
    :period_off_step =>
      expect request.period.numerator % (i128(step) * request.period.denominator) != 0
    :start_off_step(index) => expect request.fixed[index].offset % step != 0
    :cycle_not_met(cycle) => {
      nodes = request.nodes_along(cycle)
      expect nodes.last() == nodes[0] and Set.of(nodes).size == cycle.size
      expect cycle.min() == cycle[0]
      alone = Model { ..model, rules: cycle.map(index => model.rules[index]), pins: [] }
      expect alone.earliest_on(request.whole(step), exact) is none
    }
    :start_pushed(index, chain) => {
      nodes = request.nodes_along(chain)
      expect Set.of(nodes).size == nodes.size
      expect request.fixed[index].node
        == nodes[if request.goal == :highest { chain.size } else { 0 }]
      alone = Model { ..model, rules: chain.map(at => model.rules[at]), pins: [model.pins[index]] }
      expect alone.earliest_on(request.whole(step), exact) is none
    }
  }
}

fn expect_steps_agree(request: Request, step: Int) {
  Request { node_count, edges, period, goal, fixed } = request
  :planned(found) = pace.plan(node_count, edges, period, goal, fixed) else return
  model = request.model()
  exact = model.earliest() else panic("no timetable works")
  offsets = found.offsets_in_steps(step) catch problem {
    expect_real_fault(request, step, exact, problem)
    return
  }

  expect step >= 1 and period.denominator == 1 and period.numerator % step == 0
  scaled = offsets.map(offset => request.scaled(Fraction(offset)))
  expect model.earliest_on(request.whole(step), exact) == scaled

  // Nothing is put off unless plain rounding breaks an edge.
  plain = exact.map(offset => rounded_up(offset, request.whole(step)))
  expect (scaled == plain) == model.rules.all(rule => not rule.spare_time(plain).negative)
}

test "any small step agrees with the model" (
  items: [(Node, Node, Small, Few)],
  period: (Small, Few),
  goal: Goal,
  start: (Node, Small)?,
) {
  request = Request {
    node_count: 4,
    edges: items.map(((from, to, duration, rounds)) => Edge { from, to, duration, rounds }),
    period: Fraction(3 * period.0, period.1 + 1),
    goal,
    fixed: if start is some((node, offset)) {
      [FixedStart { node, offset: offset + 4 }]
    } else {
      []
    },
  }

  for step in -1..=6 { expect_steps_agree(request, step) }
}

test "steps that fit a period near the graph's own agree with the model" (seed: Int, goal: Goal) {
  var rng = random.new(seed)
  for _ in 0..30 {
    (node_count, step) = (rng.between(1, 9), rng.between(2, 9))
    edges = drawn_edges(node_count, rng.between(1, 30), 2, edit rng)
    own = own_period(node_count, edges, goal).floor()
    period = Fraction((own / step + rng.between(-2, 2)) * step)
    fixed = drawn_starts(node_count, 6, edit rng)
      .map(start => FixedStart { ..start, offset: start.offset * step })
    expect_steps_agree(Request { node_count, edges, period, goal, fixed }, step)
  }
}

test "steps of any size under 2^60 agree with the model" (seed: Int, goal: Goal) {
  var rng = random.new(seed)
  for _ in 0..30 {
    sizes = List.filled_by(5, _ => (1 << if rng.chance(0.5) { 60 } else { rng.between(4, 60) }) - 1)
    (node_count, step) = (rng.between(1, 4), rng.between(1, sizes[2]))
    edges = drawn_edges(node_count, sizes[0] / 8, sizes[1] / 8, edit rng)
    period = Fraction(rng.between(-sizes[3], sizes[3]) / step * step)
    fixed = drawn_starts(node_count, sizes[4], edit rng)
      .map(start => FixedStart { ..start, offset: start.offset / step * step })
    expect_steps_agree(Request { node_count, edges, period, goal, fixed }, step)
  }
}
