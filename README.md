# pace
This Stet package works out how fast a repeating process can run, such as a circular production line
or a tram timetable. You tell it what has to wait for what, and it finds the loop of waits that
limits the pace. It can also plan a timetable at a pace that you choose, say how much each wait
could grow, and put the times on whole minutes. Its answers are exact fractions.

## Describing your process
You describe the process as a graph.

- A **node** is something that happens again and again, such as a tram leaving a stop. Nodes are
  numbered from 0.
- A **round** is one repetition of the process, in which every node starts once. The **period** is
  the time from one round to the next, and a node's **offset** is when it starts in round 0.
- An **edge** is a wait. It says that the node `to` starts at least `duration` after the node `from`
  did, `rounds` rounds earlier. If you leave out `rounds`, both are in the same round. An edge is
  known by its index in your list, and its **slack** is the time that it has to spare.
- A **cycle** is a loop of edges. Its **ratio** is its total duration divided by its total rounds,
  and the period can't be shorter than any cycle's ratio.

So offsets keep an edge if this holds:

    slack = offset(to) + rounds * period - offset(from) - duration >= 0

Durations are whole numbers in any unit, and may be negative. An edge may lead from a node to
itself, and several may join the same two nodes.

## Finding the period
In your own Stet project, add the package with `stet add PATH/TO/THIS/FOLDER local/pace`. Then put
this in src/main.stet, and run it with `stet run`.

```stet
import local/pace { Edge }

fn main() {
  // Node 0 is a tram leaving the near end of its line, and node 1 is its leaving the far end. It
  // takes 12 minutes out and 13 back. There are two trams, so each runs every second round.
  edges = [
    Edge { from: 0, to: 1, duration: 12 },
    Edge { from: 1, to: 0, duration: 13, rounds: 2 },
    Edge { from: 0, to: 0, duration: 10, rounds: 1 },  // Departures are at least 10 minutes apart.
  ]

  match pace.solve(2, edges) {
    :paced(found) => {
      Console.print("every {found.period} minutes, set by edges {found.cycle}")
      Console.print("the far end starts at {found.offset(1)}")
      Console.print("departures have {found.slack(2)} to spare")
    }
    :deadlock(cycle) => Console.print("edges {cycle} wait on each other")
    :unconstrained => Console.print("nothing limits the pace")
  }
}
```

It prints this:

```text
every 25/2 minutes, set by edges [0, 1]
the far end starts at 12
departures have 5/2 to spare
```

The trip out and back takes 25 minutes and two rounds, so a tram can leave every 12.5 minutes. For a
longer example, run `stet run demo/main.stet` in this folder.

| `solve(node_count, edges)` returns | When |
|-|-|
| `:deadlock(cycle)` | A cycle has positive duration and reaches back zero rounds, so it waits on itself. |
| `:unconstrained` | There's no deadlock, and no cycle reaches back any rounds, as when there are no cycles. |
| `:paced(schedule)` | Neither of those applies. |

| A schedule has | Which is |
|-|-|
| `period` | The highest ratio of any cycle. It can be 0 or negative, if durations are. |
| `cycle` | The edges of a cycle with that ratio, in order around it from the lowest index. |
| `offset(node)` | When the node starts in round 0: as early as the edges allow, and not before 0. It may be more than a period. |
| `start(node, round)` | When it starts in any round, which is `offset(node) + round * period`. |
| `slack(edge)` | The time that the edge has to spare under those offsets. |

Each time is a `Fraction` in lowest terms. It prints as `25/2`, and has `numerator`, `denominator`,
`==`, `is_less_than`, `is_zero`, `floor`, `ceil` and `to_float`.

**For the lowest ratio,** call `solve(node_count, edges, :lowest)`. That last argument is the
*goal*, and is `:highest` if you leave it out. With `:lowest` each edge is a deadline: `to` starts
at *most* `duration` after `from` did, and its slack is the formula above with the sign flipped. So
a deadlock is then a zero-round cycle with *negative* duration. One with positive duration isn't
reported: if your edges are waits, ask for the highest ratio to find it.

**`solve` fails** with a `GraphError` if an edge names a missing node or has negative rounds, if
there are over 2^30 nodes or edges, or if the durations (ignoring signs) or the rounds add up to
2^63 or more. Asking a schedule about a node or an edge that isn't in the graph panics.

## Planning at a chosen period
`plan(node_count, edges, period, goal = :highest, fixed = [])` takes any period, even 0 or a
negative one. It also takes any *fixed starts*, each of which sets one node's offset to a whole
number.

```stet
import local/pace { Edge, FixedStart, Fraction }

fn main() {
  edges = [
    Edge { from: 0, to: 1, duration: 12 },
    Edge { from: 1, to: 0, duration: 13, rounds: 2 },
    Edge { from: 0, to: 0, duration: 10, rounds: 1 },
  ]

  // The same tram runs every 15 minutes, and is published to leave the far end at 20.
  match pace.plan(2, edges, Fraction(15), fixed: [FixedStart { node: 1, offset: 20 }]) {
    :planned(found) => {
      Console.print("the near end can start at {found.offset(0)}")  // 3
      if found.latest_offset(0) is some(latest) {
        Console.print("or as late as {latest}")  // 8
      }

      if found.margin(1) is some(margin) {
        Console.print("the trip back could take {margin} longer")  // 5, though it has no slack
      }

      Console.print("edges {found.critical_edges} can't take any longer")  // []
    }
    :clash(clash) => Console.print("edges {clash.chain} make node {clash.node} {clash.excess} late")
    :period_not_met(needed, cycle) => Console.print("edges {cycle} need a period of {needed}")
    :deadlock(cycle) => Console.print("edges {cycle} wait on each other")
  }
}
```

A timetable *works* if it has this period, keeps every edge and fixed start, and has no negative
offset. `plan` returns the first of these that applies:

| `plan` returns | When |
|-|-|
| `:deadlock(cycle)` | `solve` would report this deadlock. |
| `:period_not_met(period, cycle)` | Your period is below the highest ratio (or above the lowest, for `:lowest`). These are the period and the cycle that `solve` gives. |
| `:clash(clash)` | The edges of `clash.chain` push the fixed `clash.node` past its time, by `clash.excess`. |
| `:planned(timetable)` | None of those applies, even if the graph is unconstrained. |

A *chain* is a list of edges, each of which leads to the next, and it visits no node twice. The
pushed node is at its end, or for `:lowest`, at its beginning. The push comes from the other end, at
that node's fixed time, or at 0 if it has none.

| A timetable has | Which is |
|-|-|
| `period` | The one that you chose. |
| `offset(node)` | The node's earliest offset in any timetable that works. |
| `start(node, round)`, `slack(edge)` | As in a schedule, under those offsets. |
| `latest_offset(node)` | Its latest offset in any that works, or none if it has no limit. |
| `margin(edge)` | The most that the edge's duration alone can grow (or shrink, for `:lowest`) while some timetable still works, or none if it has no limit. Other nodes may move to make room, so it can exceed the slack. |
| `critical_edges` | All the edges whose margin is 0, in rising order. |

**`plan` fails** with a `PlanError`, before any of those answers. Asking a timetable about a node or
an edge that isn't in the graph panics.

| A `PlanError` is | When |
|-|-|
| `:bad_graph(problem)` | `solve` would fail with that `GraphError`. |
| `:negative_start(index)`, `:no_such_node(index)`, `:fixed_twice(index)` | `fixed[index]` is negative, names a missing node, or names the same node as an earlier one. |
| `:too_large` | The sum below is 2^63 or more. |

    max(total of the positive durations, numerator)
      + max(total of the negative durations' sizes, -numerator)
      + the latest fixed start, if any

The numerator is the period's, in lowest terms, and its denominator can be any size. So the graph's
own period with no fixed starts is always allowed, and so is any request whose totals, fixed starts
and numerator are each under 2^60 in size.

## Offsets in whole minutes
`timetable.offsets_in_steps(step)` gives offsets that you can publish and run to, at the same
period. The *step* is the unit to round to, such as 60 if your durations are in seconds. You get one
`i128` for each node, in node order and in the durations' own unit, and each is a multiple of the
step. Asking changes nothing in the timetable.

```stet
import local/pace { Edge, Fraction }

fn main() {
  // These durations are in seconds.
  edges = [
    Edge { from: 0, to: 1, duration: 725 },
    Edge { from: 1, to: 0, duration: 770, rounds: 2 },
    Edge { from: 0, to: 0, duration: 600, rounds: 1 },
  ]

  if pace.plan(2, edges, Fraction(900)) is :planned(found) {
    Console.print("{found.offsets_in_steps(60)}")  // [0, 780]
    Console.print("{found.offsets_in_steps(30)}")  // [0, 750]
  }
}
```

Each is the node's offset rounded up, **unless that would break an edge.** Offsets 10 and 55, with
an edge of 45 between them, would both become 60, so you get 60 and 120. Nodes are put off by as few
more steps as the edges need, which can add up along a line, and a fixed start never moves. It's the
same for `:lowest`. An offset may still be more than a period.

| It fails with a `StepError` | When |
|-|-|
| `:step_below_one` | The step is 0 or negative. |
| `:period_off_step` | The period isn't a multiple of the step. 0 always is, and a negative period can be. |
| `:start_off_step(index)` | `fixed[index]` isn't a multiple of the step. |
| `:cycle_not_met(cycle)` | No offsets on the step keep all the edges of this cycle. A finer step may do, or another period if the cycle reaches back any rounds. |
| `:start_pushed(index, chain)` | On the step, these edges push `fixed[index]` past its time. They're listed as in a clash, and the push comes from the other end, at that node's offset rounded up. |

## Speed and memory
`solve` usually takes a few tenths of a second on 200,000 nodes, and up to 10 seconds on a million
nodes with five million edges. Those times are for one core of a slow machine. `plan` takes up to
about four times as long as `solve`. Each call of `margin` searches the graph again, and so may
`offsets_in_steps`, but they usually take no longer than `plan` did.

**What's still slow** is a graph with very many cycles that nearly tie, most of all if its edges
skip far along a line or a ring. The worst that we've seen is 5.3 seconds on 200,000 nodes, and half
a minute on a million nodes that were arranged to mislead the search.

**Put a time limit** around `solve`, `plan` and `offsets_in_steps` if strangers supply the graphs,
as with `tasks.isolated`. The search is Howard's policy iteration, for which no good bound is known.
A graph that we haven't tried could take time that grows with the square of its size, or worse.

**Number your nodes without gaps.** Memory follows `node_count`, whether or not any edge uses a
node, at about 120 bytes each. So two edges among 10 million nodes take over 1 GB, while a million
nodes with five million edges take under 600 MB.

## What's proved
Stet's prover has shown that these hold for every graph and both goals.

For `solve`:
- `solve` fails only for the reasons above, and always does for those. Every other graph gets an
  answer: the search ends, nothing overflows, and it never panics.
- The period is exactly the duration per round of the cycle, and no cycle has a higher ratio (or a
  lower one, for `:lowest`).
- A cycle that's returned is in your graph, visits no node twice, and begins at its lowest edge.
- Every node has an offset and a start in any round, and every edge has a slack.
- The starts satisfy every edge in every round. Each slack is exactly the edge's spare time, and the
  cycle's edges have none.
- No offset is negative, and no other offsets from 0 that work at that period start any node sooner.
  A node that starts after 0 is held there by an edge with no slack.
- A deadlock is reported exactly when there is one, with a cycle that shows it.
- A graph without cycles is unconstrained, and one that's called unconstrained has no simple cycle
  that reaches back a round.
- A `GraphError` is true of your graph, and any edge that it names is at fault.
- `Fraction(numerator, denominator)` has exactly that value, in lowest terms, and `==`,
  `is_less_than`, `floor` and `ceil` are exact. The denominator must be above 0, or it panics.

For `plan`:
- It fails only for the reasons above, and always does for those, with an error that's true of your
  request. Every other request gets an answer: it ends, nothing overflows, and it never panics.
- The graph's own period with no fixed starts gets a timetable.
- A request is never `:too_large` if the total of its durations (ignoring signs), its period's
  numerator and each fixed start are under 2^60 in size.
- You get a timetable exactly when one works. It has your period, keeps every fixed start and every
  edge in every round, and has no negative offset. Each slack is exactly the edge's spare time.
- A node can take any offset from its earliest to its latest, and no other. An edge can use its
  whole margin, and no more. Both hold for one node or edge at a time: other nodes may have to move,
  and two edges may be counting the same spare time.
- `offset`, `start`, `latest_offset`, `slack` and `margin` never panic for a node or an edge that's
  in the graph.
- A deadlock is reported exactly when `solve` reports one. It and a period that can't be met come
  with the cycle that `solve` gives, and that cycle rules your period out.
- A clash is only reported if no cycle rules your period out. Its chain is in your graph, visits no
  node twice, and pushes a fixed node past its time by exactly `excess`.

For `offsets_in_steps`:
- It fails exactly when the step is below 1, the period or a fixed start isn't a multiple of it, or
  no offsets on the step work. The error is true, and its cycle or chain really rules them out. It
  ends, nothing overflows, and it never panics.
- Every node gets a multiple of the step that's no earlier than its exact offset.
- Those offsets keep every fixed start, and every edge in every round. No others on the step that
  work start any node sooner.
- If the exact offsets still work when they're just rounded up, that's what you get. Otherwise a
  node may be many steps later than its exact offset.

The proofs say nothing of how long a call takes or how much memory it needs, and they assume that
memory doesn't run out. They take the claims of Stet's own libraries as given.

`solve` also checks its search's answer against your edges on every call. It's proved to pass.

## What's only tested
- Speed is only tested. The scripts in test/ put time limits on graphs of up to 200,000 nodes, in
  many shapes and with their edges in several orders. They also compare the time of `plan` with that
  of `solve`, and the time of `offsets_in_steps` with that of `plan`.
- It's only tested that `critical_edges` lists just the edges whose margin is 0, in rising order.
- The text of a fraction or an error is only tested, and so is `to_float`.

The tests also compare `solve` with a model that lists every cycle, on small graphs and on ones at
the limits of the totals. They compare `plan` with one that tries each limit, and a little past it.
They compare `offsets_in_steps` with one that rounds up and delays nodes until no edge is broken.

To check all this yourself, run `stet prove --thorough` and `stet test --thorough --scripts` in this
folder. bench/main.stet times each shape of graph, at a size that you give it.
