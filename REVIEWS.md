# Reviews

## 2027-01-07, at 2930816
One bug, which is about speed. I found no wrong answer and no panic.

### Bug: `offsets_in_steps` can take minutes on a graph that `plan` does in half a second
**Input.** This line has about two edges a node, with durations of 30 to 210 seconds that don't grow
along it. Plan it at period 240, for the highest ratio with no fixed starts, and ask for a step of 60.

```stet
var edges = List<Edge>()
for (first, reach, duration, rounds) in [
  (0, -8, 90, 1), (0, 15, 30, 0), (0, 9, 30, 0), (2, 12, 210, 1), (2, 7, 30, 0), (0, -13, 90, 1),
] {
  for from in first..n by 3 {
    if 0 <= from + reach < n { edges.push(Edge { from, to: from + reach, duration, rounds }) }
  }
}

:planned(found) = pace.plan(n, edges, Fraction(240)) else panic("expected a timetable")
offsets = found.offsets_in_steps(60)
```

**The right answer** comes in a second or so. The ticket says "It should be quick on 200,000 nodes,
as planning is", and README.md gives four times `plan`'s time as the worst seen. A short Python
script that's suited to this line got offsets with the same sum, 133,318,000,320, in 0.7 s.

**What it did,** in a program made by `stet build`. The time grows with the square of the size.

| `n` | `plan` | `offsets_in_steps(30)` | `offsets_in_steps(60)` |
|-|-|-|-|
| 50,000 | 0.05 s | 0.003 s | 2.1 s |
| 100,000 | 0.12 s | 0.009 s | 8.6 s |
| 200,000 | 0.25 s | 0.014 s | **39 s** |
| 400,000 | 0.47 s | 0.035 s | **191 s** |

It's rare. I cut this down from one of about 4,400 random lines that were drawn to make rounding
break edges, and that one took 58 s on 200,000 nodes. README.md does warn that some lines are slow,
and advises a time limit for strangers' graphs. But it doesn't say that a graph which plans quickly
can be slow here, and the ticket makes no exception.

### Known gaps, for the owner to decide
1. **`solve` and `plan` can take many minutes on a simple line,** as README.md warns. For each node
   `i`, take the edges `(i, i-3, 154+i, 1)`, then `(i, i+1, 93, 2)`, then `(i, i-1, 40+i, 1)`, where
   both ends exist. `solve` took 25 s on 50,000 nodes. On 200,000 it took **7 minutes**, and `plan`
   took 8, on a busy machine. A few shuffled lines whose durations don't grow took 10 to 12 s at
   that size. Is that acceptable, given that the ticket takes planning to be quick there?
2. **Offsets in steps aren't always the offsets rounded up,** which is NOTES.md's open question.
   With the edges `(0, 1, 10, 0)` and `(1, 2, 45, 0)`, the ticket's rule gives 0, 60, 60, and the
   program gives 0, 60, 120. Add `(2, 0, 5, 1)` at period 120, and it refuses. That's the safer
   choice, since the ticket's offsets can't be run, but it may be the usual case. I drew 100 hourly
   networks of 400 nodes: 20 circular routes with at least 5 minutes to spare, and 15 connections.
   Of the 98 that could be planned, 64 were refused at a step of 60. In each of the rest, some node
   was put off by more than 13 minutes. Nothing in the result says which nodes were put off.

### What I tried
- A separate project that adds the package. README.md's three examples print what they say, the
  ticket's cases give its answers, and `stet prove deps` passes there.
- 24,000 random requests of up to 8 nodes, against my own model in exact fractions. They had both
  goals, many ties, negative durations and periods, fixed starts, numbers up to 2^58, and steps from
  -2^63 to 2^63 - 1. The kind of answer, periods, `to_float`, offsets, latest offsets, margins,
  critical edges and offsets in steps all agreed.
- Times at 200,000 nodes, in order and shuffled, for lines with buffers or time windows, flow shops,
  grids and rail networks. Also a star, all ties, every node fixed, and a million dense or parallel
  edges. No call took much over a second.
- Times for over 20,000 random lines of 10,000 or 20,000 nodes, and then the slowest at larger sizes.

## 2027-01-07, at e9ebe7d
A second review of the same code, on what the first left out. One new bug, again about speed.
I found no wrong answer, and no panic that README.md doesn't describe.

### Bug: `solve` takes minutes on a one-way ring, but milliseconds if its edges are listed backward
**Input.** A circular line, on which each station leads to the next and to the one after. Every edge
goes the same way round, and the durations fall along it. Ask for the highest ratio.

```stet
var edges = List<Edge>()
for from in 0..n {
  duration = 100 + n - from
  edges.push(Edge { from, to: (from + 1) % n, duration, rounds: 1 })
  edges.push(Edge { from, to: (from + 2) % n, duration, rounds: 2 })
}

outcome = pace.solve(n, edges)
```

**The right answer** is the period `(n + 201) / 2`, from the ring of short edges, in well under a
second. The package itself gives it that quickly after `edges.reverse()`, which is the same graph.

**What it did,** in a program made by `stet build`. The period was right whenever it finished.

| `n` | As listed | After `edges.reverse()` |
|-|-|-|
| 10,000 | 7.5 s | 0.002 s |
| 20,000 | 21 s | 0.007 s |
| 40,000 | **250 s**, and 256 s on a second run | 0.015 s |
| 100,000 | **stopped after 12 minutes** | not timed |
| 200,000 | not tried | 0.1 s |

`plan` is as slow (6.8 s at 10,000). It's still slow with the nodes renumbered, and quick with the
edges shuffled or with durations that rise.

It isn't a lone case. I drew 1,480 one-way rings of 12,000 nodes, with two or three edges a node and
durations that mostly rise or fall along the ring, and 109 took over a second. Other rings of 10,000
were quick if their durations were equal or random. Four whose durations vary smoothly within 60 to
300 took up to 7 s at 200,000 nodes.

The owner has accepted that there's no limit on work, given README.md's warning. I count this one
because a circular line is the spec's own example, and the warning wouldn't alert its user: it names
only lines whose links skip stations *in both directions*, and says that the worst have durations
that grow.

### Known gap, for the owner to decide
**Memory follows the highest node number, even if few nodes are used.** A caller who numbers nodes
by station codes pays about 120 bytes for each unused number. With 2 edges and 2^25 nodes, a program
that called `solve`, `plan`, `margin` and `offsets_in_steps` took 3.8 GB. At that rate the 2^30
nodes that are allowed need about 120 GB, which I didn't try. Should README.md say to leave no gaps?

### What I tried
- 20,000 requests of 10 to 70 nodes, built from a known timetable with many ties, for both goals.
  Periods, offsets, latest offsets, margins, critical edges and offsets in steps all agreed with my
  own exact model. So did each cycle and chain in a deadlock or a clash, and each `:cycle_not_met`.
- The text of every `GraphError` and `PlanError`, a `:start_pushed`, fractions at the ends of an
  i128, starts in the first and last rounds, and changing the edges after planning. The compiler
  stops a caller from forging a `Fraction` or a `Timetable`.
- Times for about 20,000 graphs of 10,000 to 20,000 nodes, and the slowest at larger sizes: trees,
  wheels, tori, ladders, grids, job shops, multi-rate loops, time windows and planted deadlocks.
  Apart from the rings, only a few strips of 2 to 8 lanes with diagonal links were very slow, at up
  to 25 s by 100,000 nodes. Those are much like the lines that README.md warns of.
- README.md's figures. The benchmark on a million nodes peaked at 563 MB, with about the times that
  it gives. On 27 graphs of 200,000 nodes, `plan` took at most 4.1 times as long as `solve`.
- `stet release` passes in a fresh clone, and the demo prints what its test says.
