# Reviews

## 2027-01-07, at 2930816
One bug, which is about speed. I found no wrong answer and no panic.

### Bug: `offsets_in_steps` can take minutes on a graph that `plan` does in half a second
**Input.** This line has about two edges a node, with durations of 30 to 210 seconds that don't grow
along it. Plan it at period 240, for the highest ratio with no fixed starts, and ask for a step of 60.

```stet
var edges = List<Edge>()
for (first, reach, duration, rounds) in [
  (0, -8, 90, 1), (0, 15, 30, 0), (0, 9, 30, 0), (2, 12, 210, 1), (2, 7, 30, 0), (0, -13, 90, 1),
] {
  for from in first..n by 3 {
    if 0 <= from + reach < n { edges.push(Edge { from, to: from + reach, duration, rounds }) }
  }
}

:planned(found) = pace.plan(n, edges, Fraction(240)) else panic("expected a timetable")
offsets = found.offsets_in_steps(60)
```

**The right answer** comes in a second or so. The ticket says "It should be quick on 200,000 nodes,
as planning is", and README.md gives four times `plan`'s time as the worst seen. A short Python
script that's suited to this line got offsets with the same sum, 133,318,000,320, in 0.7 s.

**What it did,** in a program made by `stet build`. The time grows with the square of the size.

| `n` | `plan` | `offsets_in_steps(30)` | `offsets_in_steps(60)` |
|-|-|-|-|
| 50,000 | 0.05 s | 0.003 s | 2.1 s |
| 100,000 | 0.12 s | 0.009 s | 8.6 s |
| 200,000 | 0.25 s | 0.014 s | **39 s** |
| 400,000 | 0.47 s | 0.035 s | **191 s** |

It's rare. I cut this down from one of about 4,400 random lines that were drawn to make rounding
break edges, and that one took 58 s on 200,000 nodes. README.md does warn that some lines are slow,
and advises a time limit for strangers' graphs. But it doesn't say that a graph which plans quickly
can be slow here, and the ticket makes no exception.

### Known gaps, for the owner to decide
1. **`solve` and `plan` can take many minutes on a simple line,** as README.md warns. For each node
   `i`, take the edges `(i, i-3, 154+i, 1)`, then `(i, i+1, 93, 2)`, then `(i, i-1, 40+i, 1)`, where
   both ends exist. `solve` took 25 s on 50,000 nodes. On 200,000 it took **7 minutes**, and `plan`
   took 8, on a busy machine. A few shuffled lines whose durations don't grow took 10 to 12 s at
   that size. Is that acceptable, given that the ticket takes planning to be quick there?
2. **Offsets in steps aren't always the offsets rounded up,** which is NOTES.md's open question.
   With the edges `(0, 1, 10, 0)` and `(1, 2, 45, 0)`, the ticket's rule gives 0, 60, 60, and the
   program gives 0, 60, 120. Add `(2, 0, 5, 1)` at period 120, and it refuses. That's the safer
   choice, since the ticket's offsets can't be run, but it may be the usual case. I drew 100 hourly
   networks of 400 nodes: 20 circular routes with at least 5 minutes to spare, and 15 connections.
   Of the 98 that could be planned, 64 were refused at a step of 60. In each of the rest, some node
   was put off by more than 13 minutes. Nothing in the result says which nodes were put off.

### What I tried
- A separate project that adds the package. README.md's three examples print what they say, the
  ticket's cases give its answers, and `stet prove deps` passes there.
- 24,000 random requests of up to 8 nodes, against my own model in exact fractions. They had both
  goals, many ties, negative durations and periods, fixed starts, numbers up to 2^58, and steps from
  -2^63 to 2^63 - 1. The kind of answer, periods, `to_float`, offsets, latest offsets, margins,
  critical edges and offsets in steps all agreed.
- Times at 200,000 nodes, in order and shuffled, for lines with buffers or time windows, flow shops,
  grids and rail networks. Also a star, all ties, every node fixed, and a million dense or parallel
  edges. No call took much over a second.
- Times for over 20,000 random lines of 10,000 or 20,000 nodes, and then the slowest at larger sizes.
