# Notes

## Open questions about the spec
1. **What do offsets and deadlock mean for the lowest ratio?** SPEC.md describes them only for the
   highest, and no offsets can meet every wait at a shorter period than that. So for the lowest
   ratio everything is mirrored: an edge is a deadline ("at most this long after") and not a wait.
   There the deadlock is a loop with *negative* duration that reaches back zero rounds.

   **This departs from SPEC.md if its sentence on deadlock is meant for both goals.** A loop of
   duration 5 and zero rounds is a deadlock for the highest ratio, but for the lowest it's passed
   over, and alone it gives "unconstrained". The alternative is to report it for both. That would
   warn someone who asks for the fastest loop of a line that can't run, but would refuse deadlines
   that can be met, such as "A and B start within 5 minutes of each other".
2. **What about a loop that reaches back zero rounds, and isn't a deadlock?** It has no ratio, and
   holds at every period. Offsets still satisfy its edges, but it's never the returned loop, and a
   graph that has only such loops is unconstrained. The alternative is an outcome of its own.
3. **Does every graph have to be fast?** SPEC.md names Howard's method and no time. A few kinds of
   graph take time that grows with the square of their size (README.md, Speed), and `solve` works
   until it's done. The alternative is a limit on its work, past which it fails.

## Rules that must always hold
1. The period that I'm given is exactly the duration per round of the loop that I'm given, and that
   loop is really in my graph.
2. No loop in my graph has a higher ratio (or a lower one, if I asked for the lowest).
3. If I start everything at its offset and repeat at that period, no edge is ever broken.
4. An edge's slack is exactly the time that it has to spare, and the loop's edges have none.
5. I'm told of a deadlock when there is one, with a loop that shows it, and never otherwise.
6. I'm told "unconstrained" only when no loop limits the period, and always if there are no loops.
7. A graph is refused only if it's malformed or too large for exact arithmetic. Nothing is rounded.
8. Every other graph gets an answer, with an offset for every node and a slack for every edge.
9. Nothing starts before 0, or later than the edges make it.
10. The loop that I'm given visits no node twice, and begins at its lowest edge.
11. Two fractions are `==` exactly when they have the same value.

## Other rules
- If several loops tie, any one of them may be returned, but the same input gives the same one.
- If a graph has several faults, the error names one of them.
