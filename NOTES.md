# Notes

## Open questions about the spec
None.

## Rules that must always hold
When I ask for the period:
1. The period that I'm given is exactly the duration per round of the loop that I'm given, and that
   loop is really in my graph.
2. No loop in my graph has a higher ratio (or a lower one, if I asked for the lowest).
3. If I start everything at its offset and repeat at that period, no edge is ever broken.
4. An edge's slack is exactly the time that it has to spare, and the loop's edges have none.
5. I'm told of a deadlock when there is one, with a loop that shows it, and never otherwise.
6. I'm told "unconstrained" only when no loop limits the period, and always if there are no loops.
7. A graph is refused only if it's malformed or too large for exact arithmetic. Nothing is rounded.
8. Every other graph gets an answer, with an offset for every node and a slack for every edge.
9. Nothing starts before 0, or later than the edges make it.
10. The loop that I'm given visits no node twice, and begins at its lowest edge.
11. Two fractions are `==` exactly when they have the same value.

When I plan at a period of my own, a timetable *works* if it has that period, keeps every edge and
fixed start, and has no negative offset:

12. I get a timetable exactly when one works, and it does work. Otherwise the loop or chain that I'm
    shown really rules one out.
13. An edge can use its whole margin, and no more. The critical edges are all whose margin is 0.
14. A node can take any offset from its earliest to its latest, and no other.
15. A deadlock, or a period that can't be met, comes with the loop that I'd get by asking for the
    period.
16. A chain is listed in the edges' own direction, visits no node twice, and pushes a fixed node
    past its time by exactly as much as I'm told.
17. A request is refused only if it's malformed or too large for exact arithmetic. The graph's own
    period with no fixed starts is never too large, and nor is a request whose totals, fixed starts,
    numerator and denominator are each under 2^60 in size.

When I ask a timetable for its offsets in steps:

18. Every offset that I get is a multiple of the step, and none is earlier than the exact one.
19. Those offsets work, as in rule 12, and no others on the step that work start any node sooner. So
    each is the exact one rounded up, whenever that breaks no edge.
20. I'm refused exactly when the step is below 1, the period or a fixed start isn't a multiple of
    it, or no offsets on the step work. The fixed start, loop or chain that I'm shown is at fault.
21. Asking changes nothing in the timetable.

## Other rules
- A loop that reaches back zero rounds and isn't a deadlock limits no period. Offsets still satisfy
  its edges, and it can limit their margins.
- If several loops tie, or several chains clash, any one of them may be returned, but the same input
  gives the same one.
- If a graph, a request or a step has several faults, the error names one of them.
