# Notes

## Open questions about the spec
None.

## Rules that must always hold
Offsets *work* at a period if they keep every edge in every round, keep every fixed start, and
aren't negative.

1. The offsets that I'm given work, and no others that work start any node sooner. That goes for the
   graph's own period and for one that I choose. For offsets in steps, it goes among those that are
   multiples of the step, so each is the exact one rounded up whenever that breaks no edge, and none
   is ever earlier than the exact one.
2. The period that I'm given is exactly the duration per round of the loop that I'm given. No loop
   in my graph has a higher ratio (or a lower one, if I asked for the lowest).
3. I'm told of a deadlock exactly when there is one. I'm told "unconstrained" only when no loop
   limits the period, and always if there are no loops.
4. I get a timetable at my own period, or offsets in steps, exactly when some work. Otherwise I'm
   shown a loop or a chain that really rules them out. A deadlock, or a period that can't be met,
   comes with the loop that I'd get by asking for the period. A clash pushes a fixed node past its
   time by exactly as much as I'm told.
5. A loop or a chain that I'm shown is really in my graph, is listed in the edges' own direction,
   and visits no node twice. A loop begins at its lowest edge.
6. An edge's slack is exactly the time that it has to spare, and the loop that sets the period has
   none.
7. An edge can use its whole margin, and no more. The critical edges are all whose margin is 0.
8. A node can take any offset from its earliest to its latest, and no other.
9. I'm refused only for what's malformed or too large for exact arithmetic, and the error is true of
   what I asked. Everything else gets an answer, which covers every node and every edge.
   - A step is malformed if it's below 1, or if the period or a fixed start isn't a multiple of it.
   - A graph's own period with no fixed starts is never too large, and nor is a request whose
     totals, fixed starts, numerator and denominator are each under 2^60 in size.
10. Nothing is rounded unless I ask for that, and two fractions are `==` exactly when they have the
    same value.

## Other rules
- A loop that reaches back zero rounds and isn't a deadlock limits no period. Offsets still satisfy
  its edges, and it can limit their margins.
- If several loops tie, or several chains clash, any one of them may be returned, but the same input
  gives the same one.
- If a graph, a request or a step has several faults, the error names one of them.
