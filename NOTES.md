# Notes

## Open questions
SPEC.md is a brief. These are the choices that its owner is likeliest to want otherwise.

- **When does the deadline start?** With the round's first result, so that copies which sit in a
  batch queue, or a machine that was down, don't use it up.
- **Who nudges a restarted copy?** The model does. A restart state is the latest shared average,
  the same for `3+` and `3-`, and the copy applies its own nudge by the sign in its name.
- **Does a round wait for a pair that the last one left behind?** Yes, until its deadline, which
  gives a straggler time to catch up. So a copy that's gone for good makes every round last that long.
- **What if too few pairs are complete at the deadline?** The round stays open, and closes as soon
  as there are enough.

## Rules that must always hold
1. Every survivor of a round sees the same member list and the same average, whoever closed it and
   whatever crashed.
2. A member counts only if its opposite counts too, and no pair that the closer found complete is
   left out.
3. A round never closes with too few pairs, and nobody is left behind before the deadline.
4. A result that arrives after closing never enters that round or the next.
5. The average is that of the listed members' numbers, each counted once, and of nothing else.
6. A straggler is told that it was excluded, and gets a shared state for a later round.
7. A copy that dies or freezes, at any point, can't keep the others from closing the round.
