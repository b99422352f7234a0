# Notes

## Open questions about the spec
- **Which requirement is "the first that couldn't be met"?** We name the first visit that can't be
  met together with all the visits before it, however the punches are read. That may be later than
  the runner's real mistake. Someone who skips the center between two loops, and punches it after
  the second, has still returned to the center after the first loop. So the ruling names the first
  control of the second loop, which wasn't punched after that return.
- **Does a butterfly begin with a punch at its center?** We say yes, so a butterfly with n loops
  needs n + 1 punches there. A course that also lists the center just before or after the butterfly
  asks for one more.
- **May a course list a control twice in a row, or twice in one group?** We allow it, and each
  mention needs its own punch.

## Rules that must always hold
1. If I made every required visit in a valid order, I'm accepted, whatever stray or repeated
   punches are on my card.
2. Nobody is accepted who missed a visit, or made it out of order.
3. One punch never counts for two visits, so every return to a butterfly's center needs a fresh one.
4. I'm judged on the loop order that I was assigned, and never on a guessed one.
5. An accepted run shows, for each visit, a punch that really was made at that control.
6. A rejected run names the first requirement that couldn't be met.
7. A mistake in a course or a file is reported as a mistake, and never as a ruling on a runner.
