# Notes

## Open questions about the spec
- **Which requirement is "the first that couldn't be met"?** We name the first visit that can't be
  met together with all the visits before it, however the punches are read. That may be later than
  the runner's real mistake. Someone who skips the center between two loops, and punches it after
  the second, has still returned to the center after the first loop. So the ruling names the first
  control of the second loop, which wasn't punched after that return.
- **Does a butterfly begin with a punch at its center?** We say yes, so a butterfly with n loops
  needs n + 1 punches there. A course that also lists the center just before or after the butterfly
  asks for one more.
- **May a course list a control twice in a row, or twice in one group?** We allow it, and each
  mention needs its own punch.

## Rules that must always hold
1. If I made every required visit in a valid order, I'm accepted, whatever stray or repeated
   punches are on my card.
2. Nobody is accepted who missed a visit, or made it out of order.
3. One punch never counts for two visits, so every return to a butterfly's center needs a fresh one.
4. I'm judged on the loop order that I was assigned, and never on a guessed one.
5. An accepted run shows, for each visit, a punch that really was made at that control.
6. A rejected run names the first requirement that couldn't be met.
7. A mistake in a course or a file is reported as a mistake, and never as a ruling on a runner.

## Other rules
- If several controls of a free-order group are missing, the ruling names the one that's listed
  first, and shows no matches for the visits that are listed after it.
- If several punches could satisfy a visit, the earliest is shown.
- Only the order of punches is judged, and not their times. A start or a finish is checked only if
  the course lists it as a control.
- A course is refused if it, a section or a loop is empty, if a butterfly has no loops or two of one
  name, or if a loop lists its own center. Different loops and sections may share controls.
- A loop's controls are in fixed order. Its name is case-sensitive, and in a file is one word.
- A run file with no `punches` line is a mistake. A blank card is a `punches` line with no codes.
- Files are UTF-8, `#` starts a comment, and 031 is the same control as 31.
- A line, and any comment on it, ends at any of Unicode's line breaks: LF, CR LF, a CR by itself,
  a vertical tab, a form feed, U+0085, U+2028 or U+2029. Each counts in a message's line number.
