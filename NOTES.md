# Notes

## Open questions about the spec
None.

## Rules that must always hold
1. If I made every required visit in a valid order, I'm accepted, whatever stray or repeated
   punches are on my card.
2. Nobody is accepted who missed a visit, or made it out of order.
3. One punch never counts for two visits, so every return to a butterfly's center needs a fresh one.
4. I'm judged on the loop order that I was assigned, and never on a guessed one.
5. An accepted run shows, for each visit, a punch that really was made at that control.
6. A rejected run's plain ruling names the first requirement that couldn't be met.
7. A mistake in a course or a file is reported as a mistake, and never as a ruling on a runner.
8. A ruling is never made on punches from more than one `punches` line.
9. An account's punches form a valid reading, and no valid reading has fewer missing visits.
10. An account has no missing visit exactly when the run is accepted, and then it shows the ruling's
    own punches.
11. A loop order is shown only if the card really would be accepted under the orders shown, with the
    other butterflies as assigned.
12. It makes no difference to whether I'm accepted which of a control's units I punched.
13. A course without spares gets the same rulings and accounts as it did before there were spares,
    and as fast, except where rules 14 to 16 call for a refusal or another line.
14. A value that's written as `#33` on a line with a keyword, or a code above 30 that comes first on
    a loop's line, is never dropped silently.
15. For one course and card, the library's words are the command's.
16. If a rejected account says nothing about loop orders, none would have got the card accepted.

## Other rules
- A plain ruling names the first visit that can't be met together with those before it, however the
  punches are read. That may be later than the runner's real mistake: someone who skips a center, or
  a control that comes again later, can be told that the control after it came too early.
- If several controls of a free-order group are missing, a plain ruling names the one that's listed
  first, and shows no matches for the visits that are listed after it.
- If several punches could satisfy a visit, the earliest is shown.
- A reading gives punches to some visits, and leaves the others missing. Each punch is at its
  visit's control, none counts twice, and they're in the route's order, except within one group.
- If several readings have the fewest missing visits, the account is the one that meets the first
  visit where they differ in what's met, in the table's order. Each visit that it meets then gets
  its earliest possible punch, in turn.
- If several choices of loop orders fit a rejected card, the butterflies are settled in the course's
  order. Each takes the first order that still lets the whole card fit, ranking orders like words in
  a dictionary whose alphabet is the assigned order.
- Only the order of punches is judged, and not their times. A start or a finish is checked only if
  the course lists it as a control.
- A course is refused if it, a section or a loop is empty, if a butterfly has no loops or two of one
  name, or if a loop lists its own center.
- A course is also refused if it doubles a control. The refusal names the control, and the loop if
  it's in one. Any other reuse is allowed, and each mention needs its own punch. It's doubled if:
  - a sequence or a loop lists it twice in a row;
  - a free-order group lists it twice, anywhere; or
  - a section begins at it, and the section before ends at it. A butterfly begins and ends at its
    center, and a group of one at that control. A larger group has no fixed beginning or end.
- A group is allowed even if none of its orders avoids its neighbors. So `sequence 31` /
  `any-order 31 32` / `sequence 31` is a valid course, and needs three punches at 31.
- A refusal points to the first flawed section. A clash between two sections is a flaw of the later
  one, and is named only if that section has no flaw of its own.
- A punch with a spare's code is a punch at that spare's control, in every rule here. So a punch at
  a control's own unit and one at its spare, in a row, are a double punch.
- A spare is refused if its control isn't on the course, if its code is another control of the
  course, or if an earlier spare gives its code to another control, since one code may not stand for
  two controls. The refusal points to the first such spare, and only if the sections have no flaw.
- A spare with its control's own code, as in `spare 32 for 32`, changes nothing. Punches with that
  code aren't listed as made at a spare unit.
- A butterfly with n loops needs n + 1 punches at its center.
- A loop's controls are in fixed order. Its name is case-sensitive, and in a file is one word. There
  it can't be a number above 30, of any length, that's written in just the digits 0 to 9.
- A run file has exactly one `punches` line. A second, even with no codes, is reported with its line
  number. A blank card is a `punches` line with no codes.
- A file needs no closing line.
- Files are UTF-8, `#` starts a comment, and 031 is the same control as 31.
- A line that has one of its file's keywords is refused if its first `#` is directly followed by a
  digit from 0 to 9. That's named before any other mistake on the line. A line that begins with any
  other word is refused for that word.
- A line, and any comment on it, ends at any of Unicode's line breaks: LF, CR LF, a CR by itself,
  a vertical tab, a form feed, U+0085, U+2028 or U+2029. Each counts in a message's line number.
