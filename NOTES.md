# Notes

## Rules that must always hold
1. If I made every required visit in a valid order, I'm accepted, whatever stray or repeated
   punches are on my card.
2. Nobody is accepted who missed a visit, or made it out of order.
3. One punch never counts for two visits. So every return to a butterfly's center needs a fresh one,
   and a butterfly with n loops needs n + 1 punches there.
4. I'm judged on the loop order that I was assigned, and never on a guessed one.
5. An accepted run shows, for each visit, a punch that really was made at that control.
6. A rejected run's plain ruling names the first visit that can't be met together with those before
   it, however the punches are read. That may be later than the runner's real mistake: someone who
   skips a center, or a control that comes again later, can be told that the control after it came
   too early.
7. A mistake in a course or a file is reported as a mistake, and never as a ruling on a runner.
8. A ruling is never made on punches from more than one `punches` line. A run file needs exactly
   one, and a second, even with no codes, is reported with its line number.
9. An account's punches form a valid reading, and no valid reading has fewer missing visits. A
   reading gives punches to some visits, and leaves the others missing. It's valid if each punch is
   at its visit's control, none counts twice, and they're in the route's order, except within one
   group.
10. An account has no missing visit exactly when the run is accepted, and then it shows the ruling's
    own punches.
11. A loop order is shown only if the card really would be accepted under the orders shown, with the
    other butterflies as assigned.
12. A punch with a spare's code is a punch at that spare's control, in every rule here. So it makes
    no difference to whether I'm accepted which of a control's units I punched, and a punch at its
    own unit and one at its spare, in a row, are a double punch.
13. A value that's written as `#33` on a line with a keyword, or a code above 30 that comes first on
    a loop's line, is never dropped silently. A digit here is one of 0 to 9.
    - A line that has one of its file's keywords is refused if its first `#` is directly followed by
      a digit. That's named before any other mistake on the line. A line that begins with any other
      word is refused for that word.
    - A loop's line is refused if its name is a number above 30, of any length, in just digits.
14. For one course and card, the library's words are the command's.
15. If a rejected account says nothing about loop orders, none would have got the card accepted.

## Other rules

### Rulings and accounts
- Only the order of punches is judged, and not their times. A start or a finish is checked only if
  the course lists it as a control.
- If several controls of a free-order group are missing, a plain ruling names the one that's listed
  first. It shows no matches for the visits that are listed after the one that it names.
- If several readings have the fewest missing visits, the account is the one that meets the first
  visit where they differ in what's met, in the table's order. Each visit that it meets then gets
  its earliest possible punch, in turn.
- If several choices of loop orders fit a rejected card, the butterflies are settled in the course's
  order. Each takes the first order that still lets the whole card fit, ranking orders like words in
  a dictionary whose alphabet is the assigned order.

### Courses
- A refusal for a doubled control names the control, and the loop if it's in one.
- A clash between two sections is a flaw of the later one, and is named only if that section has no
  flaw of its own.
- A spare with its control's own code, as in `spare 32 for 32`, changes nothing. Punches with that
  code aren't listed as made at a spare unit.
- A loop's controls are in fixed order. Its name is case-sensitive, and in a file is one word.

### Files
- Files are UTF-8, and 031 is the same code as 31.
- A blank card is a `punches` line with no codes.
- A line, and any comment on it, ends at any of Unicode's line breaks: LF, CR LF, a CR by itself,
  a vertical tab, a form feed, U+0085, U+2028 or U+2029. Each counts in a message's line number.
- A mistake in the course's file is named before any in the run's. Within the course's file, a line
  that can't be read is named before any flaw of the course, even one on an earlier line.
