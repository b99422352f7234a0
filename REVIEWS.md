# Reviews

## 2027-01-06, at 7a9bb01 (after spare units)

**No bug found.** A / below separates a file's lines.

### What was tried
- 20,000 random races through the command, with and without `--account`, against a separate model
  that tries every set of visits and every loop order. They had few codes, so many ties, with spares
  anywhere in the file, flawed sections and spares, loops named like keywords, and every line break.
  Each report, exit code and refused line number matched.
- Odd files: byte order marks, bad UTF-8, escape characters, codes around 2^63, malformed spares, a
  spare for a spare, an empty run, a link, swapped arguments and a report piped back in. Also output
  that's full or closed.
- Large input: a million controls with a spare each (1.4 s), 200,000 loops or butterflies (0.5 s), a
  group of 100,000 (2.4 s), and rejected accounts in five shapes, of 2,000 visits and punches (up to
  0.05 s) and of 20,000 (up to 5 s and 3 GB).
- Two large runs without spares, against the build before spares. The output was the same, and the
  times were within 10%.
- The README's examples, with the library called from a separate project.

### Known gaps, for the owner to decide
README.md or NOTES.md names each of these, so none is counted as a bug. Each was seen.
1. **`explain` can give an official a false reason, with no warning.** On `sequence 31 32 33` /
   `spare 132 for 32`, with punches 132, 31, 33, `explain(ruling, punches)` says `Control 32 was
   never punched.` and lists no spare punches. The true reason is that punch 1 came too early. The
   ruling is right, and so is the command. But every library caller from before spares makes just
   this call, and still compiles, while `read_course` now lets spares in. Should it be possible to
   leave the spares out?
2. **A unit that's moved from another of the course's controls can't be a spare.** On
   `sequence 31 32 33`, `spare 33 for 32` exits with 2, and so does `spare 132 for 32` /
   `spare 132 for 33`. The ticket lists neither refusal, and those cards still need editing by hand.
   This is the open question in NOTES.md.
3. **A file that was cut short is judged as if it were whole.** On `sequence 31 32 33`, a good card
   cut to `punches 31 32 3` is rejected. If the course is cut to `sequence 31 32`, a runner who
   skipped 33 is accepted.
4. **A card that's pasted twice on one line can pass.** On `sequence 31 32`, a runner who punched
   32, 31 is accepted if the file says `punches 32 31 32 31`.
5. **A plain ruling can blame the control after the real mistake.** On `sequence 31 32 33 34 32 35`,
   `punches 31 33 34 32 35` skips the first 32, but is told that 33 came too early.
6. **An account has no size limit.** With memory held to 500 MB, one of 10,000 visits and punches
   ran out, and ended with a stack trace and exit code 102, which README.md doesn't list. No real
   course comes near that size.

### What README.md calls proved
Each listed rule is backed by its claims. Three limits of the proofs about an account weren't plain,
and README.md now gives them:
- Nothing claims that an `Account` holds its course's spares. In a copy that left them out, the
  claims of `account_for` were still proved. Tests caught it.
- The claim about other loop orders shares `orders_as_shown` with the check at run time. In a copy
  where that gave the assigned orders, the claim was still proved. Tests caught that too.
- `account_for` as a whole isn't proved to end, or never to panic.

## 2027-01-06, at 8a4ed13 (a second look)

**No bug found.** This review looked where the one above didn't. It didn't go over what README.md
calls proved again.

### What was tried
- 10,000 races of a real size, up to 126 visits, with groups of up to nine, several butterflies of
  up to seven loops, and spares. Each card was a clean run, which could have loops swapped, punches
  dropped or moved, and strays. Every report and exit code matched a new model, with and without
  `--account`. Of those cards, 1,796 fitted other loop orders, 382 of them in several butterflies.
- 3,000 such races without spares, against the builds from before spares and from before accounts.
  The output was the same.
- The command line: missing, extra and misspelled arguments, odd file names, folders, a link to
  itself, standard input, a pipe that stalls for 35 seconds, closed or full standard error, and
  output sent to the run file.
- Text from other programs: no-break and zero-width spaces, commas, signs, times, other scripts'
  digits, UTF-16, Latin-1, a wrapped card and two files joined. Each was refused with exit code 2.
- Eight shapes of account that were chosen to be slow, such as the longest lists of reasons and six
  loops that differ only at their ends. They took up to 0.07 s with 2,000 visits and punches, and
  0.7 s with 8,000. Also 200,000 codes that share their low bits, 300,000 lines that end in CR or
  U+2028, and a blank card for a million controls, each in under a second.
- The library, with what no file can hold: loop names that are empty or have spaces or line breaks,
  a card that's a slice of a longer list, and one route used for a million runners.

### More known gaps, for the owner to decide
The six above still stand, since the code hasn't changed. README.md or NOTES.md names each of these
too, so none is counted as a bug. Each was seen.

7. **A spare's code counts whenever it was punched.** On `sequence 31 32 33` / `spare 132 for 32`,
   `punches 31 132 33` is accepted. If unit 132 stood at another course's control until it was
   moved, that includes a runner who punched it there by mistake, and never reached 32.
8. **A card that wasn't cleared can pass.** On `sequence 31 32 33`, `punches 31 32 33 31 33` is
   accepted, though the first three may be from an earlier run, and this one skipped 32.
9. **A control that's written with `#` is dropped, with the rest of its line.** `sequence 31 32 #33`
   accepts `punches 31 32`. On `sequence 31 32 33`, `punches 31 #32 33` is told that 32 was never
   punched.
10. **A plain ruling can list a group's good punches as not counted.** On `any-order 41 42 43` /
    `sequence 31`, `punches 42 43 31` rightly names 41, but shows no table, and lists all three
    punches as not counted. `--account` counts all three.
11. **Two that earlier tickets settled still give no warning.** `sequence 31` / `any-order 31 32` /
    `sequence 31` rejects `punches 31 32 31`. And a clean run of seven loops in the wrong order gets
    no line about loop order, nor one to say that other orders weren't tried.
