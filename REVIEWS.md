# Reviews

## 2027-01-06, at 7a9bb01 (after spare units)

**No bug found.** A / below separates a file's lines.

### What was tried
- 20,000 random races through the command, with and without `--account`, against a separate model
  that tries every set of visits and every loop order. They had few codes, so many ties, with spares
  anywhere in the file, flawed sections and spares, loops named like keywords, and every line break.
  Each report, exit code and refused line number matched.
- Odd files: byte order marks, bad UTF-8, escape characters, codes around 2^63, malformed spares, a
  spare for a spare, an empty run, a link, swapped arguments and a report piped back in. Also output
  that's full or closed.
- Large input: a million controls with a spare each (1.4 s), 200,000 loops or butterflies (0.5 s), a
  group of 100,000 (2.4 s), and rejected accounts in five shapes, of 2,000 visits and punches (up to
  0.05 s) and of 20,000 (up to 5 s and 3 GB).
- Two large runs without spares, against the build before spares. The output was the same, and the
  times were within 10%.
- The README's examples, with the library called from a separate project.

### Known gaps, for the owner to decide
README.md or NOTES.md names each of these, so none is counted as a bug. Each was seen.
1. **`explain` can give an official a false reason, with no warning.** On `sequence 31 32 33` /
   `spare 132 for 32`, with punches 132, 31, 33, `explain(ruling, punches)` says `Control 32 was
   never punched.` and lists no spare punches. The true reason is that punch 1 came too early. The
   ruling is right, and so is the command. But every library caller from before spares makes just
   this call, and still compiles, while `read_course` now lets spares in. Should it be possible to
   leave the spares out?
2. **A unit that's moved from another of the course's controls can't be a spare.** On
   `sequence 31 32 33`, `spare 33 for 32` exits with 2, and so does `spare 132 for 32` /
   `spare 132 for 33`. The ticket lists neither refusal, and those cards still need editing by hand.
   This is the open question in NOTES.md.
3. **A file that was cut short is judged as if it were whole.** On `sequence 31 32 33`, a good card
   cut to `punches 31 32 3` is rejected. If the course is cut to `sequence 31 32`, a runner who
   skipped 33 is accepted.
4. **A card that's pasted twice on one line can pass.** On `sequence 31 32`, a runner who punched
   32, 31 is accepted if the file says `punches 32 31 32 31`.
5. **A plain ruling can blame the control after the real mistake.** On `sequence 31 32 33 34 32 35`,
   `punches 31 33 34 32 35` skips the first 32, but is told that 33 came too early.
6. **An account has no size limit.** With memory held to 500 MB, one of 10,000 visits and punches
   ran out, and ended with a stack trace and exit code 102, which README.md doesn't list. No real
   course comes near that size.

### What README.md calls proved
Each listed rule is backed by its claims. Three limits of the proofs about an account weren't plain,
and README.md now gives them:
- Nothing claims that an `Account` holds its course's spares. In a copy that left them out, the
  claims of `account_for` were still proved. Tests caught it.
- The claim about other loop orders shares `orders_as_shown` with the check at run time. In a copy
  where that gave the assigned orders, the claim was still proved. Tests caught that too.
- `account_for` as a whole isn't proved to end, or never to panic.
