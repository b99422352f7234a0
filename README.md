# punchcheck

A Stet library, with a small command, that checks an orienteer's punches against a course of fixed
sequences, free-order groups and butterfly loops. An accepted run shows which punch satisfied each
visit, and a rejected one names the first visit that couldn't be met. On request, it gives a full
account of every visit that's missing.

## The command

Build it with `stet build`, and give it a course file and a run file.

examples/forest.course:
```
sequence 31        # fixed order
any-order 41 42    # a free-order group
butterfly 100      # the center
  loop A 51 52     # a name, and then the controls, without the center
  loop B 61
```
examples/ann.run:
```
loops B A          # the assigned order, with one line for each butterfly
punches 31 42 41 99 100 61 100 51 52 100
```
```
$ tmp/main examples/forest.course examples/ann.run
ACCEPTED

visit  control  punch  requirement
    1       31      1  section 1, fixed order
    2       41      3  section 2, any order
    3       42      2  section 2, any order
    4      100      5  section 3, center, on arrival
    5       61      6  section 3, loop B
    6      100      7  section 3, center, after loop B
    7       51      8  section 3, loop A
    8       52      9  section 3, loop A
    9      100     10  section 3, center, after loop A

Punches not counted: 4 (control 99)

$ tmp/main examples/forest.course examples/ben.run
REJECTED: no punch for visit 9, control 100 (section 3, center, after loop B)
It had to come after punch 9, at control 61.
Punch 4, at control 100, already counted for visit 4.
Punch 7, at control 100, already counted for visit 7.
Punch 8, at control 100, came too early.
...
```
It exits with 0 if the run is accepted, 1 if it's rejected, 2 if a file can't be read or has a
mistake, and 3 if the output couldn't be written. If its output is a pipe that has been closed, it
exits quietly with 141.

A course has any number of sections, which are run from top to bottom. A butterfly needs a punch at
its center on arrival and after every loop, so a course that also lists the center just before or
after it is refused. Two butterflies in a row with one center are written as one butterfly, with all
their loops. A course is also refused if it lists any other control twice in a row, or twice in one
group. A group of several controls may share them with its neighbors, and a control may come again
later in the course. Each mention needs its own punch.

Take care when a group shares a control with both its neighbors. `sequence 31` / `any-order 31 32` /
`sequence 31` is allowed, and needs three punches at 31, two of them in a row. Everyone who punches
just 31, 32, 31 is rejected, and nothing warns you about the course.

Control codes are whole numbers from 0. A run file has exactly one `punches` line, with the whole
card in the order that it was punched. Its `loops` lines may come before or after that.

In either file, `#` starts a comment. But a line that has a keyword is refused if its first `#` is
directly followed by a digit, as in `sequence 31 32 #33`, since a control would be lost. Every other
comment stays one, and nothing in it is read. So `sequence 31 32 # 33` has no control 33, and a line
that begins with `#33` is ignored.

A course file is refused if a loop's name is a whole number above 30, as in `loop 51 52`. Real codes
start at 31, so that's likelier to be the first control of a loop without a name. `loop 7 8` is
still a loop named 7, whose only control is 8. A course that's built from values may use any name.

Where a refusal quotes what it found in place of a keyword or a control, it shows each character
outside ASCII by its number. So a no-break space gives `but found 31<U+00A0>32`. A loop's name is
shown as it was written.

These mistakes can go unnoticed:
- A file has no closing line, so one that was cut short may be judged as if it were whole.
- A card whose codes are pasted twice on one line reads as one card with repeated punches, so
  `punches 32 31 32 31` passes `sequence 31 32`.
- A card that wasn't cleared can pass on an earlier run's punches. `punches 31 32 33 31 33` passes
  `sequence 31 32 33`, even if the first three are from an earlier run, and this one skipped 32.

### Spare units

If a control's unit fails, and the crew puts out one that records another code, add a `spare` line
to the course.

examples/mended.course:
```
sequence 31 32 33
spare 132 for 32    # The unit at 32 failed, and one that records 132 was put out.
```
A punch with code 132 then counts as a punch at control 32, at any of its visits, and 32 itself
still counts. The report, with or without `--account`, reads as if those punches had the control's
own code. It then lists them all, counted or not, so that it can be matched to the card. For
`punches 31 132 99 33`:
```
$ tmp/main examples/mended.course examples/dag.run
ACCEPTED

visit  control  punch  requirement
    1       31      1  section 1, fixed order
    2       32      2  section 1, fixed order
    3       33      4  section 1, fixed order

Punches not counted: 3 (control 99)

Punches at spare units: 2 (code 132, control 32)
```
A control may have several spares, each on its own line, and repeating a line changes nothing. The
line may stand anywhere in the file. It isn't a section, and it doesn't end a butterfly's loops.

The course is refused, with the line's number, if the line has any other form or the control after
`for` isn't on the course. It's also refused if the spare's code is that of another control on the
course, or of a spare for another control, since a card couldn't show which of the two was visited.

A spare's code counts even if it was punched before the unit was moved, since a card has no times.
If unit 132 stood elsewhere earlier, a runner who punched it there may pass without reaching 32.

### A full account

With `--account`, a rejection lists every missing visit. An accepted run, the exit codes and the
refusal of bad files are the same as without it.
```
$ tmp/main --account examples/forest.course examples/cleo.run
REJECTED: 2 of 9 visits missing
Section 3: the card fits loops A B, but B A was assigned.
Visit 5, control 61 (section 3, loop B): out of order, at punch 8.
Visit 6, control 100 (section 3, center, after loop B): out of order, at punch 9.

visit  control  punch  requirement
    1       31      1  section 1, fixed order
    2       41      2  section 2, any order
    3       42      3  section 2, any order
    4      100      4  section 3, center, on arrival
    5       61      -  section 3, loop B
    6      100      -  section 3, center, after loop B
    7       51      5  section 3, loop A
    8       52      6  section 3, loop A
    9      100      7  section 3, center, after loop A

Punches not counted: 8 (control 61), 9 (control 100)
```
The account reads the card so that as few visits as possible are missing, and NOTES.md says how ties
are settled. So its first missing visit may come before the one that the plain ruling names. Each
missing visit gets the first of these reasons that applies:
- `never punched`: the card has no punch at that control.
- `out of order`, with the uncounted punches at that control. A punch at the same control as the one
  just before it is only a double punch, and is left out.
- `no fresh punch`.

If the whole card would have been accepted under other loop orders, there's a line for each
butterfly whose order would differ. The run stays rejected, and its missing visits are those of the
assigned order. A butterfly with more than six loops is tried only in its assigned order. So if a
rejected account shows no other orders, it has a line in their place for each such butterfly:
```
Section 1: other orders of its 7 loops weren't tried.
```
If a rejected account has neither kind of line, no loop orders would have got the card accepted.

The time and the memory for a rejected run's account both grow with the number of visits times the
number of punches. The search takes 8 bytes for each such pair, where a whole group counts as one
visit. With 2,000 of each, an account takes about 0.05 seconds and 32 MB, and with 20,000 of each
about 3 seconds and 3 GB. No limit is set, so a much larger one can run out of memory. An accepted
run needs no search, and costs about what its plain ruling does.

## The library

Add this project's src folder to yours with `stet add PATH/src race/punchcheck`.
```stet
import race/punchcheck { Butterfly, Control, Course, Loop }

fn main() {
  loops: List<Loop> = [Loop { name: "A", controls: [51, 52] }, Loop { name: "B", controls: [61] }]
  course = Course([
    :sequence([31]),
    :any_order([41, 42]),
    :butterfly(Butterfly { center: 100, loops }),
  ])

  route = course.route([["B", "A"]])  // One loop order for each butterfly.
  punches: List<Control> = [31, 42, 41, 99, 100, 61, 100, 51, 52, 100]
  match route.check(punches).verdict {
    :accepted(matches) => for met in matches {
      Console.print("control {met.visit.control}: punch {met.punch}")
    }
    :rejected(_, missing) => Console.print("no punch for control {missing.control}")
  }
}
```
`Course(...)` fails with a `CourseError` if the course has a flaw, and `route` with an `OrderError`
unless each order names each of its butterfly's loops once. `check` can't fail, and returns a
`Ruling`, whose `verdict` is accepted or rejected. The library counts punches and sections from 0,
so `met.punch` is an index into your own list, and its messages count from 1. `read_course`,
`read_run` and `explain` read the command's files and word its report.
src/punchcheck.stet lists the whole interface.

`account_for(course, loop_orders, punches)` returns an `Account`, and fails as `route` does. Its
`entries` have each visit with its punch, or the reason that it's missing, and `other_orders` has
any other loop orders that fit. If a rejected run has none, `untried` lists the butterflies with too
many loops to try. `missing_count()` is 0 exactly when the run is accepted, and `explain_account`
words the report.

Spares are the second argument of `Course`, which fails with `:flawed_spare` if one is refused.
Rulings and accounts follow them, so pass the punches just as the card has them.
```stet
import race/punchcheck { Control, Course, Spare }

fn main() {
  course = Course([:sequence([31, 32, 33])], [Spare { code: 132, control: 32 }])
  punches: List<Control> = [31, 132, 99, 33]
  ruling = course.route([]).check(punches)
  Console.print(punchcheck.explain(ruling, punches))
}
```
A `Ruling` and an `Account` each hold their course's spares, so `explain` and `explain_account`
always give the command's words. `course.spares.control_of(code)` gives any punch's control.

A check takes time in proportion to the number of punches times the size of the largest group. A
group of 1,000 controls takes about a millisecond, and one of 100,000 about two seconds.

### Code that was written for an earlier version

`explain(ruling, punches)` needs no change. These no longer compile:

| Before | Now |
|-|-|
| `explain(ruling, punches, course.spares)` | `explain(ruling, punches)` |
| `match ruling { ... }` | `match ruling.verdict { ... }`, with the same cases |
| `ruling is :accepted(_)` | `ruling.verdict is :accepted(_)` |
| Building or editing a `Ruling` or an `Account` | Get it from `check` or `account_for` |

## What's proved, and what's tested

The proofs begin at a course's sections and spares, a runner's loop orders and their punches, as
values in the library. They end at the `Ruling` or the `Account`. The files before that and the
report after it are only tested, apart from one rule. It's proved that a run file is read only if
exactly one of its lines is a `punches` line, and that the run's punches are that line's. Splitting
a file into lines and words, and reading its codes, are only tested.

In all these rules, a punch with a spare's code counts as a punch at that spare's control.

Proved, for every course and every run:
- A course is refused exactly when it has one of the flaws that NOTES.md lists, and the refusal
  points to the first flawed section, or else to the first flawed spare. Any other course is kept as
  it was given: each spare's code stands for its control, and every other code for itself.
- Loop orders are accepted exactly when there's one for each butterfly, which names each of its
  loops once and nothing else.
- The runner's route has all the course's visits in the course's order, and no others. Each
  butterfly's loops are in the order given for that butterfly, with the center before the first and
  after each. Only the visits of one free-order group may change places.
- No route asks for one control twice in a row, or twice in one group, except where a group of
  several controls meets another section.
- A run is accepted exactly when the runner made the course's visits in a valid order. That means
  that the punches can be cut into one stretch for each section in turn, and each stretch has a
  punch for every visit of its section, in order unless it's a free-order group. src/rules.stet has
  this definition.
- Adding a punch anywhere to an accepted run leaves it accepted.
- It makes no difference to whether a run is accepted which of a control's units was punched. A run
  that would be accepted without the course's spares is accepted with them.
- Nobody is accepted who punched none of the units of one of the course's controls, or who has fewer
  than n + 1 punches at the center of a butterfly with n loops.
- The punches that a ruling gives for its visits are at the right controls and in a valid order, and
  none counts twice. Each is the earliest that could serve, given those for the visits before it.
- A rejection names the first visit that can't be met along with those before it, however the
  punches are read. That visit is in the first section that the runner didn't complete. Every punch
  at its control has already counted, or came before the punch for a visit that has to come first.
- An account is refused exactly when the loop orders are. Otherwise it lists all the route's visits.
  Its punches are at the right controls and in a valid order, none counts twice, and no other such
  reading of the card has fewer missing visits.
- An account has no missing visit exactly when the run is accepted. It then has the ruling's own
  punches, and no other loop orders.
- If a rejected run's `Account` has no other loop orders, it lists every butterfly of more than six
  loops as untried. That it lists no others, and their order, are only tested.
- A `Ruling` and an `Account` hold their course's spares. That the report uses them is only tested.
- `Course(...)`, `route` and `check` always end, and never panic, given enough memory. In
  `account_for`, that's proved only of the search for the fewest missing visits, so the rules about
  an account hold whenever it gives an answer.

Only tested:
- Reading the files. Drawn courses and runs are written in varied layouts, and have to read back the
  same. A misspelled keyword or control, a number that's written with `#`, a loop that's named like
  a control, a flawed spare or a second `punches` line has to be reported with its line.
- The report. On drawn races, each of its rows, punch numbers and reasons is checked against the
  course and the card. With spares, it has to read as it does for the controls' own codes, and then
  list the punches at spare units.
- How an account settles ties, and that its punches are the earliest. On short drawn races, it's
  compared with a model that ranks every valid reading.
- The reason for each missing visit.
- That the library's words are the command's, on drawn races with and without spares.
- That other loop orders are found whenever some fit, and which are chosen. They're compared with a
  model that tries every choice of orders. On drawn races with up to eight loops in a butterfly, a
  card that's valid under other orders has to get a line about loop order.
- Which flaw or mistake a refusal names, its control and loop, and its wording.
- The command, its exit codes, its handling of very large files, and that an account of 2,000 visits
  and punches takes under two seconds.

Rulings on drawn races are also compared with a model that tries every valid order.

Checked at run time:
- A `Control` can't be negative. Code that makes one from a negative number panics, and `Control.of`
  returns none for it.
- Other loop orders are shown only if the card would be accepted under them, with the other
  butterflies as assigned. On every call that finds some, `check` rules on the card under those
  orders, and `account_for` panics if it's rejected. It's proved that this check is never skipped.
  That it's made on the same orders that the account shows is only tested.
