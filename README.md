# punchcheck

punchcheck tells whether an orienteer ran their course correctly. It's a Stet library for people who
write race software, with a small command that runs it on files.

In orienteering, a runner visits checkpoints that are called **controls**. Each has an electronic
unit with a code, such as 31. The runner makes a **punch** there, which records that code on the
**card** that they carry. A **course** lists the controls to visit, in sections that are run one
after another. There are three kinds of section:

- A **sequence** has controls that must be visited in the order that they're listed.
- A **group** has controls that may be visited in any order.
- A **butterfly** has loops that all leave from one control, its **center**, and return to it. Each
  runner is assigned an order for the loops, and punches the center on arrival and after every loop.

Each stop that the course asks for is a **visit**, and needs a punch of its own. A run is accepted
if it has all its visits in a valid order, whatever else was punched. The **ruling** shows which
punch counted for each visit, or names the first visit that couldn't be met.

## Checking a run

Build the command with `stet build`, which writes tmp/main. It takes a course file and a run file.
This course has one section of each kind:
```
$ cat examples/forest.course
sequence 31        # fixed order
any-order 41 42    # a free-order group
butterfly 100      # the center
  loop A 51 52     # a name, and then the controls, without the center
  loop B 61
```
A run file has the runner's loop order and the codes on their card. Ann also punched control 99,
which isn't on the course, and that does her no harm:
```
$ cat examples/ann.run
loops B A          # the assigned order, with one line for each butterfly
punches 31 42 41 99 100 61 100 51 52 100

$ tmp/main examples/forest.course examples/ann.run
ACCEPTED

visit  control  punch  requirement
    1       31      1  section 1, fixed order
    2       41      3  section 2, any order
    3       42      2  section 2, any order
    4      100      5  section 3, center, on arrival
    5       61      6  section 3, loop B
    6      100      7  section 3, center, after loop B
    7       51      8  section 3, loop A
    8       52      9  section 3, loop A
    9      100     10  section 3, center, after loop A

Punches not counted: 4 (control 99)
```
The `punch` column gives each punch's place on the card. Ben punched the center three times, but not
after his last loop, so he's rejected:
```
$ cat examples/ben.run
loops A B
punches 31 41 42 100 51 52 100 100 61    # He didn't punch the center after his last loop.

$ tmp/main examples/forest.course examples/ben.run
REJECTED: no punch for visit 9, control 100 (section 3, center, after loop B)
It had to come after punch 9, at control 61.
Punch 4, at control 100, already counted for visit 4.
Punch 7, at control 100, already counted for visit 7.
Punch 8, at control 100, came too early.

visit  control  punch  requirement
    1       31      1  section 1, fixed order
    2       41      2  section 2, any order
    3       42      3  section 2, any order
    4      100      4  section 3, center, on arrival
    5       51      5  section 3, loop A
    6       52      6  section 3, loop A
    7      100      7  section 3, center, after loop A
    8       61      9  section 3, loop B

Punches not counted: 8 (control 100)
```

### Listing every missing visit

A plain ruling stops at the first visit that's missing. With `--account`, a rejected run gets an
**account**, which lists them all, and says if the loops were run in another order:
```
$ cat examples/cleo.run
loops B A
punches 31 41 42 100 51 52 100 61 100    # She ran loop A first.

$ tmp/main --account examples/forest.course examples/cleo.run
REJECTED: 2 of 9 visits missing
Section 3: the card fits loops A B, but B A was assigned.
Visit 5, control 61 (section 3, loop B): out of order, at punch 8.
Visit 6, control 100 (section 3, center, after loop B): out of order, at punch 9.

visit  control  punch  requirement
    1       31      1  section 1, fixed order
    2       41      2  section 2, any order
    3       42      3  section 2, any order
    4      100      4  section 3, center, on arrival
    5       61      -  section 3, loop B
    6      100      -  section 3, center, after loop B
    7       51      5  section 3, loop A
    8       52      6  section 3, loop A
    9      100      7  section 3, center, after loop A

Punches not counted: 8 (control 61), 9 (control 100)
```

### Replacing a unit that failed

If a control's unit fails, the crew may put out a **spare** that records another code. Add a `spare`
line to the course, and a punch at either unit counts for that control:
```
$ cat examples/mended.course
sequence 31 32 33
spare 132 for 32    # The unit at 32 failed, and one that records 132 was put out.

$ cat examples/dag.run
punches 31 132 99 33

$ tmp/main examples/mended.course examples/dag.run
ACCEPTED

visit  control  punch  requirement
    1       31      1  section 1, fixed order
    2       32      2  section 1, fixed order
    3       33      4  section 1, fixed order

Punches not counted: 3 (control 99)

Punches at spare units: 2 (code 132, control 32)
```

### Exit codes

| Code | Meaning |
|-|-|
| 0 | The run is accepted. |
| 1 | The run is rejected. |
| 2 | The arguments are wrong, or a file can't be read or has a mistake. There's no ruling. |
| 3 | The output couldn't be written. |
| 102 | Memory ran out. This comes with a stack trace. |
| 141 | The output is a pipe that has been closed. The command ends quietly. |

## Using the library

Add this project's src folder to yours with `stet add PATH/src race/punchcheck`. This program checks
a run on a butterfly, where a spare that records 161 stands at control 61:
```stet
import race/punchcheck { Butterfly, Code, Course, Loop, Spare }

fn main() {
  loops: List<Loop> = [Loop { name: "A", controls: [51, 52] }, Loop { name: "B", controls: [61] }]
  course = Course(
    [:sequence([31]), :butterfly(Butterfly { center: 100, loops })],
    [Spare { code: 161, control: 61 }],  // A course without spares leaves this out.
  )

  route = course.route([["B", "A"]])  // One loop order for each butterfly.
  punches: List<Code> = [31, 99, 100, 161, 100, 51, 52, 100]
  match route.check(punches).verdict {
    :accepted(matches) => for met in matches {
      Console.print("control {met.visit.control}: punch {met.punch}")
    }
    :rejected(_, missing) => Console.print("no punch for control {missing.control}")
  }
}
```
It prints:
```
control 31: punch 0
control 100: punch 2
control 61: punch 3
control 100: punch 4
control 51: punch 5
control 52: punch 6
control 100: punch 7
```
Always pass the punches just as the card has them. The library counts punches and sections from 0,
so `met.punch` is an index into your own list, but its messages and reports count from 1.

- `Course(sections, spares)` fails with a `CourseError` if the course has a flaw.
- `course.route(loop_orders)` returns one runner's **route**, which lists the visits that they have
  to make. It fails with an `OrderError` unless each butterfly has an order that names each of its
  loops once.
- `route.check(punches)` can't fail. It returns a `Ruling`, whose `verdict` is accepted or rejected.
- `account_for(course, loop_orders, punches)` returns an `Account`, and fails as `route` does. Its
  `entries` have each visit with its punch, or the reason that it's missing, and `missing_count()`
  is 0 exactly when the run is accepted. `other_orders` has any other loop orders that fit. If a
  rejected run has none, `untried` lists the butterflies with too many loops to try.
- `explain(ruling, punches)` and `explain_account(account, punches)` give the command's reports.
- `read_course` and `read_run` read the text of the command's files.
- `course.spares.control_of(code)` gives the control at which any punch was made.

src/punchcheck.stet lists the whole interface.

## What's proved, and what's only tested

Stet's prover shows that a rule holds for every input, while a test tries only some. Here, the
judging is proved: from a course, loop orders and punches, as values in the library, to the ruling
or the account. Reading the files and wording the report are only tested, apart from one rule below.
To check it all, run `stet prove --thorough`, and then `stet test --thorough --scripts`.

### Proved

In all of these, a punch at a spare counts as a punch at its control.

Who is accepted:
- A run is accepted exactly when the runner made the course's visits in a valid order. That means
  that the card can be cut into one stretch for each section in turn, and each stretch has a punch
  for every visit of its section, in order unless it's a group. src/spec/rules.stet defines this.
- An extra punch, anywhere on the card, never turns an accepted run into a rejected one.
- Nobody is accepted who didn't punch one of the course's controls at all. Nor is anyone who has too
  few punches at a butterfly's center, which needs one for the arrival and one for each loop.
- It makes no difference to whether a run is accepted which of a control's units was punched. A run
  that would be accepted without the course's spares is accepted with them.

What a ruling says:
- The punches that it gives for its visits are at the right controls and in a valid order, and none
  counts twice. Each is the earliest that could serve, given those for the visits before it.
- A rejection names the first visit that can't be met along with those before it, however punches
  are matched to visits. That visit is in the first section that the runner didn't complete. Every
  punch at its control has already counted, or came before the punch for a visit that has to come
  first.

What an account says:
- It lists all the runner's visits. Its punches are at the right controls and in a valid order, and
  none counts twice. No other such way of matching punches to visits leaves fewer missing.
- It has no missing visit exactly when the run is accepted. It then has the ruling's own punches,
  and no other loop orders.
- If it rejects a run and has no other loop orders, it lists every butterfly of more than six loops
  as one whose other orders weren't tried.

What a course asks for:
- A course is refused exactly when it has one of the flaws under [Courses](#courses) or
  [Spares](#spares). The refusal points to the first flawed section, or else to the first flawed
  spare. Any other course is kept as it was given: each spare's code stands for its control, and
  every other code for itself. Its rulings and accounts hold those same spares.
- A runner gets a route or an account exactly when they have one loop order for each butterfly,
  which names each of its loops once and nothing else.
- The route has all the course's visits in the course's order, and no others. Each butterfly's loops
  are in the assigned order, with the center before the first and after each. Only the visits of one
  group may change places.
- No route asks for one control twice in a group. Nor does it ask for one twice in a row, except
  where a group of several controls meets another section.

The one rule about files is that a run file is read only if exactly one of its lines is a `punches`
line, and the run's punches are then that line's.

`Course(...)`, `route` and `check` always finish, and never crash, given enough memory. In
`account_for`, that's proved only of the search for the fewest missing visits, so the rules about an
account hold whenever it gives an answer.

### Only tested

- Reading the files is tested, including how they're split into lines, words and codes. Random
  courses and runs are written in varied layouts, and have to read back the same. A misspelled
  keyword or control, a number that's written with `#`, a loop that's named like a control, a flawed
  spare or a second `punches` line has to be reported with its line.
- The report is tested on random races, where each of its rows, punch numbers and reasons is checked
  against the course and the card. With spares, it has to read as it does for the controls' own
  codes, and then list the punches at spare units. The library's words have to be the command's.
- An account's ties, and that its punches are the earliest, are tested on short random races,
  against a slow model that ranks every valid way of matching punches to visits. The reason for each
  missing visit is only tested too.
- The search for other loop orders is compared with a slow model that tries them all, to see that it
  finds some whenever any fit, and chooses the right ones. On random races with up to eight loops in
  a butterfly, a card that's valid under other orders has to get a line about loop order. Tests also
  check that only butterflies of more than six loops are listed as untried, in the course's order.
- Tests check which flaw or mistake a refusal names, its control and loop, and its wording.
- Tests run the command, check its exit codes apart from 102, give it very large files, and check
  that an account of 2,000 visits and punches takes under two seconds.

Rulings on random races are also compared with a slow model that tries every valid order.

### Checked as the program runs

- A `Control` or a `Code` can't be negative. A program that makes one from a negative number panics,
  and `Control.of` returns none for it.
- Other loop orders are shown only if the card would be accepted under them, with the other
  butterflies as assigned. On every call that finds some, `check` rules on the card under those
  orders, and `account_for` panics if it's rejected. It's proved that this check is never skipped.
  That it's made on the same orders that the account shows is only tested.

## The fine print

NOTES.md has the rules that must always hold, and a few smaller ones, such as how ties are settled.

### Mistakes that can go unnoticed

- A file has no closing line, so one that was cut short may be judged as if it were whole.
- A card whose codes are pasted twice on one line reads as one card with repeated punches, so
  `punches 32 31 32 31` passes `sequence 31 32`.
- A card that wasn't cleared can pass on an earlier run's punches. `punches 31 32 33 31 33` passes
  `sequence 31 32 33`, even if the first three are from an earlier run, and this one skipped 32.
- A spare's code counts even if it was punched before the unit was moved, since a card has no times.
  If unit 132 stood elsewhere before it stood in at 32, a runner who punched it there may pass
  without reaching 32.
- A group may share a control with both its neighbors. A course of `sequence 31`, `any-order 31 32`
  and `sequence 31` is allowed, and needs three punches at 31, two of them in a row. Everyone who
  punches just 31, 32, 31 is rejected, and nothing warns you about the course.

### Courses

A course has any number of sections. It's refused if:
- it, a section or a loop is empty;
- a butterfly has no loops, or two of one name;
- a loop lists its own center;
- a sequence or a loop lists a control twice in a row, or a group lists one twice anywhere; or
- a section begins at the control where the one before it ends. A butterfly begins and ends at its
  center, and a group of one at that control. A larger group has no fixed beginning or end, so it
  may share controls with its neighbors.

So don't list a center just before or after its butterfly, and write two butterflies in a row with
one center as one butterfly, with all their loops. A control may be used again in any other way, and
each mention needs its own punch.

### Spares

A spare's code counts at any of its control's visits, and the control's own code still counts too.
The report, with or without `--account`, reads as if punches at spares had the control's own code.
It then lists them all, counted or not, so that it can be matched to the card.

A control may have several spares, each on its own line, and repeating a line changes nothing. The
line may stand anywhere in the file. It isn't a section, and it doesn't end a butterfly's loops.

The course is refused, with the line's number, if the line has any other form or the control after
`for` isn't on the course. It's also refused if the spare's code is that of another control on the
course, or of a spare for another control, since a card couldn't show which of the two was visited.

### Files

Control codes are whole numbers from 0. A run file has exactly one `punches` line, with the whole
card in the order that it was punched. Its `loops` lines may come before or after that.

In either file, `#` starts a comment. But a line that has a keyword is refused if its first `#` is
directly followed by a digit, as in `sequence 31 32 #33`, since a control would be lost. Every other
comment stays one, and nothing in it is read. So `sequence 31 32 # 33` has no control 33, and a line
that begins with `#33` is ignored.

A course file is refused if a loop's name is a whole number above 30, as in `loop 51 52`. Real codes
start at 31, so that's likelier to be the first control of a loop without a name. `loop 7 8` is
still a loop named 7, whose only control is 8. A course that's built from values may use any name.

Where a refusal quotes what it found in place of a keyword or a control, it shows each character
outside ASCII by its number. So a no-break space gives `but found 31<U+00A0>32`. A loop's name is
shown as it was written.

### Accounts

An accepted run, the exit codes and the refusal of bad files are the same with `--account` as
without it.

An account matches punches to visits so that as few visits as possible are missing. So its first
missing visit may come before the one that the plain ruling names. Each missing visit gets the first
of these reasons that applies:
- `never punched` means that the card has no punch at that control.
- `out of order` comes with the uncounted punches at that control. A punch at the same control as
  the one just before it is only a double punch, and is left out.
- `no fresh punch` means that each punch there counted for another visit, or was a double punch.

If the whole card would have been accepted under other loop orders, there's a line for each
butterfly whose order would differ. The run stays rejected, and its missing visits are those of the
assigned order. A butterfly with more than six loops is tried only in its assigned order. So if a
rejected account shows no other orders, it has a line in their place for each such butterfly:
```
Section 1: other orders of its 7 loops weren't tried.
```
If a rejected account has neither kind of line, no loop orders would have got the card accepted.

### Time and memory

A check takes time in proportion to the number of punches times the size of the largest group. A
group of 1,000 controls takes about a millisecond, and one of 100,000 about two seconds.

The time and the memory for a rejected run's account both grow with the number of visits times the
number of punches. The search takes 8 bytes for each such pair, where a whole group counts as one
visit. With 2,000 of each, an account takes about 0.05 seconds and 32 MB, and with 20,000 of each
about 3 seconds and 3 GB. No limit is set, so a much larger one can run out of memory. An accepted
run needs no search, and costs about what its plain ruling does.

### Code that was written for an earlier version

`explain(ruling, punches)` needs no change. These no longer compile:

| Before | Now |
|-|-|
| `explain(ruling, punches, course.spares)` | `explain(ruling, punches)` |
| `match ruling { ... }` | `match ruling.verdict { ... }`, with the same cases |
| `ruling is :accepted(_)` | `ruling.verdict is :accepted(_)` |
| Building or editing a `Ruling` or an `Account` | Get it from `check` or `account_for` |
