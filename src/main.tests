// These tests run the real main on a simulated machine.

import random
import server/scenarios { CommandResult, run_command, start_command, write_file }
import ./files { course_file, run_file }
import ./races {
  at_random_units, random_card, random_file_race, random_spares, random_valid_run, spoiled_runs,
}
import ./spares { Spare }
import ./texts {
  early_spare_report, forest, forest_card, mended, opening_lines, spare_and_stray_report,
  table_punches,
}

const short_course = "sequence 31\nany-order 41 42\nbutterfly 100\nloop A 51\nloop B 61\n"
const clean_run = "loops B A\npunches 31 42 41 100 61 100 51 100\n"

const big_butterfly =
  "butterfly 100\nloop A 51\nloop B 52\nloop C 53\nloop D 54\nloop E 55\nloop F 56\nloop G 57"

const big_card = "punches 100 51 100 52 100 53 100 54 100 55 100 56 100 57 100"

// Runs `scene` on a machine with the files "course" and "run". One that's none doesn't exist.
fn with_files(course: [u8]?, run: [u8]?, scene: fn()) {
  scenarios.run(main, autostart: false, () => {
    if course is some(contents) { write_file("course", contents) }
    if run is some(contents) { write_file("run", contents) }
    scene()
  })
}

// A refusal exits with 2, prints no ruling, and is the same with or without --account.
fn expect_refusal(course: [u8]?, run: [u8]?, message: Str) {
  refusal = CommandResult { exit_code: 2, stderr: "punchcheck: {message}\n" }
  with_files(course, run, () => {
    expect run_command("course run") == refusal
    expect run_command("--account course run") == refusal
  })
}

// ---- Rulings ----

test "an accepted run exits with 0" with scenarios {
  expected = """
    ACCEPTED

    visit  control  punch  requirement
        1       31      1  section 1, fixed order
        2       41      3  section 2, any order
        3       42      2  section 2, any order
        4      100      4  section 3, center, on arrival
        5       61      5  section 3, loop B
        6      100      6  section 3, center, after loop B
        7       51      7  section 3, loop A
        8      100      8  section 3, center, after loop A

    """
  with_files(short_course, clean_run, () => {
    expect run_command("course run") == CommandResult { stdout: expected }
  })
}

test "a rejected run exits with 1" with scenarios {
  expected = """
    REJECTED: no punch for visit 1, control 31 (section 1, fixed order)
    Control 31 was never punched.

    Punches not counted: 1 (control 41)

    """
  with_files(short_course, "loops B A\npunches 41", () => {
    expect run_command("course run") == CommandResult { exit_code: 1, stdout: expected }
  })
}

test "a code that's wider than its column is shown whole" with scenarios {
  expected = """
    ACCEPTED

    visit  control  punch  requirement
        1       31      1  section 1, fixed order
        2  123456789      2  section 1, fixed order

    """
  with_files("sequence 31 123456789", "punches 31 123456789", () => {
    expect run_command("course run") == CommandResult { stdout: expected }
  })
}

test "a loop's name is shown as it was written" with scenarios {
  with_files("butterfly 100\nloop Å 51", "loops Å\npunches 100 51 100", () => {
    expect run_command("course run").stdout.ends_with("section 1, center, after loop Å\n")
  })
}

test "a race that's written to files gets the ruling that it gets in code" (seed: u64)
    with scenarios {
  var rng = random.new(seed)
  race = random_file_race(edit rng)
  spare_units: List<Spare> = if each(false, true) { random_spares(edit rng, race) } else { [] }
  race_course = punchcheck.Course(race.sections, spare_units)
  assigned = race_course.route(race.loop_orders)
  valid = random_valid_run(edit rng, race)
  runs = [valid, random_card(edit rng)] + spoiled_runs(edit rng, valid).first_items(2)
  for trail in runs {
    punches = at_random_units(edit rng, spare_units, trail)
    ruling = assigned.check(punches)
    account = punchcheck.account_for(race_course, race.loop_orders, punches)
    exit_code = if ruling.verdict is :accepted(_) { 0 } else { 1 }

    course = course_file(edit rng, race.sections, spare_units)
    run = run_file(edit rng, race.loop_orders, punches)
    with_files(course, run, () => {
      expect run_command("course run")
        == CommandResult { exit_code, stdout: punchcheck.explain(ruling, punches) }
      expect run_command("--account course run")
        == CommandResult { exit_code, stdout: punchcheck.explain_account(account, punches) }
    })
  }
}

// ---- Accounts ----

test "--account lists every missing visit of a rejected run, and exits with 1" with scenarios {
  expected = """
    REJECTED: 2 of 3 visits missing
    Visit 1, control 31 (section 1, fixed order): never punched.
    Visit 3, control 33 (section 1, fixed order): out of order, at punch 1.

    visit  control  punch  requirement
        1       31      -  section 1, fixed order
        2       32      2  section 1, fixed order
        3       33      -  section 1, fixed order

    Punches not counted: 1 (control 33)

    """
  with_files("sequence 31 32 33", "punches 33 32", () => {
    expect run_command(each("--account course run", "course run --account"))
      == CommandResult { exit_code: 1, stdout: expected }
  })
}

test "--account changes nothing for an accepted run" with scenarios {
  with_files(forest, "loops B A\n{forest_card}", () => {
    plain = run_command("course run")
    expect plain.exit_code == 0 and not plain.stdout.is_empty()
    expect run_command("--account course run") == plain
  })
}

test "an account counts the rest of a group, where the ruling stops at its missing control"
    with scenarios {
  ruling = """
    REJECTED: no punch for visit 1, control 41 (section 1, any order)
    Control 41 was never punched.

    Punches not counted: 1 (control 42), 2 (control 43), 3 (control 31)

    """
  with_files("any-order 41 42 43\nsequence 31", "punches 42 43 31", () => {
    expect run_command("course run") == CommandResult { exit_code: 1, stdout: ruling }

    account = run_command("--account course run")
    expect account.exit_code == 1 and table_punches(account.stdout) == "- 1 2 3"
    expect account.stdout.starts_with("REJECTED: 1 of 4 visits missing\n")
    expect not account.stdout.contains("Punches not counted")
  })
}

test "an account blames a skipped control that comes again, where the ruling blames the next"
    with scenarios {
  with_files("sequence 31 32 33 34 32 35", "punches 31 33 34 32 35", () => {
    ruling = run_command("course run")
    expect ruling.exit_code == 1 and table_punches(ruling.stdout) == "1 4"
    expect opening_lines(ruling.stdout) == [
      "REJECTED: no punch for visit 3, control 33 (section 1, fixed order)",
      "It had to come after punch 4, at control 32.",
      "Punch 2, at control 33, came too early.",
    ]

    account = run_command("--account course run")
    expect account.exit_code == 1 and table_punches(account.stdout) == "1 - 2 3 4 5"
    expect opening_lines(account.stdout) == [
      "REJECTED: 1 of 6 visits missing",
      "Visit 2, control 32 (section 1, fixed order): no fresh punch.",
    ]
  })
}

test "an account says that it didn't try other orders of seven loops" with scenarios {
  with_files(big_butterfly, "loops B A C D E F G\n{big_card}", () => {
    shown = run_command("--account course run")
    expect shown.exit_code == 1
    expect shown.stdout.lines()[..5] == [
      "REJECTED: 2 of 15 visits missing",
      "Section 1: other orders of its 7 loops weren't tried.",
      "Visit 4, control 51 (section 1, loop A): out of order, at punch 2.",
      "Visit 5, control 100 (section 1, center, after loop A): out of order, at punch 3.",
      "",
    ]
    expect not run_command("course run").stdout.contains("Section")

    write_file("run", "loops A B C D E F G\n{big_card}")
    accepted = run_command("--account course run")
    expect accepted.exit_code == 0 and not accepted.stdout.contains("Section")
  })
}

test "an account names untried orders only if it shows no others" with scenarios {
  (ending, missing, line): (Text, Int, Text) = each(
    ("200 62 200 61 200", 2, "Section 2: the card fits loops Y X, but X Y was assigned."),
    ("200 61 200 200", 1, "Section 1: other orders of its 7 loops weren't tried."),
  )
  course = "{big_butterfly}\nbutterfly 200\nloop X 61\nloop Y 62"
  run = "loops A B C D E F G\nloops X Y\n{big_card} {ending}"
  with_files(course, run, () => {
    expect run_command("--account course run").stdout
      .starts_with("REJECTED: {missing} of 20 visits missing\n{line}\nVisit ")
  })
}

// ---- Spares ----

test "a punch at a spare unit counts, and so does one at the control's own" with scenarios {
  command = each("course run", "--account course run")
  with_files(mended, "punches 31 132 99 33", () => {
    expect run_command(command) == CommandResult { stdout: spare_and_stray_report }

    write_file("run", "punches 31 32 33")
    own = run_command(command)
    expect own.exit_code == 0 and own.stdout.ends_with("33      3  section 1, fixed order\n")
  })
}

test "a rejection speaks of a spare's punch as one at its control" with scenarios {
  with_files(mended, "punches 132 31 33", () => {
    expect run_command("course run") == CommandResult { exit_code: 1, stdout: early_spare_report }
  })
}

test "an account counts a spare's punch" with scenarios {
  expected = """
    REJECTED: 1 of 3 visits missing
    Visit 3, control 33 (section 1, fixed order): out of order, at punch 2.

    visit  control  punch  requirement
        1       31      1  section 1, fixed order
        2       32      3  section 1, fixed order
        3       33      -  section 1, fixed order

    Punches not counted: 2 (control 33), 4 (control 32)

    Punches at spare units: 3 (code 132, control 32)

    """
  with_files(mended, "punches 31 33 132 32", () => {
    expect run_command("--account course run") == CommandResult { exit_code: 1, stdout: expected }
  })
}

test "spares stand in for a group's control and a center, wherever their lines are" with scenarios {
  course = """
    spare 141 for 41
    sequence 31
    any-order 41 42
    butterfly 100
    loop A 51 52
    spare 200 for 100
    loop B 61
    spare 201 for 100
    spare 201 for 100
    """
  listed = "3 (code 141, control 41), 6 (code 200, control 100), 9 (code 201, control 100)"
  with_files(course, "loops B A\npunches 31 42 141 100 61 200 51 52 201", () => {
    whole = run_command("course run")
    expect whole.exit_code == 0 and table_punches(whole.stdout) == "1 3 2 4 5 6 7 8 9"
    expect whole.stdout.ends_with(
      "section 3, center, after loop A\n\nPunches at spare units: {listed}\n"
    )

    write_file("run", "loops B A\npunches 31 42 141 100 61 200 51 52")
    short = run_command("course run")
    expect short.exit_code == 1 and short.stdout.starts_with("REJECTED: no punch for visit 9, ")
    expect short.stdout.lines().has("Punch 6, at control 100, already counted for visit 6.")
  })
}

test "a card with a spare's punch may fit another loop order" with scenarios {
  course = "{forest}\nspare 161 for 61"
  run = "loops B A\npunches 31 41 42 100 51 52 100 161 100"
  with_files(course, run, () => {
    shown = run_command("--account course run")
    expect shown.exit_code == 1
    expect shown.stdout.lines()[..3] == [
      "REJECTED: 2 of 9 visits missing",
      "Section 3: the card fits loops A B, but B A was assigned.",
      "Visit 5, control 61 (section 3, loop B): out of order, at punch 8.",
    ]
    expect shown.stdout.ends_with("\n\nPunches at spare units: 8 (code 161, control 61)\n")
  })
}

// ---- What a file may hold ----

test "a code may have leading zeros, in a spare's line and on a card" with scenarios {
  expected = """
    ACCEPTED

    visit  control  punch  requirement
        1       31      1  section 1, fixed order
        2       32      2  section 1, fixed order

    Punches at spare units: 2 (code 132, control 32)

    """
  with_files("sequence 31 32\nspare 0132 for 032", "punches 031 00132", () => {
    expect run_command("course run") == CommandResult { stdout: expected }
  })
}

test "a comment may hold a number, and begin with one on a line of its own" with scenarios {
  course = "#33 was taken in\nsequence 31 32 # 33\nsequence 34 #see #35"
  run = "punches 31 32 34 # bib #7"
  with_files(course, run, () => {
    shown = run_command("course run")
    expect shown.exit_code == 0 and table_punches(shown.stdout) == "1 2 3"
  })
}

test "a loop may be named by a number up to 30, or by a word that begins with one" with scenarios {
  course = "butterfly 100\nloop 1 51\nloop 30 61\nloop 71a 71"
  run = "loops 30 1 71a\npunches 100 61 100 51 100 71 100"
  with_files(course, run, () => { expect run_command("course run").exit_code == 0 })
}

// ---- Refusals of a course ----

test "a course that's missing or has a mistake gives no ruling" with scenarios {
  expect_refusal(none, clean_run, "course: no such file or folder")
  expect_refusal(
    "sequence 31\nbutterfly 100",
    clean_run,
    "course: line 2: the butterfly has no loops",
  )
}

test "a course that doubles a control gives no ruling" with scenarios {
  clash = "the section begins at control 100, where the one before it ends"
  (course, message): (Text, Text) = each(
    ("sequence 31 100\nbutterfly 100\nloop A 51\nloop B 61\nsequence 32", "line 2: {clash}"),
    ("butterfly 100\nloop A 51\nsequence 100 32", "line 3: {clash}"),
    ("butterfly 100\nloop A 51\nany-order 100", "line 3: {clash}"),
    ("butterfly 100\nloop A 51\nbutterfly 100\nloop B 61", "line 3: {clash}"),
    ("sequence 31 31", "line 1: the sequence lists control 31 twice in a row"),
    ("sequence 31 31 32", "line 1: the sequence lists control 31 twice in a row"),
    ("any-order 41 42 41", "line 1: the group lists control 41 twice"),
    ("butterfly 100\nloop A 51 51", "line 1: loop A lists control 51 twice in a row"),
  )
  expect_refusal(course, "loops A B\npunches 31 100 51 100 61 100 32", "course: {message}")
}

test "a loop whose name looks like a control gives no ruling" with scenarios {
  name = each("51", "031")
  expect_refusal(
    "butterfly 100\nloop {name} 52\nloop 61 62",
    "loops {name} 61\npunches 100 52 100 62 100",
    "course: line 2: a loop needs a name, and {name} looks like a control",
  )
}

test "a mistake in a spare gives no ruling" with scenarios {
  form = "a spare needs its code and its control, as in spare 132 for 32"
  (lines, message): (Text, Text) = each(
    ("spare 132 for 77", "line 2: control 77 isn't on the course"),
    ("spare 132 32", "line 2: {form}"),
    ("spare 132 for", "line 2: {form}"),
    ("spare 132 for 32 33", "line 2: {form}"),
    ("spare 132 at 32", "line 2: {form}"),
    ("spare", "line 2: {form}"),
    ("spare x for 32", "line 2: expected a control code, such as 31, but found x"),
    ("spare 132 for x", "line 2: expected a control code, such as 31, but found x"),
    ("spare 33 for 32", "line 2: code 33 is already another control of the course"),
    ("spare 132 for 32\nspare 132 for 33", "line 3: code 132 is already a spare for control 32"),
  )
  expect_refusal("sequence 31 32 33\n{lines}", "punches 31 32 33", "course: {message}")
}

test "a line that can't be read is named before an earlier section's flaw" with scenarios {
  problem = "expected a control code, such as 31, but found 3x"
  expect_refusal("sequence 31 31\nsequence 3x", "punches 31", "course: line 2: {problem}")
}

test "a mistake in the course is named before one in the run" with scenarios {
  message = "course: line 1: the sequence lists control 31 twice in a row"
  expect_refusal("sequence 31 31", "punch 31", message)
  expect_refusal("sequence 31 31", none, message)
}

// ---- Refusals of a run ----

test "a run without a punches line gives no ruling" with scenarios {
  expect_refusal(forest, "", "run: there's no punches line")
  expect_refusal(forest, "punch 31", "run: line 1: expected loops or punches, but found punch")
}

test "a second punches line gives no ruling" with scenarios {
  (course, run, line): (Text, Text, Int) = each(
    ("sequence 31 32 33", "punches 31 32\npunches 31 33", 2),
    ("sequence 31 32", "punches 32 31\npunches 32 31", 2),
    ("sequence 31 32 33", "punches 31 32 33\n# spare\npunches", 3),
    (forest, "loops B A\n{forest_card}\npunches", 3),
  )
  problem = "a run has only one punches line, and this is a second"
  expect_refusal(course, run, "run: line {line}: {problem}")
}

test "a mistake in a run's loop orders gives no ruling" with scenarios {
  (run, message): (Text, Text) = each(
    ("punches 31", "the course needs 1 loop order, one for each butterfly, but the runner has 0"),
    ("loops A C\npunches", "butterfly 1 has no loop C"),
    ("loops A A\npunches", "the order for butterfly 1 repeats loop A"),
    ("loops A\npunches", "the order for butterfly 1 omits loop B"),
    ("loops B\n{forest_card}", "the order for butterfly 1 omits loop A"),
  )
  expect_refusal(forest, run, "run: {message}")
}

test "a loop order for a course without a butterfly gives no ruling" with scenarios {
  problem = "the course needs 0 loop orders, one for each butterfly, but the runner has 1"
  expect_refusal("sequence 31", "loops A\npunches 31", "run: {problem}")
}

test "a mistake in any butterfly's order names that butterfly, and gives no ruling" (seed: u64)
    with scenarios {
  var rng = random.new(seed)
  race = random_file_race(edit rng)
  punches = random_valid_run(edit rng, race)
  course = course_file(edit rng, race.sections)
  for index, order in race.loop_orders {
    butterfly = "butterfly {index + 1}"
    mistakes: List<(List<Text>, Text)> = [
      (order[1..], "the order for {butterfly} omits loop {order[0]}"),
      (order + [order[0]], "the order for {butterfly} repeats loop {order[0]}"),
      (order + ["Z"], "{butterfly} has no loop Z"),
    ]
    for (wrong_order, message) in mistakes {
      var orders = copy race.loop_orders
      orders[index] = wrong_order
      expect_refusal(course, run_file(edit rng, orders, punches), "run: {message}")
    }
  }
}

// ---- Refusals of either file ----

test "a file that isn't UTF-8 gives no ruling" with scenarios {
  latin_1: List<u8> = ['#', ' ', 's', 0xfc, 'd']
  expect_refusal(latin_1, clean_run, "course: it isn't UTF-8 text")
  expect_refusal(short_course, latin_1, "run: it isn't UTF-8 text")
}

test "a control that's written with # gives no ruling" with scenarios {
  (course, run, place): (Text, Text, Text) = each(
    ("sequence 31 32 #33", "punches 31 32", "course: line 1"),
    ("sequence 31 32#33", "punches 31 32", "course: line 1"),
    ("sequence #31 #32", "punches 31 32", "course: line 1"),
    ("butterfly 100\nloop A 51 #52", "loops A\npunches 100 51 100", "course: line 2"),
    ("sequence 31 32 33", "punches 31 #32 33", "run: line 1"),
  )
  advice = "drop the # from a control, or put a space after it for a comment"
  expect_refusal(course, run, "{place}: {advice}")
}

test "a refusal shows a character outside ASCII by its number" with scenarios {
  not_a_control = "run: line 1: expected a control code, such as 31, but found"
  not_a_keyword =
    "course: line 2: expected sequence, any-order, butterfly, loop or spare, but found"
  expect_refusal("sequence 31 32", "punches 31\u{a0}32", "{not_a_control} 31<U+00A0>32")
  expect_refusal("sequence 31 32", "punches 31 3x", "{not_a_control} 3x")
  expect_refusal(
    "sequence 31 32\n\u{feff}sequence 33",
    "punches",
    "{not_a_keyword} <U+FEFF>sequence",
  )
}

// ---- Arguments and output ----

test "the command needs both files" with scenarios {
  with_files(short_course, clean_run, () => {
    expect run_command("course").exit_code == 2
    expect run_command("--help").stdout.contains("punchcheck [options] COURSE RUN")
  })
}

test "a reader that goes away ends the tool with 141" with scenarios {
  with_files(short_course, clean_run, () => {
    process = start_command("course run")
    process.close_output()
    expect process.wait_for_exit(1m) == 141
  })
}
