import ./notation

fn report_on(course_text: Str, run_text: Str) -> Text {
  run = notation.read_run(run_text)
  explain(notation.read_course(course_text).route(run.loop_orders).check(run.punches), run.punches)
}

test "an accepted run shows the punch for each visit" {
  course = "sequence 31\nany-order 41 42\nbutterfly 100\nloop A 51"
  expect report_on(course, "loops A\npunches 31 31 42 41 100 51 99 100") == """
    ACCEPTED

    visit  control  punch  requirement
        1       31      1  section 1, fixed order
        2       41      4  section 2, any order
        3       42      3  section 2, any order
        4      100      5  section 3, center, on arrival
        5       51      6  section 3, loop A
        6      100      8  section 3, center, after loop A

    Punches not counted: 2 (control 31), 7 (control 99)

    """
}

test "a blank card is rejected at the first control" {
  expect report_on("sequence 31 32", "punches") == """
    REJECTED: no punch for visit 1, control 31 (section 1, fixed order)
    Control 31 was never punched.

    """
}

test "a missed return says why the center's other punches don't count" {
  expect report_on("butterfly 100\nloop A 51", "loops A\npunches 100 100 51") == """
    REJECTED: no punch for visit 3, control 100 (section 1, center, after loop A)
    It had to come after punch 3, at control 51.
    Punch 1, at control 100, already counted for visit 1.
    Punch 2, at control 100, came too early.

    visit  control  punch  requirement
        1      100      1  section 1, center, on arrival
        2       51      3  section 1, loop A

    Punches not counted: 2 (control 100)

    """
}

test "a group's control only has to follow the section before it" {
  report = report_on("sequence 31\nany-order 41 42", "punches 42 31 41")
  expect report.lines()[1] == "It had to come after punch 2, at control 31."
}

test "a control after a group has to follow the group's last punch" {
  report = report_on("any-order 41 42\nsequence 31", "punches 42 31 41")
  expect report.lines()[1] == "It had to come after punch 3, at control 41."
}

test "a control that two groups list needs two punches" {
  report = report_on("any-order 41 42\nany-order 41 43", "punches 41 42")
  expect report.lines()[2] == "Punch 1, at control 41, already counted for visit 1."
}

test "a loop's name can't send commands to the terminal" {
  report = report_on("butterfly 100\nloop \u{1b}c 51", "loops \u{1b}c\npunches 100")
  expect report.lines()[0].ends_with("loop \u{fffd}c)")
}
