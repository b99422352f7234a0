// Judges courses and runs that are written out as text, and takes reports apart, for the other
// tests. It also has the samples that several of them use.

import ./punchcheck { Account, Course, Ruling, Run }

pub const forest = "sequence 31\nany-order 41 42\nbutterfly 100\nloop A 51 52\nloop B 61"

// This is accepted on `forest`, under loops B A.
pub const forest_card = "punches 31 42 41 99 100 61 100 51 52 100"

pub const mended = "sequence 31 32 33\nspare 132 for 32"

// The ruling on `mended`, for punches 31 132 99 33.
pub const spare_and_stray_report = """
  ACCEPTED

  visit  control  punch  requirement
      1       31      1  section 1, fixed order
      2       32      2  section 1, fixed order
      3       33      4  section 1, fixed order

  Punches not counted: 3 (control 99)

  Punches at spare units: 2 (code 132, control 32)

  """

// The ruling on `mended`, for punches 132 31 33.
pub const early_spare_report = """
  REJECTED: no punch for visit 2, control 32 (section 1, fixed order)
  It had to come after punch 2, at control 31.
  Punch 1, at control 32, came too early.

  visit  control  punch  requirement
      1       31      2  section 1, fixed order

  Punches not counted: 1 (control 32), 3 (control 33)

  Punches at spare units: 1 (code 132, control 32)

  """

pub fn read_texts(course_text: Str, run_text: Str) -> (Course, Run) {
  (punchcheck.read_course(course_text), punchcheck.read_run(run_text))
}

pub fn ruling_on(course_text: Str, run_text: Str) -> Ruling {
  (course, run) = read_texts(course_text, run_text)
  course.route(run.loop_orders).check(run.punches)
}

pub fn account_on(course_text: Str, run_text: Str) -> Account {
  (course, run) = read_texts(course_text, run_text)
  punchcheck.account_for(course, run.loop_orders, run.punches)
}

pub fn worded_ruling(course_text: Str, run_text: Str) -> Text {
  punchcheck.explain(ruling_on(course_text, run_text), punchcheck.read_run(run_text).punches)
}

pub fn worded_account(course_text: Str, run_text: Str) -> Text {
  punches = punchcheck.read_run(run_text).punches
  punchcheck.explain_account(account_on(course_text, run_text), punches)
}

// The lines above a report's table.
pub fn opening_lines(report: Str) -> List<Text> {
  report.cut_text("\n\n").0.lines().map(line => Text(line))
}

// The punch column of a report's table, as in "1 - 2".
pub fn table_punches(report: Str) -> Text {
  rows = report.split_text("\n\n").list()[1].lines()[1..]
  rows.map(row => Text(row.words().list()[2])).join(" ")
}
