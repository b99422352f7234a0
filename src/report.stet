// Words a ruling or an account for an official. Visits, punches and sections count from 1 here.

import printf
import ./account { Account, Entry, Reason }
import ./route { Code, Control, Match, Ruling, Verdict, Visit }
import ./spares { Spares }

// `punches` are the ones that the ruling was made on.
pub fn explain(ruling: Ruling, punches: [Code]) -> Text {
  whole_report(punches, ruling.spares, trail => ruling_report(ruling.verdict, trail))
}

// `punches` are the ones that the account was made on.
pub fn explain_account(run_account: Account, punches: [Code]) -> Text {
  whole_report(punches, run_account.spares, trail => account_report(run_account, trail))
}

// Words a report from the card's trail, and then lists the punches that were made at spare units.
fn whole_report(punches: [Code], course_spares: Spares, word: fn([Control]) -> Text) -> Text {
  course_spares.with_trail(punches, trail => {
    var report = word(trail)
    if trail != punches { report.add("\n{spare_punches(punches, trail)}") }
    report
  })
}

fn ruling_report(verdict: Verdict, trail: [Control]) -> Text {
  matches = verdict.matches()
  opening = match verdict {
    :accepted(_) => "ACCEPTED\n"
    :rejected(_, missing) => rejection(missing, matches, trail)
  }

  join_paragraphs([opening, match_table(matches), uncounted_punches(matches, trail)])
}

fn account_report(run_account: Account, trail: [Control]) -> Text {
  matches = run_account.matches()
  if run_account.missing_count() == 0 { return ruling_report(:accepted(matches), trail) }

  join_paragraphs([
    full_rejection(run_account),
    entry_table(run_account.entries),
    uncounted_punches(matches, trail),
  ])
}

fn join_paragraphs(take paragraphs: List<Text>) -> Text {
  paragraphs.retain(paragraph => not paragraph.is_empty())
  paragraphs.join("\n")
}

// Names the missing visit, and says why no punch at its control could count for it.
fn rejection(missing: Visit, matches: [Match], trail: [Control]) -> Text {
  var text = "REJECTED: no punch for visit {matches.size + 1}, "
  text.add("control {missing.control} ({requirement(missing)})\n")
  if not trail.has(missing.control) {
    return text + "Control {missing.control} was never punched.\n"
  }

  predecessors = matches.filter(met => not met.visit.shares_group_with(missing))
  if predecessors.max_by(met => met.punch) is some(latest) {
    text.add("It had to come after punch {latest.punch + 1}, at control {latest.visit.control}.\n")
  }

  visit_numbers = visit_numbers_by_punch(matches)
  for index, control in trail {
    if control != missing.control { continue }
    reason = match visit_numbers.get(index) {
      some(number) => "already counted for visit {number}"
      none => "came too early"
    }

    text.add("Punch {index + 1}, at control {control}, {reason}.\n")
  }

  text
}

// Counts the missing visits, names any other loop orders that fit or weren't tried, and gives each
// visit's reason.
fn full_rejection(run_account: Account) -> Text {
  var text =
    "REJECTED: {run_account.missing_count()} of {run_account.entries.size} visits missing\n"
  for other in run_account.other_orders {
    text.add("Section {other.section + 1}: the card fits loops {order_text(other.fits)}, ")
    text.add("but {order_text(other.assigned)} was assigned.\n")
  }

  for untried in run_account.untried {
    text.add("Section {untried.section + 1}: ")
    text.add("other orders of its {untried.loop_count} loops weren't tried.\n")
  }

  for index, Entry { visit, outcome } in run_account.entries {
    :missing(reason) = outcome else continue
    text.add("Visit {index + 1}, control {visit.control} ({requirement(visit)}): ")
    text.add("{reason_text(reason)}.\n")
  }

  text
}

fn order_text(names: [Text]) -> Text { printf.replace_control_chars(names.join(" ")) }

fn reason_text(reason: Reason) -> Text {
  match reason {
    :never_punched => "never punched"
    :out_of_order([only]) => "out of order, at punch {only + 1}"
    :out_of_order(punches) => "out of order, at punches {punches.map(at => "{at + 1}").join(", ")}"
    :no_fresh_punch => "no fresh punch"
  }
}

const table_heading = "visit  control  punch  requirement\n"

fn match_table(matches: [Match]) -> Text {
  if matches.is_empty() { return "" }

  var text = Text(table_heading)
  for index, Match { visit, punch } in matches { add_row(edit text, index, visit, punch) }
  text
}

fn entry_table(entries: [Entry]) -> Text {
  var text = Text(table_heading)
  for index, Entry { visit, outcome } in entries {
    add_row(edit text, index, visit, if outcome is :met(punch) { punch } else { none })
  }

  text
}

fn add_row(edit text: Text, index: Size, visit: Visit, punch: Size?) {
  punch_column = if punch is some(at) { column(at + 1, 5) } else { "-".pad_start(5) }
  text.add("{column(index + 1, 5)}  {column(visit.control, 7)}  {punch_column}  ")
  text.add("{requirement(visit)}\n")
}

fn uncounted_punches(matches: [Match], trail: [Control]) -> Text {
  visit_numbers = visit_numbers_by_punch(matches)
  var uncounted = List<Text>()
  for index, control in trail {
    if not visit_numbers.has(index) { uncounted.push("{index + 1} (control {control})") }
  }

  if uncounted.is_empty() { "" } else { "Punches not counted: {uncounted.join(", ")}\n" }
}

fn spare_punches(punches: [Code], trail: [Control]) -> Text {
  var listed = List<Text>()
  for index, code in punches {
    control = trail[index]
    if code != control { listed.push("{index + 1} (code {code}, control {control})") }
  }

  "Punches at spare units: {listed.join(", ")}\n"
}

fn requirement(visit: Visit) -> Text {
  role: Text = match visit.role {
    :fixed_order => "fixed order"
    :free_order => "any order"
    :center_arrival => "center, on arrival"
    :on_loop(name) => "loop {name}"
    :center_return(name) => "center, after loop {name}"
  }

  "section {visit.section + 1}, {printf.replace_control_chars(role)}"
}

fn visit_numbers_by_punch(matches: [Match]) -> Map<Int, Int> {
  var numbers = Map<Int, Int>()
  for index, met in matches { numbers[met.punch] = index + 1 }
  numbers
}

fn column(number: Int, width: Size) -> Text { "{number}".pad_start(width) }
