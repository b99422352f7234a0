// Words a ruling for an official. Visits, punches and sections are numbered from 1 here.

import printf
import ./route { Control, Match, Ruling, Visit }

// `punches` are the ones that the ruling was made on.
pub fn explain(ruling: Ruling, punches: [Control]) -> Text {
  matches = ruling.matches()
  verdict = match ruling {
    :accepted(_) => "ACCEPTED\n"
    :rejected(_, missing) => rejection(missing, matches, punches)
  }

  paragraphs = [verdict, match_table(matches), uncounted_punches(matches, punches)]
  paragraphs.filter(paragraph => not paragraph.is_empty()).join("\n")
}

// Names the missing visit, and says why no punch at its control could count for it.
fn rejection(missing: Visit, matches: [Match], punches: [Control]) -> Text {
  var text = "REJECTED: no punch for visit {matches.size + 1}, "
  text.add("control {missing.control} ({requirement(missing)})\n")
  if not punches.has(missing.control) {
    return text + "Control {missing.control} was never punched.\n"
  }

  predecessors = matches.filter(met => not met.visit.shares_group_with(missing))
  if predecessors.max_by(met => met.punch) is some(latest) {
    text.add("It had to come after punch {latest.punch + 1}, at control {latest.visit.control}.\n")
  }

  visit_numbers = visit_numbers_by_punch(matches)
  for index, control in punches {
    if control != missing.control { continue }
    reason = match visit_numbers.get(index) {
      some(number) => "already counted for visit {number}"
      none => "came too early"
    }

    text.add("Punch {index + 1}, at control {control}, {reason}.\n")
  }

  text
}

fn match_table(matches: [Match]) -> Text {
  if matches.is_empty() { return "" }

  var text = "visit  control  punch  requirement\n"
  for index, Match { visit, punch } in matches {
    text.add("{column(index + 1, 5)}  {column(visit.control, 7)}  {column(punch + 1, 5)}  ")
    text.add("{requirement(visit)}\n")
  }

  text
}

fn uncounted_punches(matches: [Match], punches: [Control]) -> Text {
  visit_numbers = visit_numbers_by_punch(matches)
  var uncounted = List<Text>()
  for index, control in punches {
    if not visit_numbers.has(index) { uncounted.push("{index + 1} (control {control})") }
  }

  if uncounted.is_empty() { "" } else { "Punches not counted: {uncounted.join(", ")}\n" }
}

fn requirement(visit: Visit) -> Text {
  role: Text = match visit.role {
    :fixed_order => "fixed order"
    :free_order => "any order"
    :center_arrival => "center, on arrival"
    :on_loop(name) => "loop {name}"
    :center_return(name) => "center, after loop {name}"
  }

  "section {visit.section + 1}, {printf.replace_control_chars(role)}"
}

fn visit_numbers_by_punch(matches: [Match]) -> Map<Int, Int> {
  var numbers = Map<Int, Int>()
  for index, met in matches { numbers[met.punch] = index + 1 }
  numbers
}

fn column(number: Int, width: Size) -> Text { "{number}".pad_start(width) }
