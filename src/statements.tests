// Reads reports on drawn races as an official would, and checks each statement in them against the
// course and the card. The statements are taken from the report's text. A ruling's verdict is asked
// for only to tell whether a card is accepted, under its own loop orders or those that are shown.

import random
import ./account
import ./course { Course }
import ./races {
  Race, at_random_units, codes, random_controls, random_race, random_runs, random_spares,
  random_valid_run, steps_of, with_shuffled_orders,
}
import ./report
import ./route { Code, Control }
import ./spares { Spare }

// What the course asks for. A visit has to follow those that have a lower `step`.
data Requirement { control: Control, step: Int, description: Text }

fn requirements_of(race: Race) -> List<Requirement> {
  var descriptions = List<Text>(), orders = copy race.loop_orders
  for index, section in race.sections {
    var roles = List<Text>()
    match section {
      :sequence(controls) => roles.grow_by(controls.size, "fixed order")
      :any_order(controls) => roles.grow_by(controls.size, "any order")
      :butterfly(butterfly) => {
        roles.push("center, on arrival")
        for name in orders.remove(0) {
          for candidate in butterfly.loops {
            if candidate.name == name { roles.grow_by(candidate.controls.size, "loop {name}") }
          }

          roles.push("center, after loop {name}")
        }
      }
    }

    for role in roles { descriptions.push("section {index + 1}, {role}") }
  }

  var requirements = List<Requirement>()
  for step, controls in steps_of(race) {
    for control in controls {
      requirements.push(Requirement { control, step, description: descriptions[requirements.size] })
    }
  }

  requirements
}

// `opening` has the lines above the table. `counted` has the number of the punch for each visit in
// the table, counting from 1.
data Report { opening: List<Text>, rows: List<Text>, counted: List<Int>, last_line: Text? }

fn parsed_report(race: Race, punches: [Code]) -> Report {
  text = report.explain(Course(race.sections).route(race.loop_orders).check(punches), punches)
  var paragraphs =
    text.split_text("\n\n").map(paragraph => paragraph.lines().map(line => Text(line)))
  var parsed = Report { opening: paragraphs.remove(0), rows: [], counted: [], last_line: none }
  if paragraphs.first() is some(lines) and lines[0] == "visit  control  punch  requirement" {
    for row in paragraphs.remove(0)[1..] {
      words = row.words().list()
      parsed.rows.push(words.join(" "))
      parsed.counted.push(words[2].to_int() else panic("a row has no punch number"))
    }
  }

  if paragraphs.pop() is some(lines) { parsed.last_line = lines.join("\n") }
  expect paragraphs.is_empty()
  parsed
}

fn expect_true_table(shown: Report, requirements: [Requirement], punches: [Code]) {
  for index, number in shown.counted {
    Requirement { control, step, description } = requirements[index]
    expect shown.rows[index] == "{index + 1} {control} {number} {description}"
    expect punches[number - 1] == control
    for earlier, earlier_number in shown.counted[..index] {
      expect earlier_number != number
      expect earlier_number < number or requirements[earlier].step == step
    }
  }

  expect shown.last_line == uncounted_line(shown.counted, punches)
}

// Every punch that isn't in the table is listed as not counted.
fn uncounted_line(counted: [Int], punches: [Code]) -> Text? {
  others = List.filled_by(punches.size, at => at + 1).filter(number => not counted.has(number))
  listed = others.map(number => "{number} (control {punches[number - 1]})").join(", ")
  if others.is_empty() { none } else { "Punches not counted: {listed}" }
}

fn expect_true_rejection(shown: Report, race: Race, punches: [Code]) {
  requirements = requirements_of(race)
  met = shown.counted.size
  Requirement { control, step, description } = requirements[met]
  var lines = copy shown.opening
  expect lines.remove(0)
    == "REJECTED: no punch for visit {met + 1}, control {control} ({description})"
  if not punches.has(control) {
    expect lines == ["Control {control} was never punched."]
    return
  }

  // "Had to come after" names the last punch for the visits that this one has to follow.
  predecessors = requirements.count(requirement => requirement.step < step)
  after = shown.counted[..predecessors].max() else 0
  if after > 0 {
    expect lines.remove(0) == "It had to come after punch {after}, at control {punches[after - 1]}."
  }

  // One more punch at the control, right after that one, would indeed have met the visit.
  expect parsed_report(race, punches[..after] + [control] + punches[after..]).counted.size > met

  // Each punch at the control has one reason, and the reason is true.
  for index, punch in punches {
    if punch != control { continue }
    prefix = "Punch {index + 1}, at control {control}, "
    if shown.counted.find(index + 1) is some(visit) {
      expect lines.remove(0) == "{prefix}already counted for visit {visit + 1}."
    } else {
      expect lines.remove(0) == "{prefix}came too early."
      expect index + 1 < after
    }
  }

  expect lines.is_empty()
}

test "all that a report says is true of the course and the card" (seed: u64) {
  var rng = random.new(seed)
  race = random_race(edit rng)
  requirements = requirements_of(race)
  for punches in random_runs(edit rng, race) {
    shown = parsed_report(race, punches)
    expect_true_table(shown, requirements, punches)
    if shown.counted.size == requirements.size {
      expect shown.opening == ["ACCEPTED"]
    } else {
      expect_true_rejection(shown, race, punches)
    }
  }
}

// The reason for a missing visit at `control`. `counted` has the numbers in the table.
fn true_reason(control: Control, punches: [Code], counted: [Int]) -> Text {
  numbers =
    List.filled_by(punches.size, at => at + 1).filter(number => punches[number - 1] == control)
  listed = numbers.filter(number => not counted.has(number) and not numbers.has(number - 1))
  if numbers.is_empty() { return "never punched" }
  if listed.is_empty() { return "no fresh punch" }

  noun = if listed.size == 1 { "punch" } else { "punches" }
  "out of order, at {noun} {listed.map(number => "{number}").join(", ")}"
}

// Returns the lines about loop order, after checking that the card is accepted under what they
// show.
fn true_order_lines(opening: Str, race: Race, punches: [Code]) -> List<Text> {
  var lines = List<Text>(), orders = List<List<Text>>()
  for index, section in race.sections {
    if section is not :butterfly(_) { continue }
    assigned = race.loop_orders[orders.size]
    prefix = "Section {index + 1}: the card fits loops "
    if opening.lines().first_where(line => line.starts_with(prefix)) is some(line) {
      fits = line.trim_prefix(prefix).cut(',').0.words().map(name => Text(name))
      expect fits != assigned
      lines.push("{prefix}{fits.join(" ")}, but {assigned.join(" ")} was assigned.")
      orders.push(fits)
    } else {
      orders.push(assigned)
    }
  }

  expect lines.is_empty()
    or Course(race.sections).route(orders).check(punches).verdict is :accepted(_)
  lines
}

// A line for each butterfly that has more than six loops.
fn untried_lines(race: Race) -> List<Text> {
  var lines = List<Text>()
  for index, section in race.sections {
    if section is :butterfly(butterfly) and butterfly.loops.size > 6 {
      lines.push(
        "Section {index + 1}: other orders of its {butterfly.loops.size} loops weren't tried."
      )
    }
  }

  lines
}

fn expect_true_account(text: Str, race: Race, punches: [Code]) {
  requirements = requirements_of(race)
  paragraphs = text.split_text("\n\n").list()
  rows = paragraphs[1].lines()[1..].map(row => row.words().list())
  expect rows.size == requirements.size

  counted = rows.filter_map(row => row[2].to_int())
  var expected: List<Text> = ["REJECTED: {rows.size - counted.size} of {rows.size} visits missing"]
  order_lines = true_order_lines(paragraphs[0], race, punches)
  expected += if order_lines.is_empty() { untried_lines(race) } else { order_lines }
  for index, Requirement { control, description, .. } in requirements {
    shown = rows[index][2]
    expect rows[index].join(" ") == "{index + 1} {control} {shown} {description}"
    if shown.to_int() is some(number) {
      expect punches[number - 1] == control
    } else {
      expect shown == "-"
      reason = true_reason(control, punches, counted)
      expected.push("Visit {index + 1}, control {control} ({description}): {reason}.")
    }
  }

  expect paragraphs[0] == expected.join("\n")
  expect paragraphs[2..].join("").trim() == (uncounted_line(counted, punches) else "")
}

test "all that an account says is true of the course and the card" (seed: u64) {
  var rng = random.new(seed)
  race = random_race(edit rng)
  race_course = Course(race.sections)
  as_run = with_shuffled_orders(edit rng, race)
  var cards = random_runs(edit rng, race)
  cards += [random_valid_run(edit rng, as_run), random_controls(edit rng, codes, rng.below(12))]
  for punches in cards {
    text =
      report.explain_account(account.account_for(race_course, race.loop_orders, punches), punches)
    ruling = race_course.route(race.loop_orders).check(punches)
    if ruling.verdict is :accepted(_) {
      expect text == report.explain(ruling, punches)
    } else {
      expect_true_account(text, race, punches)
    }
  }
}

test "an account is never silent about loop order, if that was the only mistake" (seed: u64) {
  var rng = random.new(seed)
  race = random_race(edit rng, List.filled_by(30, i => Control(31 + i)), 8)
  race_course = Course(race.sections)
  for _ in 0..5 {
    as_run = with_shuffled_orders(edit rng, race, one_in: 2)
    punches = random_valid_run(edit rng, as_run)
    text =
      report.explain_account(account.account_for(race_course, race.loop_orders, punches), punches)
    if text.starts_with("ACCEPTED") {
      expect not text.contains("Section ")
    } else {
      expect text.lines()[1].starts_with("Section ")
      expect_true_account(text, race, punches)
    }
  }
}

// What follows a report, for the punches that have a spare's code.
fn spares_ending(spare_units: [Spare], punches: [Code]) -> Text {
  var listed = List<Text>()
  for index, code in punches {
    spare = spare_units.first_where(unit => unit.code == code) else continue
    listed.push("{index + 1} (code {code}, control {spare.control})")
  }

  if listed.is_empty() { "" } else { "\nPunches at spare units: {listed.join(", ")}\n" }
}

test "a report reads as if no spare was punched, and then lists each that was" (seed: u64) {
  var rng = random.new(seed)
  race = random_race(edit rng)
  spare_units = random_spares(edit rng, race)
  (with_spares, without) = (Course(race.sections, spare_units), Course(race.sections))
  for trail in random_runs(edit rng, race) {
    punches = at_random_units(edit rng, spare_units, trail)
    ending = spares_ending(spare_units, punches)

    ruling = with_spares.route(race.loop_orders).check(punches)
    expect report.explain(ruling, punches)
      == report.explain(without.route(race.loop_orders).check(trail), trail) + ending

    full = account.account_for(with_spares, race.loop_orders, punches)
    plain = account.account_for(without, race.loop_orders, trail)
    expect report.explain_account(full, punches) == report.explain_account(plain, trail) + ending
  }
}
