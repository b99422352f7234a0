import random
import ./races { at_random_units, random_race, random_runs, random_spares, with_shuffled_orders }
import ./spares { Spare }
import ./texts { account_on, forest }

fn outcomes(course_text: Str, run_text: Str) -> List<Outcome> {
  account_on(course_text, run_text).entries.map(entry => entry.outcome)
}

test "an account has each visit's punch, or why it's missing" {
  account = account_on(forest, "loops B A\npunches 31 42 99 61 100 51 52 100")
  expect account.missing_count() == 2
  expect account.entries.map(entry => entry.visit.control)
    == [31, 41, 42, 100, 61, 100, 51, 52, 100]
  expect account.entries.map(entry => entry.outcome) == [
    :met(0),
    :missing(:never_punched),
    :met(1),
    :missing(:no_fresh_punch),
    :met(3),
    :met(4),
    :met(5),
    :met(6),
    :met(7),
  ]
}

test "a visit that's out of order lists the uncounted punches at its control" {
  expect outcomes("sequence 31 32 33 34", "punches 34 31 34 32 33")
    == [:met(1), :met(3), :met(4), :missing(:out_of_order([0, 2]))]
}

test "a double punch isn't listed as out of order" {
  expect outcomes("sequence 31 32 33 34", "punches 31 33 33 32 34")
    == [:met(0), :met(3), :missing(:out_of_order([1])), :met(4)]
  expect outcomes("sequence 31 32 31", "punches 31 31 32")
    == [:met(0), :met(2), :missing(:no_fresh_punch)]
}

test "a mistake in the loop orders gives no account" {
  expect account_on(forest, "loops B\npunches 31") fails OrderError.omitted_loop(0, "A")
}

test "an account agrees with the ruling on whether the run is accepted" (seed: u64) {
  var rng = random.new(seed)
  race = random_race(edit rng)
  race_course = Course(race.sections)
  assigned = race_course.route(race.loop_orders)
  for punches in random_runs(edit rng, race) {
    account = account_for(race_course, race.loop_orders, punches)
    expect account.entries.map(entry => entry.visit) == assigned.visits
    match assigned.check(punches).verdict {
      :accepted(matches) => expect account.missing_count() == 0 and account.matches() == matches

      // The first missing visit may come before the one that the ruling names, but never after it.
      :rejected(matches, _) =>
        expect account.entries[..=matches.size].any(entry => entry.outcome is :missing(_))
    }
  }
}

test "a punch at a control's own unit and the next at its spare are a double punch" {
  race_course = Course([:sequence([31, 32, 31])], [Spare { code: 131, control: 31 }])
  expect account_for(race_course, [], [31, 131, 32]).entries.map(entry => entry.outcome)
    == [:met(0), :met(2), :missing(:no_fresh_punch)]
}

test "a card gets the same account at any of its controls' units" (seed: u64) {
  var rng = random.new(seed)
  race = random_race(edit rng)
  spare_units = random_spares(edit rng, race)
  as_run = with_shuffled_orders(edit rng, race)
  for trail in random_runs(edit rng, race) + random_runs(edit rng, as_run) {
    punches = at_random_units(edit rng, spare_units, trail)
    with_spares = account_for(Course(race.sections, spare_units), race.loop_orders, punches)
    without = account_for(Course(race.sections), race.loop_orders, trail)
    expect with_spares.entries == without.entries
    expect with_spares.other_orders == without.other_orders
  }
}
