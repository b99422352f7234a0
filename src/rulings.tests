// Compares rulings on whole courses with a slow model that's written from the spec alone. The model
// writes out every order in which the course may be run, and looks for one among the punches.

import random
import ./course { Course }
import ./races {
  Race, at_random_units, permutations, random_card, random_race, random_runs, random_spares,
  random_valid_run, steps_of,
}
import ./route { Code, Control }

// Lists every valid order of the first `count` visits.
fn valid_orders(steps: [List<Control>], count: Int) -> List<List<Control>> {
  if count == 0 { return [[]] }

  step = steps[0].first_items(count)
  endings = valid_orders(steps[1..], count - step.size)
  permutations(step).flat_map(opening => endings.map(ending => opening + ending))
}

fn appears_in(order: [Control], punches: [Code]) -> Bool {
  var found = 0
  for punch in punches {
    if order.get(found) == punch { found += 1 }
  }

  found == order.size
}

// Gives each visit the first punch at its control that's free, and that follows the last step.
fn earliest_punches(steps: [List<Control>], punches: [Code]) -> List<Int> {
  var taken = List<Int>()
  for step in steps {
    previous = taken.max() else -1
    for control in step {
      candidates = List
        .filled_by(punches.size, at => at)
        .filter(at => at > previous and punches[at] == control and not taken.has(at))
      taken.push(candidates.min() else return taken)
    }
  }

  taken
}

fn expect_ruling_like_model(race: Race, punches: [Code]) {
  steps = steps_of(race)
  listed = steps.flat_map(step => step)
  var met = listed.size
  while not valid_orders(steps, met).any(order => appears_in(order, punches)) { met -= 1 }

  ruling = Course(race.sections).route(race.loop_orders).check(punches)
  expect ruling.matches().map(found => found.visit.control) == listed[..met]
  expect ruling.matches().map(found => punches[found.punch]) == listed[..met]
  match ruling.verdict {
    :accepted(_) => expect met == listed.size
    :rejected(_, missing) => expect listed.get(met) == missing.control
  }

  // The punches that are shown are all different, and make up a valid order.
  shown = Set.of(ruling.matches().map(found => found.punch)).keys().sorted()
  expect valid_orders(steps, met).has(shown.map(index => punches[index]))
  expect ruling.matches().map(found => Int(found.punch)) == earliest_punches(steps, punches)
}

test "a valid run is accepted, whatever else was punched" (seed: u64) {
  var rng = random.new(seed)
  race = random_race(edit rng)
  punches = random_valid_run(edit rng, race)
  expect Course(race.sections).route(race.loop_orders).check(punches).verdict is :accepted(_)
  expect_ruling_like_model(race, punches)
}

test "a run with a lost punch, or two swapped, is judged as the model judges it" (seed: u64) {
  var rng = random.new(seed)
  race = random_race(edit rng)
  punches = random_valid_run(edit rng, race)
  for index in 0..punches.size {
    expect_ruling_like_model(race, punches[..index] + punches[index + 1..])

    var swapped = copy punches
    swapped.swap(index, rng.below(punches.size))
    expect_ruling_like_model(race, swapped)
  }
}

test "random punches are judged as the model judges them" (seed: u64) {
  var rng = random.new(seed)
  race = random_race(edit rng)
  expect_ruling_like_model(race, random_card(edit rng))
}

test "a card gets the same verdict at any of its controls' units" (seed: u64) {
  var rng = random.new(seed)
  race = random_race(edit rng)
  spare_units = random_spares(edit rng, race)
  with_spares = Course(race.sections, spare_units).route(race.loop_orders)
  without = Course(race.sections).route(race.loop_orders)
  for trail in random_runs(edit rng, race) {
    expect with_spares.check(at_random_units(edit rng, spare_units, trail)).verdict
      == without.check(trail).verdict
  }
}
