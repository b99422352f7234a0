// Draws courses, loop orders and runs for the other tests.

import random
import ./course { Butterfly, Loop, Section }
import ./route { Code, Control }
import ./spares { Spare }

// A course, and one runner's loop orders.
pub data Race { sections: List<Section>, loop_orders: List<List<Text>> }

// Few codes are used, so that sections share controls and stray punches look like real ones.
pub const codes: List<Control> = [31, 32, 33, 34]

pub fn random_controls(edit rng: random.Rng, from: [Control], count: Int) -> List<Control> {
  List.filled_by(count, _ => from[rng.below(from.size)])
}

// Some of these look like each other, like a control or like a keyword.
const loop_names: List<Text> = ["A", "a", "B", "31", "031", "loop", "punches", "süd"]

// Draws a valid course. `most` limits the number of sections, and the controls or loops in each.
pub fn random_race(edit rng: random.Rng, from: [Control] = codes, most: Int = 3) -> Race {
  var race = Race { sections: [], loop_orders: [] }
  for _ in 0..=rng.below(most) {
    (kind, size) = (rng.below(3), 1 + rng.below(most))
    loop {
      var longer = copy race
      add_section(edit rng, edit longer, kind, size, from, most)
      if doublings(longer).is_empty() {
        race = longer
        break
      }
    }
  }

  race
}

// Draws a valid course that a file can hold, where a loop can't be named by a number above 30.
pub fn random_file_race(edit rng: random.Rng, from: [Control] = codes, most: Int = 3) -> Race {
  var race = random_race(edit rng, from, most)
  for edit section in race.sections {
    if edit section is :butterfly(butterfly) {
      for edit each_loop in butterfly.loops { each_loop.name = each_loop.name.replace("31", "30") }
    }
  }

  race.loop_orders = race.loop_orders.map(order => order.map(name => name.replace("31", "30")))
  race
}

// The race as someone might run it who ignored the assigned loop orders. Each butterfly's order has
// one chance in `one_in` of being shuffled.
pub fn with_shuffled_orders(edit rng: random.Rng, take race: Race, one_in: Int = 1) -> Race {
  for edit order in race.loop_orders {
    if rng.below(one_in) == 0 { rng.shuffle(edit order) }
  }

  race
}

// Draws a course that may double a control, but has no other flaw.
pub fn random_draft(edit rng: random.Rng) -> Race {
  var race = Race { sections: [], loop_orders: [] }
  for _ in 0..=rng.below(4) {
    (kind, size) = (rng.below(3), 1 + rng.below(3))
    add_section(edit rng, edit race, kind, size, codes, 4)
  }

  race
}

fn add_section(
  edit rng: random.Rng,
  edit race: Race,
  kind: Int,
  size: Int,
  from: [Control],
  most: Int,
) {
  match kind {
    0 => race.sections.push(:sequence(random_controls(edit rng, from, size)))
    1 => race.sections.push(:any_order(random_controls(edit rng, from, size)))
    else => {
      center = from[rng.below(from.size)]
      others = from.filter(code => code != center)
      var names = copy loop_names
      rng.shuffle(edit names)
      loops = List.filled_by(size, i => Loop {
        name: names[i],
        controls: random_controls(edit rng, others, 1 + i % (most - 1)),
      })

      var order = loops.map(each_loop => each_loop.name)
      rng.shuffle(edit order)
      race.sections.push(:butterfly(Butterfly { center, loops }))
      race.loop_orders.push(order)
    }
  }
}

// Lists what the runner has to do, in turn. The controls of one step may come in any order.
pub fn steps_of(race: Race) -> List<List<Control>> {
  var steps = List<List<Control>>(), orders = copy race.loop_orders
  for section in race.sections {
    match section {
      :sequence(controls) => for control in controls { steps.push([control]) }
      :any_order(controls) => steps.push(controls)
      :butterfly(Butterfly { center, loops }) => {
        steps.push([center])
        for name in orders.remove(0) {
          for candidate in loops {
            if candidate.name != name { continue }
            for control in candidate.controls { steps.push([control]) }
          }

          steps.push([center])
        }
      }
    }
  }

  steps
}

// Lists each control that the runner is asked to punch twice in one step, or in two steps in a row
// that leave no choice.
pub fn doublings(race: Race) -> List<Control> {
  steps = steps_of(race)
  var doubled = List<Control>()
  for index, step in steps {
    if index > 0 and step.size == 1 and step == steps[index - 1] { doubled += step }
    for at, control in step {
      if step[..at].has(control) { doubled.push(control) }
    }
  }

  doubled
}

// Returns the punches of a valid run, with some stray and repeated ones among them.
pub fn random_valid_run(edit rng: random.Rng, race: Race) -> List<Control> {
  var punches = List<Control>()
  for step in steps_of(race) {
    var order = copy step
    rng.shuffle(edit order)
    punches += order
  }

  for stray in random_controls(edit rng, codes + [99], rng.below(6)) {
    punches.insert(rng.below(punches.size + 1), stray)
  }

  punches
}

// Draws punches with no regard to any course.
pub fn random_card(edit rng: random.Rng) -> List<Control> {
  random_controls(edit rng, codes, rng.below(30))
}

// Returns the run with each of its punches lost, and with each made early, in no particular order.
pub fn spoiled_runs(edit rng: random.Rng, valid: [Control]) -> List<List<Control>> {
  var runs = List<List<Control>>()
  for index, punch in valid {
    var run = valid[..index] + valid[index + 1..]
    runs.push(run)
    run.insert(rng.below(index + 1), punch)
    runs.push(run)
  }

  rng.shuffle(edit runs)
  runs
}

// Draws runs of all three kinds above, for a test that tries every one.
pub fn random_runs(edit rng: random.Rng, race: Race) -> List<List<Control>> {
  valid = random_valid_run(edit rng, race)
  [valid, random_card(edit rng)] + spoiled_runs(edit rng, valid)
}

// Draws spares for the race's controls. A control may get several, and a spare may come twice. No
// drawn course or card has their codes.
pub fn random_spares(edit rng: random.Rng, race: Race) -> List<Spare> {
  controls = random_controls(edit rng, steps_of(race).flatten(), 1 + rng.below(5))
  var drawn = List.filled_by(controls.size, i => Spare { code: 500 + i, control: controls[i] })
  if rng.below(2) == 0 { drawn.push(drawn[rng.below(drawn.size)]) }
  rng.shuffle(edit drawn)
  drawn
}

// Makes each punch at any one of its control's units.
pub fn at_random_units(edit rng: random.Rng, spare_units: [Spare], trail: [Control]) -> List<Code> {
  trail.map(control => {
    units = spare_units.filter(spare => spare.control == control).map(spare => spare.code)
    units.get(rng.below(units.size + 1)) else control
  })
}

// Lists every order of the items, ranked like words in a dictionary whose alphabet is `items`.
pub fn permutations<T: Copy + Owned>(items: [T]) -> List<List<T>> {
  if items.is_empty() { return [[]] }

  var all = List<List<T>>()
  for i, first in items {
    for rest in permutations(items[..i] + items[i + 1..]) { all.push([first] + rest) }
  }

  all
}
