// Compares the best reading with a slow model that's written from the rules alone. The model writes
// out every valid reading, and ranks them.

import random
import ./course { Course }
import ./notation
import ./races {
  Race, codes, random_controls, random_race, random_valid_run, spoiled_runs, steps_of,
}

// The number of each visit's punch, counting from 1, or a dash.
fn numbers(course_text: Str, trail: [Control]) -> Text {
  reading = best_reading(notation.read_course(course_text).route([]).visits, trail)
  reading.map(punch => punch.map(at => "{at + 1}") else "-").join(" ")
}

test "a reading goes on past a missing visit" {
  expect numbers("sequence 31 32 33 34 35", [31, 33, 35]) == "1 - 2 - 3"
  expect numbers("sequence 31 32", []) == "- -"
}

test "a visit is given up if meeting it would cost more" {
  expect numbers("sequence 31 32 33", [32, 33, 31]) == "- 1 2"
  expect numbers("any-order 41 42 43\nsequence 31 32", [43, 31, 32, 41]) == "- - 1 2 3"
}

test "a tie goes to the earlier visit" {
  expect numbers("sequence 31 32 33 34", [31, 33, 33, 32, 34]) == "1 4 - 5"
  expect numbers("any-order 41 42 43\nsequence 31 32", [43, 31, 32, 42, 41]) == "5 4 1 - -"
}

test "a repeated punch doesn't make a group's stretch any better" {
  expect numbers("any-order 41 42\nsequence 31 32", [31, 32, 41, 41, 41]) == "- - 1 2"
}

// A visit has to follow those that have a lower `step`.
data Need { control: Control, step: Int }

fn all_readings(needs: [Need], trail: [Control]) -> List<Reading> {
  var readings: List<Reading> = [[]]
  for need in needs {
    var longer = List<Reading>()
    for reading in readings {
      longer.push(reading + [none])
      for at, control in trail {
        if control == need.control and can_follow(reading, needs, at) {
          longer.push(reading + [some(at)])
        }
      }
    }

    readings = longer
  }

  readings
}

fn can_follow(reading: Reading, needs: [Need], at: Size) -> Bool {
  for index, punch in reading {
    earlier = punch else continue
    if earlier == at or (earlier > at and needs[index].step != needs[reading.size].step) {
      return false
    }
  }

  true
}

fn expect_reading_like_model(race: Race, trail: [Control]) {
  var needs = List<Need>()
  for step, controls in steps_of(race) {
    for control in controls { needs.push(Need { control, step }) }
  }

  // The fewest missing, then the first to meet a visit, and then the earliest punches.
  readings = all_readings(needs, trail)
  best = readings.min_by(
    reading => (
      reading.count(punch => punch is none),
      reading.map(punch => punch is none),
      reading.filter_map(punch => punch),
    )
  )
  expect best == best_reading(Course(race.sections).route(race.loop_orders).visits, trail)
}

// The model's work grows exponentially, so its races are kept short.
fn short_race(edit rng: random.Rng) -> Race {
  loop {
    race = random_race(edit rng)
    if steps_of(race).flatten().size <= 9 { return race }
  }
}

test "random punches are read as the model reads them" (seed: u64) {
  var rng = random.new(seed)
  race = short_race(edit rng)
  for size in 0..12 {
    expect_reading_like_model(race, random_controls(edit rng, codes, size))
  }
}

test "a run with a lost or an early punch is read as the model reads it" (seed: u64) {
  var rng = random.new(seed)
  race = short_race(edit rng)
  valid = random_valid_run(edit rng, race)
  var runs = [valid] + spoiled_runs(edit rng, valid)
  rng.shuffle(edit runs)
  for trail in runs.first_items(4) { expect_reading_like_model(race, trail) }
}

test "every short card is read as the model reads it, where groups share controls" {
  sections: List<course.Section> = [:any_order([31, 32, 33]), :any_order([33, 31]), :sequence([32])]
  var cards: List<List<Control>> = [[]]
  for _ in 0..6 {
    cards = cards.flat_map(card => codes[..3].map(code => card + [code]))
    for card in cards {
      expect_reading_like_model(Race { sections, loop_orders: [] }, card)
    }
  }
}
