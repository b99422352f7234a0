// The slow model here rules on the card under every choice of loop orders, in the dictionary's
// order, and takes the first that's accepted.

import random
import ./course { Butterfly, Loop }
import ./races {
  Race, codes, permutations, random_controls, random_race, random_runs, random_valid_run,
  with_shuffled_orders,
}
import ./texts { read_texts }

// Each butterfly's section, counting from 1, and the order that fits.
fn fitting(course_text: Str, run_text: Str) -> List<Text> {
  (race_course, run) = read_texts(course_text, run_text)
  found = other_orders(race_course, run.loop_orders, run.punches)
  found.map(other => "{other.section + 1}: {other.fits.join(" ")}")
}

test "another order is found only if the whole card fits it" {
  course_text = "sequence 31\nbutterfly 100\nloop A 51\nloop B 61\nsequence 32"
  expect fitting(course_text, "loops B A\npunches 31 100 51 100 61 100 32") == ["2: A B"]
  expect fitting(course_text, "loops B A\npunches 100 51 100 61 100 32") == []
  expect fitting(course_text, "loops B A\npunches 31 100 51 100 61 100") == []
  expect fitting(course_text, "loops B A\npunches 31 100 61 100 51 100 32") == []
}

test "an order is passed over if it leaves too little of the card for the rest" {
  course_text = "butterfly 100\nloop A 51\nloop B 61\nsequence 32"
  expect fitting(course_text, "loops A B\npunches 100 61 100 51 100 32 61 100") == ["1: B A"]
}

test "an earlier butterfly keeps its assigned order, if a later one can give way" {
  course_text = "butterfly 100\nloop A 51\nloop B 61\nbutterfly 200\nloop C 71\nloop D 81"
  card = "punches 100 61 100 51 100 200 71 200 61 100 200 81 200 71 200"
  expect fitting(course_text, "loops A B\nloops C D\n{card}") == ["2: D C"]
}

test "a butterfly of seven loops stays as assigned, while another is reordered" {
  loops = "loop A 1\nloop B 2\nloop C 3\nloop D 4\nloop E 5\nloop F 6\nloop G 7"
  course_text = "butterfly 0\n{loops}\nbutterfly 9\nloop A 1\nloop B 2"
  orders = "loops G A B C D E F\nloops A B"
  expect fitting(course_text, "{orders}\npunches 0 7 0 1 0 2 0 3 0 4 0 5 0 6 0 9 2 9 1 9")
    == ["2: B A"]
  expect fitting(course_text, "{orders}\npunches 0 1 0 2 0 3 0 4 0 5 0 6 0 7 0 9 2 9 1 9") == []
}

fn choices_of(assigned: [List<Text>]) -> List<List<List<Text>>> {
  first = assigned.first() else return [[]]
  endings = choices_of(assigned[1..])
  permutations(first).flat_map(order => endings.map(ending => [order] + ending))
}

fn expect_orders_like_model(race: Race, cards: [List<Control>]) {
  race_course = Course(race.sections)
  choices = choices_of(race.loop_orders)
  routes = choices.map(choice => race_course.route(choice))
  butterflies =
    List.filled_by(race.sections.size, i => i).filter(i => race.sections[i] is :butterfly(_))
  for punches in cards {
    var expected = List<OtherOrder>()
    if routes.find_where(tried => tried.check(punches).verdict is :accepted(_)) is some(first) {
      for index, fits in choices[first] {
        assigned = race.loop_orders[index]
        if fits != assigned {
          expected.push(OtherOrder { section: butterflies[index], fits, assigned })
        }
      }
    }

    expect other_orders(race_course, race.loop_orders, punches) == expected
  }
}

test "the orders that are found are the model's" (seed: u64) {
  var rng = random.new(seed)
  race = random_race(edit rng)
  as_run = with_shuffled_orders(edit rng, race)
  var cards = random_runs(edit rng, as_run)

  // Long random cards tend to fit several orders.
  for size in 10..100 by 10 { cards.push(random_controls(edit rng, codes, size)) }
  expect_orders_like_model(race, cards)
}

test "the order that's found for four to six loops is the model's" (seed: u64) {
  var rng = random.new(seed)
  loops =
    List.filled_by(4 + rng.below(3), i => Loop { name: "L{i}", controls: [codes[rng.below(3)]] })
  var order = loops.map(each_loop => each_loop.name)
  rng.shuffle(edit order)
  race = Race { sections: [:butterfly(Butterfly { center: 34, loops })], loop_orders: [order] }
  as_run = with_shuffled_orders(edit rng, race)
  cards = [random_valid_run(edit rng, as_run), random_controls(edit rng, codes, 40)]
  expect_orders_like_model(race, cards)
}
