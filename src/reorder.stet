// Looks for other loop orders under which a card would have been accepted.
//
// A pass from the finish finds the latest punch at which each part of the course can begin. A pass
// from the start then makes the first choice, at each turn, that leaves enough of the card.

import ./course { Course }
import ./route { Control }

// The card fits this butterfly's loops in another order than the assigned one. `section` is an
// index into the course's sections.
pub data OtherOrder { section: Size, fits: List<Text>, assigned: List<Text> }

// This butterfly has too many loops for any order but the assigned one to be tried.
pub data UntriedButterfly { section: Size, loop_count: Size }

// A butterfly with more loops than this is tried only in its assigned order.
const most_loops = 6

type Part =
  | sequence(List<Control>)
  | group(List<Control>)
  | laps(section: Size, List<Lap>)  // They're listed in the assigned order, but may come in any.

// A loop's controls, and then the center.
data Lap { name: Text, controls: List<Control> }

// Lists the butterflies whose orders would have to differ for the card to be accepted, in the
// course's order. It's empty if the card fits the assigned orders, or none at all.
pub fn other_orders(
  race_course: Course,
  loop_orders: [List<Text>],
  trail: [Control],
) -> List<OtherOrder> {
  claim if course.are_valid_orders(race_course.sections, loop_orders) { succeeds }

  parts = parts_of(race_course, loop_orders)

  // Each part has to be done before the punch at its deadline, for the rest of the card to fit.
  var deadlines = List.filled(parts.size, trail.size), deadline = trail.size
  for index, each_part in reverse parts {
    deadlines[index] = deadline
    deadline = each_part.latest_start(trail[..deadline]) else return []
  }

  var found = List<OtherOrder>(), start: Size = 0
  for index, each_part in parts {
    in_time = trail[..deadlines[index]]
    match each_part {
      :sequence(controls) => start = earliest_end(controls, in_time, start) else panic(no_room)
      :group(controls) => {
        ends = controls.map(control => earliest_end([control], in_time, start) else panic(no_room))
        start = ends.max() else start
      }
      :laps(section, laps) => {
        fits = run_laps(laps, in_time, edit start)
        assigned = laps.map(lap => lap.name)
        if fits != assigned { found.push(OtherOrder { section, fits, assigned }) }
      }
    }
  }

  found
}

const no_room = "a part that begins by its latest start can be done by its deadline"

// Lists the butterflies whose other orders `other_orders` doesn't try, in the course's order.
pub fn untried_butterflies(race_course: Course) -> List<UntriedButterfly> {
  var untried = List<UntriedButterfly>()
  for index, section in race_course.sections {
    if section is :butterfly(butterfly) and butterfly.loops.size > most_loops {
      untried.push(UntriedButterfly { section: index, loop_count: butterfly.loops.size })
    }
  }

  untried
}

fn parts_of(race_course: Course, loop_orders: [List<Text>]) -> List<Part> {
  claim if course.are_valid_orders(race_course.sections, loop_orders) { succeeds }

  var parts = List<Part>(), butterfly_index: Size = 0
  for index, section in race_course.sections {
    match section {
      :sequence(controls) => parts.push(:sequence(controls))
      :any_order(controls) => parts.push(:group(controls))
      :butterfly(butterfly) => {
        loops = butterfly.loops_in_order(loop_orders[butterfly_index], butterfly_index)
        laps = loops.map(each_loop => Lap {
          name: each_loop.name,
          controls: each_loop.controls + [butterfly.center],
        })

        parts.push(:sequence([butterfly.center]))
        if laps.size <= most_loops {
          parts.push(:laps(index, laps))
        } else {
          parts.push(:sequence(laps.flat_map(lap => lap.controls)))
        }

        butterfly_index += 1
      }
    }
  }

  parts
}

// Returns the last index from which the punches complete this part.
fn Part.latest_start(self, trail: [Control]) -> Size? {
  match self {
    :sequence(controls) => latest_start(controls, trail)
    :group(controls) => {
      var start = trail.size
      for control in controls { start = min(start, try trail.find_last(control)) }
      start
    }
    :laps(_, laps) => latest_starts(laps, trail)[all_of(laps)]
  }
}

// A set of laps has one bit for each, by its place in the assigned order.
fn all_of(laps: [Lap]) -> Size { (1 << laps.size) - 1 }

fn has_lap(set: Size, index: Size) -> Bool { (set & (1 << index)) != 0 }

// For each set of the laps, returns the last index from which the punches complete them in some
// order. That's 64 sets for six loops, where there are 720 orders.
fn latest_starts(laps: [Lap], trail: [Control]) -> List<Size?> {
  var starts: List<Size?> = [trail.size]
  for set in 1..=all_of(laps) {
    var candidates = List<Size>()
    for index, first in laps {
      if not has_lap(set, index) { continue }
      deadline = starts[set - (1 << index)] else continue
      candidates.push(latest_start(first.controls, trail[..deadline]) else continue)
    }

    starts.push(candidates.max())
  }

  starts
}

// Returns the first order of the laps that the punches complete from `start`, and moves `start`
// past them. Each turn takes the first lap of the assigned order that leaves room for the others.
fn run_laps(laps: [Lap], trail: [Control], edit start: Size) -> List<Text> {
  starts = latest_starts(laps, trail)
  var order = List<Text>(), left = all_of(laps)
  for _ in laps {
    for index, lap in laps {
      if not has_lap(left, index) { continue }
      deadline = starts[left - (1 << index)] else continue
      start = earliest_end(lap.controls, trail[..deadline], start) else continue
      order.push(lap.name)
      left -= 1 << index
      break
    }
  }

  order
}

// Returns the last index from which the punches have the controls in order.
fn latest_start(controls: [Control], trail: [Control]) -> Size? {
  var start = trail.size
  for control in reverse controls { start = try trail[..start].find_last(control) }
  start
}

// Returns the first index by which the punches from `start` on have the controls in order.
fn earliest_end(controls: [Control], trail: [Control], start: Size) -> Size? {
  var end = start
  for control in controls {
    rest = try trail.slice(end, trail.size)
    end += 1 + try rest.find(control)
  }

  end
}
