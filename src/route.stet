// Checks a runner's punches against the visits that the runner has to make.

part proofs/route

import ./spares { Spares }

// A control is known by the code of its own unit.
pub type Control = Int where it >= 0

// What a unit records on a card, which is a control's own code or a spare's. A card's `punches` are
// Codes, and its `trail` is the Controls that they stand for, as spares.stet explains.
pub type Code = Control

// Why the course asks for a visit.
pub type Role =
  | fixed_order
  | free_order
  | center_arrival             // The first visit to a butterfly's center.
  | on_loop(name: Text)        // A control on one of its loops.
  | center_return(name: Text)  // The center again, at the end of that loop.

// One required visit. `section` is the index of the part of the course that it belongs to.
pub data Visit { control: Control, section: Size, role: Role }

// A visit, and the index of the punch that satisfied it.
pub data Match { visit: Visit, punch: Size }

// The matches are in the route's order. Those of a rejected run are for the visits before
// `missing`.
pub type Verdict = accepted(matches: List<Match>) | rejected(matches: List<Match>, missing: Visit)

// A verdict, and the course's spares, without which it can't be worded truly. Only `Route.check`
// makes one.
pub type Ruling { pub readonly verdict: Verdict, pub readonly spares: Frozen<Spares> }

// All the visits that one runner has to make, in the order that the course lists them, and the
// course's spares, which its rulings share.
pub type Route { pub readonly visits: List<Visit>, pub readonly spares: Frozen<Spares> }
  claim groups_are_unbroken(@visits)

// A route comes from a course.
internal fn Route.new(take visits: List<Visit>, take course_spares: Spares) -> Route {
  proved require groups_are_unbroken(visits)

  Route { visits, spares: Frozen.of(course_spares) }
}

// Two visits may be made in either order only if they belong to one free-order group.
pub spec fn in_one_group(a: Visit, b: Visit) -> Bool {
  a.role is :free_order and b.role is :free_order and a.section == b.section
}

// No other visit is listed in the middle of a group.
pub spec fn groups_are_unbroken(visits: [Visit]) -> Bool {
  every last in 0..visits.size {
    every first in 0..last {
      if in_one_group(visits[first], visits[last]) { in_one_group(visits[last - 1], visits[last]) }
    }
  }
}

// No group has two visits to one control.
pub spec fn groups_have_no_repeats(visits: [Visit]) -> Bool {
  every later in 0..visits.size {
    every earlier in 0..later {
      if in_one_group(visits[earlier], visits[later]) {
        visits[earlier].control != visits[later].control
      }
    }
  }
}

// `chosen` has the index of a punch for each of the first few visits. Each is a punch at the right
// control, none is used twice, and they're in order except within a group.
pub spec fn satisfies(visits: [Visit], trail: [Control], chosen: [Size]) -> Bool {
  chosen.size <= visits.size
    and every i in 0..chosen.size {
      chosen[i] < trail.size and trail[chosen[i]] == visits[i].control
    }
    and every later in 0..chosen.size {
      every earlier in 0..later {
        chosen[earlier] != chosen[later]
          and (chosen[earlier] < chosen[later] or in_one_group(visits[earlier], visits[later]))
      }
    }
}

// Whether the punch at `at` can serve the visit at `index`, given the choices for earlier visits.
pub spec fn can_serve(
  visits: [Visit],
  trail: [Control],
  chosen: [Size],
  index: Int,
  at: Int,
) -> Bool {
  0 <= index < visits.size
    and index <= chosen.size
    and 0 <= at < trail.size
    and trail[at] == visits[index].control
    and every i in 0..index {
      chosen[i] != at and (chosen[i] < at or in_one_group(visits[i], visits[index]))
    }
}

// No visit could have had an earlier punch than it was given.
pub spec fn are_earliest(visits: [Visit], trail: [Control], chosen: [Size]) -> Bool {
  every index in 0..chosen.size {
    every at in 0..chosen[index] { not can_serve(visits, trail, chosen, index, at) }
  }
}

// There's no next visit, or no punch can serve it.
pub spec fn is_stuck(visits: [Visit], trail: [Control], chosen: [Size]) -> Bool {
  every at in 0..trail.size { not can_serve(visits, trail, chosen, chosen.size, at) }
}

// Judges a run. `punches` has the code of each punch, in the order that they were made.
pub fn Route.check(self, punches: [Code]) -> Ruling {
  spec trail = spares.trail_of(@spares, punches)
  spec met = result.matches()
  spec shown = met.map(each_match => each_match.punch)

  // The matches are for the first visits of the route, and they keep the rules.
  claim met.size <= @visits.size and every i in 0..met.size { met[i].visit == @visits[i] }
  claim satisfies(@visits, trail, shown)

  // Each visit gets the earliest punch that can serve it. If one is missing, each punch at its
  // control has already counted, or precedes the punch for a visit that has to come first.
  claim are_earliest(@visits, trail, shown)
  claim is_stuck(@visits, trail, shown)

  // No other way of reading the punches gets further along the route.
  claim every other: List<Size> {
    if satisfies(@visits, trail, other) { other.size <= met.size }
  }

  // The run is accepted if every visit is met, and otherwise the next one is named.
  claim match result.verdict {
    :accepted(_) => met.size == @visits.size
    :rejected(_, missing) => met.size < @visits.size and missing == @visits[met.size]
  }

  // It has the spares that it was made with.
  claim identical(result.spares, @spares)

  claim never panics
  claim terminates

  chosen = @spares.with_trail(punches, card_trail => choose_punches(@visits, card_trail))
  matches = List.filled_by(chosen.size, i => Match { visit: @visits[i], punch: chosen[i] })
  prove every other: List<Size> {
    if satisfies(@visits, trail, other) { other.size <= chosen.size }
  } by {
    earliest_gets_furthest(@visits, trail, chosen, other, 0)
  }

  verdict: Verdict = if @visits.get(chosen.size) is some(missing) {
    :rejected(matches, missing)
  } else {
    :accepted(matches)
  }

  Ruling { verdict, spares: @spares }
}

// The visits that were met, whether or not the run was accepted.
pub fn Ruling.matches(self) -> [Match] { @verdict.matches() }

pub fn Verdict.matches(self) -> [Match] {
  match self {
    :accepted(matches) => matches
    :rejected(matches, _) => matches
  }
}

// Gives each visit in turn the earliest punch that can serve it, and stops at a visit that has
// none. An earlier punch leaves the most for the visits that follow, so it never has to go back.
fn choose_punches(visits: [Visit], trail: [Control]) -> List<Size> {
  proved require groups_are_unbroken(visits)
  claim satisfies(visits, trail, result)
  claim are_earliest(visits, trail, result)
  claim is_stuck(visits, trail, result)

  var chosen = List<Size>(), is_used = List.filled(trail.size, false)
  var start: Size = 0  // The first punch that is late enough for this visit.
  var end: Size = 0    // Just past the latest punch that has been chosen.
  for index, visit in visits {
    // The choices so far keep the rules, and none of them could be earlier.
    invariant satisfies(visits, trail, chosen) and are_earliest(visits, trail, chosen)
    invariant chosen.size == index and is_used.size == trail.size
    invariant every at in 0..trail.size { is_used[at] == chosen.has(at) }

    // `end` is just past all the chosen punches, and `start` past those before the latest group.
    invariant every i in 0..index { chosen[i] < end }
    invariant end == 0 or any i in 0..index { chosen[i] == end - 1 }
    invariant every i in 0..index {
      chosen[i] < start or in_one_group(visits[i], visits[index - 1]) or i == index - 1
    }

    invariant start == 0 or any i in 0..index {
      chosen[i] == start - 1 and not in_one_group(visits[i], visits[index - 1])
    }

    if index > 0 and not visit.shares_group_with(visits[index - 1]) { start = end }

    punch = find_unused(trail, is_used, visit.control, start) else break
    proof earliest_extends(visits, trail, chosen, punch)
    chosen.push(punch)
    is_used[punch] = true
    end = max(end, punch + 1)
  }

  chosen
}

// Whether the two visits may be made in either order.
pub fn Visit.shares_group_with(self, other: Visit) -> Bool {
  @section == other.section and @role is :free_order and other.role is :free_order
}

fn find_unused(trail: [Control], is_used: [Bool], control: Control, start: Size) -> Size? {
  for index in start..trail.size {
    if trail[index] == control and not is_used[index] { return index }
  }

  none
}
