// Checks a runner's punches against the visits that the runner has to make.

// The code of a control, as its punching unit records it.
pub type Control = Int where it >= 0

// Why the course asks for a visit.
pub type Role = fixed_order | free_order

// One required visit. `section` is the index of the part of the course that it belongs to.
pub data Visit { control: Control, section: Size, role: Role }

// A visit, and the index of the punch that satisfied it.
pub data Match { visit: Visit, punch: Size }

// The matches are in the route's order. Those of a rejected run are for the visits before
// `missing`.
pub type Ruling = accepted(matches: List<Match>) | rejected(matches: List<Match>, missing: Visit)

// All the visits that one runner has to make, in the order that the course lists them.
pub type Route { pub readonly visits: List<Visit> = [] }

// Judges a run. `punches` has the control of each punch, in the order that they were made.
pub fn Route.check(self, punches: [Control]) -> Ruling {
  chosen = choose_punches(@visits, punches)
  matches = List.filled_by(chosen.size, i => Match { visit: @visits[i], punch: chosen[i] })
  if @visits.get(chosen.size) is some(missing) {
    :rejected(matches, missing)
  } else {
    :accepted(matches)
  }
}

// Gives each visit in turn the earliest punch that can serve it, and stops at a visit that has
// none. An earlier punch leaves the most for the visits that follow, so it never has to go back.
fn choose_punches(visits: [Visit], punches: [Control]) -> List<Size> {
  var chosen = List<Size>(), is_used = List.filled(punches.size, false)
  var start: Size = 0  // The first punch that is late enough for this visit.
  var end: Size = 0    // Just past the latest punch that has been chosen.
  for index, visit in visits {
    if index > 0 and not visit.shares_group_with(visits[index - 1]) { start = end }
    punch = find_unused(punches, is_used, visit.control, start) else break
    chosen.push(punch)
    is_used[punch] = true
    end = max(end, punch + 1)
  }

  chosen
}

fn Visit.shares_group_with(self, other: Visit) -> Bool {
  @section == other.section and @role is :free_order and other.role is :free_order
}

fn find_unused(punches: [Control], is_used: [Bool], control: Control, start: Size) -> Size? {
  for index in start..punches.size {
    if punches[index] == control and not is_used[index] { return index }
  }

  none
}
