// Says which control a punch was made at, when a spare unit may have recorded its own code.
//
// Two names keep that apart throughout the library. `punches` are the codes as the card has them,
// and are what callers pass. A `trail` is the control at which each of those punches was made, and
// is what the rules, the searches and the report's wording take. A punch has one index in both.

import ./route { Code, Control }

// A unit that stands in at `control`, and records `code`.
pub data Spare { code: Code, control: Control }

// A course's spares, as the control that each one's code stands for.
//
// A `Route` freezes them, so that its rulings share them, and `check` copies none however many
// runners it judges. A `Course` and an `Account` share theirs with nothing, and hold them plain.
// Callers can read all four fields, so changing the type of one could break their code.
pub data Spares { by_code: Map<Code, Control> = Map() }

pub fn Spares.is_empty(self) -> Bool { @by_code.is_empty() }

// Any code that isn't a spare's is a control's own.
pub fn Spares.control_of(self, code: Code) -> Control { @by_code.get(code) else code }

// The card's trail, as a list that the caller can keep.
pub fn Spares.controls_of(self, punches: [Code]) -> List<Control> {
  claim result == trail_of(self, punches)

  punches.map(code => @control_of(code))
}

// Calls `use` with the card's trail. Without spares that's the card itself, so it isn't copied.
internal fn Spares.with_trail<R: Owned, E>(
  self,
  punches: [Code],
  use: fn([Control]) -> R fails E,
) -> R fails E {
  trail: [Control] = if @is_empty() { punches } else { @controls_of(punches) }
  use(trail)
}

// The control at which each punch was made. The rules of the sport are about these.
pub spec fn trail_of(course_spares: Spares, punches: [Code]) -> [Control] {
  claim if course_spares.by_code.is_empty() { result == punches }

  punches.map(code => course_spares.by_code.get(code) else code)
}
