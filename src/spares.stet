// Says which control a punch was made at, when a spare unit may have recorded its own code.

import ./route { Control }

// A unit that stands in at `control`, and records `code`.
pub data Spare { code: Control, control: Control }

// A course's spares, as the control that each one's code stands for.
pub data Spares { by_code: Map<Control, Control> = Map() }

// Any code that isn't a spare's is a control's own.
pub fn Spares.control_of(self, code: Control) -> Control { @by_code.get(code) else code }

// The card as it would be if each punch had its control's own code.
pub fn Spares.controls_of(self, punches: [Control]) -> List<Control> {
  claim result == punched_controls(self, punches)

  punches.map(code => @control_of(code))
}

// The control at which each punch was made. The rules of the sport are about these.
pub spec fn punched_controls(course_spares: Spares, punches: [Control]) -> [Control] {
  claim if course_spares.by_code.is_empty() { result == punches }

  punches.map(code => course_spares.by_code.get(code) else code)
}

pub fn Spares.is_empty(self) -> Bool { @by_code.is_empty() }
