// Checks a course's spares against its controls, and against each other.

part of course

pub type SpareFlaw =
  | unknown_control(control: Control)
  | code_on_course(code: Code)                // It's the code of another control's own unit.
  | code_taken(code: Code, control: Control)  // An earlier spare gives it to this other control.

SpareFlaw is Shown {
  fn text(self) -> Text {
    match self {
      :unknown_control(control) => "control {control} isn't on the course"
      :code_on_course(code) => "code {code} is already another control of the course"
      :code_taken(code, control) => "code {code} is already a spare for control {control}"
    }
  }
}

fn spares_for(sections: [Section], spare_units: [Spare]) -> Spares fails CourseError {
  claim succeeds == are_valid_spares(sections, spare_units)
  claim if succeeds { holds_exactly(result.by_code, spare_units) }
  claim if fails { fails :flawed_spare(_, _) }
  claim if fails :flawed_spare(index, _) {
    index < spare_units.size
      and not is_valid_spare_at(sections, spare_units, index)
      and every earlier in 0..index { is_valid_spare_at(sections, spare_units, earlier) }
  }

  // A course without spares doesn't pay for the set of its controls.
  if spare_units.is_empty() { return Spares {} }

  on_course = Set.of(sections.flat_map(section => section.controls()))
  var by_code = Map<Code, Control>()
  for index, Spare { code, control } in spare_units {
    invariant holds_exactly(by_code, spare_units[..index])
    invariant every earlier in 0..index { is_valid_spare_at(sections, spare_units, earlier) }

    if not on_course.has(control) {
      fail CourseError.flawed_spare(index, :unknown_control(control))
    }

    // If one code stood for two controls, a card couldn't show which of them was visited.
    if code != control and on_course.has(code) {
      fail CourseError.flawed_spare(index, :code_on_course(code))
    }

    if by_code.get(code) is some(other) and other != control {
      fail CourseError.flawed_spare(index, :code_taken(code, other))
    }

    by_code[code] = control
  }

  Spares { by_code }
}

fn Section.controls(self) -> List<Control> {
  claim every control: Control { result.has(control) == is_in_section(self, control) }

  match self {
    :sequence(controls) | :any_order(controls) => controls
    :butterfly(Butterfly { center, loops }) =>
      [center] + loops.flat_map(each_loop => each_loop.controls)
  }
}
