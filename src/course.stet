// Describes a course, and makes one only if it has no flaw. The parts check its sections, check its
// spares, build a runner's route from it, and define the terms that their claims use.

part course/section_checks, course/spare_checks, course/routes, spec/course

import ./route { Code, Control, Route, Visit }
import ./spares { Spare, Spares }

// One part of a course. A runner has to finish each section before starting the next.
pub type Section =
  | sequence(List<Control>)   // Controls in fixed order.
  | any_order(List<Control>)  // A group of controls in any order.
  | butterfly(Butterfly)

// A runner punches the center on arriving, and again at the end of every loop.
pub data Butterfly { center: Control, loops: List<Loop> }

// `controls` are in fixed order, and leave out the center.
pub data Loop { name: Text, controls: List<Control> }

// A course that has been checked for flaws.
pub type Course { pub readonly sections: List<Section>, pub readonly spares: Spares }
  claim is_valid_course(@sections)

  // No spare takes the code of one of the course's controls, so that code always counts.
  claim every code, control in @spares.by_code {
    code == control or not is_on_course(@sections, code)
  }

// Why a course was refused. `section` is an index into its sections, and `spare` into its spares.
pub type CourseError =
  | no_sections
  | flawed(section: Size, flaw: Flaw)
  | flawed_spare(spare: Size, flaw: SpareFlaw)

CourseError is Shown {
  fn text(self) -> Text {
    match self {
      :no_sections => "the course has no controls"
      :flawed(section, flaw) => "section {section + 1}: {flaw}"
      :flawed_spare(spare, flaw) => "spare {spare + 1}: {flaw}"
    }
  }
}

pub fn Course.new(take sections: List<Section>, spare_units: [Spare] = []) -> Course
    fails CourseError {
  // Every valid course is taken just as it was given, and no other is.
  claim succeeds == (is_valid_course(old sections) and are_valid_spares(old sections, spare_units))
  claim if succeeds {
    result.sections == old sections and holds_exactly(result.spares.by_code, spare_units)
  }

  // A refusal points to the first section that has a flaw, unless there are no sections.
  claim if fails :flawed(index, _) {
    index < (old sections).size
      and not is_valid_at(old sections, index)
      and every earlier in 0..index { is_valid_at(old sections, earlier) }
  }

  claim if fails :no_sections { (old sections).is_empty() }

  // If the sections have no flaw, it points to the first spare that has one.
  claim if fails :flawed_spare(index, _) {
    is_valid_course(old sections)
      and index < spare_units.size
      and not is_valid_spare_at(old sections, spare_units, index)
      and every earlier in 0..index { is_valid_spare_at(old sections, spare_units, earlier) }
  }

  claim never panics
  claim terminates

  if sections.is_empty() { fail CourseError.no_sections }
  for index, section in sections {
    if section.flaw() is some(flaw) { fail CourseError.flawed(index, flaw) }
    if index > 0 and section.clash_with(sections[index - 1]) is some(control) {
      fail CourseError.flawed(index, :doubled_across_sections(control))
    }
  }

  checked_spares = spares_for(sections, spare_units)
  Course { sections, spares: checked_spares }
}
