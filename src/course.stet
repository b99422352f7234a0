// Describes a course, and works out the visits that it asks of a runner.

import ./route { Control, Route, Visit }

// One part of a course. A runner has to finish each section before starting the next.
pub type Section =
  | sequence(List<Control>)   // Controls in fixed order.
  | any_order(List<Control>)  // A group of controls in any order.

// A course that has been checked for flaws.
pub type Course { pub readonly sections: List<Section> }

// Why a course was refused. `section` is an index into its sections.
pub type CourseError = no_sections | flawed(section: Size, flaw: Flaw)

pub type Flaw = no_controls

CourseError is Shown {
  fn text(self) -> Text {
    match self {
      :no_sections => "the course has no controls"
      :flawed(section, flaw) => "section {section + 1}: {flaw}"
    }
  }
}

Flaw is Shown {
  fn text(self) -> Text {
    match self {
      :no_controls => "the section has no controls"
    }
  }
}

pub fn Course.new(take sections: List<Section>) -> Course {
  if sections.is_empty() { fail CourseError.no_sections }
  for index, section in sections {
    if section.flaw() is some(flaw) { fail CourseError.flawed(index, flaw) }
  }

  Course { sections }
}

fn Section.flaw(self) -> Flaw? {
  match self {
    :sequence(controls) | :any_order(controls) => if controls.is_empty() {
      :no_controls
    } else {
      none
    }
  }
}

// Lists the visits that a runner has to make.
pub fn Course.route(self) -> Route {
  var visits = List<Visit>()
  for index, section in @sections {
    invariant route.groups_are_unbroken(visits) and every visit in visits { visit.section < index }

    visits += match section {
      :sequence(controls) => visits_to(controls, index, :fixed_order)
      :any_order(controls) => visits_to(controls, index, :free_order)
    }
  }

  Route(visits)
}

fn visits_to(controls: [Control], section: Size, role: route.Role) -> List<Visit> {
  controls.map(control => Visit { control, section, role })
}
