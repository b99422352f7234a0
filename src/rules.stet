// Claims about a whole course: that its rulings follow the rules of the sport, and that nobody is
// wronged by them. The rules themselves are in spec/rules.stet.

part spec/rules, proofs/rules

import ./course { Butterfly, Course, Section }
import ./route { Code, Control, Route, Visit }
import ./spares { Spare, trail_of }

// A run is accepted exactly when the runner made the course's visits in a valid order.
pub proof fn accepts_exactly_the_valid_runs(
  race_course: Course,
  loop_orders: [List<Text>],
  punches: [Code],
) {
  spec sections = race_course.sections
  spec trail = trail_of(race_course.spares, punches)

  require course.are_valid_orders(sections, loop_orders)

  claim (race_course.route(loop_orders).check(punches).verdict is :accepted(_))
    == completes_sections(sections, loop_orders, sections.size, trail)

  // Both sides hold exactly when each of the route's visits can be given a punch.
  accepted_if_it_can_be_met(race_course.route(loop_orders), punches)
  course_can_be_met(sections, loop_orders, sections.size, trail)
}

// A rejection never blames a section that the runner completed, or skips one that they didn't.
pub proof fn rejects_at_the_first_incomplete_section(
  race_course: Course,
  loop_orders: [List<Text>],
  punches: [Code],
) {
  spec sections = race_course.sections
  spec trail = trail_of(race_course.spares, punches)

  require course.are_valid_orders(sections, loop_orders)

  claim if race_course.route(loop_orders).check(punches).verdict is :rejected(_, missing) {
    missing.section < sections.size
      and completes_sections(sections, loop_orders, missing.section, trail)
      and not completes_sections(sections, loop_orders, missing.section + 1, trail)
  }

  assigned = race_course.route(loop_orders)
  if assigned.check(punches).verdict is :rejected(_, missing) {
    sections_met_by_ruling(sections, loop_orders, assigned, missing.section, punches)

    // The ruling stops inside the missing visit's section, so that one isn't complete.
    sections_met_by_ruling(sections, loop_orders, assigned, missing.section + 1, punches)
  }
}

// One more punch, at any control and at any point of the run, never disqualifies anyone.
pub proof fn stray_punch_does_no_harm(
  assigned: Route,
  punches: [Code],
  with_stray: [Code],
  stray: Size,
) {
  require stray < with_stray.size, with_stray.without(stray) == punches
  claim if assigned.check(punches).verdict is :accepted(_) {
    assigned.check(with_stray).verdict is :accepted(_)
  }

  if assigned.check(punches).verdict is :accepted(matches) {
    chosen = matches.map(met => met.punch)
    moved = chosen.map(at => if at >= stray { Size.of(at + 1) else 0 } else { at })
    is_met_by(assigned.visits, trail_of(assigned.spares, with_stray), Choice { chosen: moved })
    accepted_if_it_can_be_met(assigned, with_stray)
  }
}

// Whatever the loop orders are, nobody is accepted who left out a control, or who has too few
// punches at a center.
pub proof fn nothing_can_be_left_out(
  race_course: Course,
  loop_orders: [List<Text>],
  punches: [Code],
) {
  spec trail = trail_of(race_course.spares, punches)

  claim if race_course.route(loop_orders) returns assigned {
    if assigned.check(punches).verdict is :accepted(_) {
      every section in race_course.sections { has_punches_for(section, trail) }
    }
  }

  if course.are_valid_orders(race_course.sections, loop_orders) {
    accepts_exactly_the_valid_runs(race_course, loop_orders, punches)
    completed_sections_have_punches(
      race_course.sections, loop_orders, race_course.sections.size, trail,
    )
  }
}

// Each control was punched at some time, and a center once more than it has loops.
pub spec fn has_punches_for(section: Section, trail: [Control]) -> Bool {
  match section {
    :sequence(controls) | :any_order(controls) => every control in controls { trail.has(control) }
    :butterfly(Butterfly { center, loops }) => trail.count_of(center) > loops.size
      and every each_loop in loops {
        every control in each_loop.controls { trail.has(control) }
      }
  }
}

// It makes no difference to a runner which of a control's units they punched. `punches` is the card
// `own`, with any of its punches made at a spare instead.
pub proof fn any_unit_will_do(
  sections: List<Section>,
  spare_units: [Spare],
  loop_orders: [List<Text>],
  own: [Code],
  punches: [Code],
) {
  require punches.size == own.size,
    every i in 0..own.size {
      punches[i] == own[i] or is_spare_for(spare_units, punches[i], own[i])
    }

  claim if Course(sections, spare_units) returns race_course
      and race_course.route(loop_orders) returns assigned {
    (assigned.check(punches).verdict is :accepted(_))
      == (assigned.check(own).verdict is :accepted(_))
  }

  if Course(sections, spare_units) returns race_course
      and race_course.route(loop_orders) returns assigned {
    prove trail_of(assigned.spares, punches) == trail_of(assigned.spares, own)
  }
}

// Putting out spares never disqualifies a runner who would have been accepted without them.
pub proof fn spares_reject_nobody(
  without: Route,
  race_course: Course,
  loop_orders: [List<Text>],
  punches: [Code],
) {
  spec sections = race_course.sections

  // `without` is the runner's route on the same course with no spares.
  require without.visits == course.required_visits(sections, loop_orders, sections.size)
  require without.spares.is_empty()

  claim if race_course.route(loop_orders) returns assigned
      and without.check(punches).verdict is :accepted(_) {
    assigned.check(punches).verdict is :accepted(_)
  }

  if race_course.route(loop_orders) returns assigned
      and without.check(punches).verdict is :accepted(matches) {
    visits_are_on_course(sections, loop_orders, sections.size)
    chosen = matches.map(met => met.punch)
    is_met_by(assigned.visits, trail_of(assigned.spares, punches), Choice { chosen })
  }
}

// Spares let nobody skip a control: an accepted card has its own code, or that of a spare for it.
pub proof fn spares_excuse_no_control(
  sections: List<Section>,
  spare_units: [Spare],
  loop_orders: [List<Text>],
  punches: [Code],
  control: Control,
) {
  require course.is_on_course(sections, control)
  require every code in punches {
    code != control and not is_spare_for(spare_units, code, control)
  }

  claim if Course(sections, spare_units) returns race_course
      and race_course.route(loop_orders) returns assigned {
    assigned.check(punches).verdict is :rejected(_, _)
  }

  if Course(sections, spare_units) returns race_course {
    nothing_can_be_left_out(race_course, loop_orders, punches)
    prove not trail_of(race_course.spares, punches).has(control)
  }
}

pub spec fn is_spare_for(spare_units: [Spare], code: Control, control: Control) -> Bool {
  any spare in spare_units { spare.code == code and spare.control == control }
}

// No course asks a runner to punch a control again without leaving it. The exception is where a
// group of several controls meets another section, since the group may be run in another order.
pub proof fn no_visit_is_doubled(race_course: Course, loop_orders: [List<Text>]) {
  claim if race_course.route(loop_orders) returns assigned {
    moves_on_after_each(assigned.visits, race_course.sections)
      and route.groups_have_no_repeats(assigned.visits)
  }

  required_visits_are_not_doubled(race_course.sections, loop_orders, race_course.sections.size)
}

// Two visits in a row are at different controls, unless one of them is in a group of several.
pub spec fn moves_on_after_each(visits: [Visit], sections: [Section]) -> Bool {
  every i in 1..visits.size {
    visits[i - 1].control != visits[i].control
      or is_in_larger_group(visits[i - 1], sections)
      or is_in_larger_group(visits[i], sections)
  }
}

pub spec fn is_in_larger_group(visit: Visit, sections: [Section]) -> Bool {
  sections.get(visit.section) is some(:any_order(controls)) and controls.size > 1
}
