// Describes a course, and works out the visits that it asks of a runner.

part spec/course

import ./route { Control, Route, Visit }
import ./spares { Spare, Spares }

// One part of a course. A runner has to finish each section before starting the next.
pub type Section =
  | sequence(List<Control>)   // Controls in fixed order.
  | any_order(List<Control>)  // A group of controls in any order.
  | butterfly(Butterfly)

// A runner punches the center on arriving, and again at the end of every loop.
pub data Butterfly { center: Control, loops: List<Loop> }

// `controls` are in fixed order, and leave out the center.
pub data Loop { name: Text, controls: List<Control> }

// A course that has been checked for flaws.
pub type Course { pub readonly sections: List<Section>, pub readonly spares: Spares }
  claim is_valid_course(@sections)

  // No spare takes the code of one of the course's controls, so that code always counts.
  claim every code, control in @spares.by_code {
    code == control or not is_on_course(@sections, code)
  }

// Why a course was refused. `section` is an index into its sections, and `spare` into its spares.
pub type CourseError =
  | no_sections
  | flawed(section: Size, flaw: Flaw)
  | flawed_spare(spare: Size, flaw: SpareFlaw)

pub type Flaw =
  | no_controls
  | no_loops
  | empty_loop(name: Text)
  | duplicate_loop(name: Text)
  | center_in_loop(name: Text)
  | doubled_in_sequence(control: Control)
  | doubled_in_group(control: Control)
  | doubled_in_loop(name: Text, control: Control)
  | doubled_across_sections(control: Control)  // The section before this one ends where it begins.

pub type SpareFlaw =
  | unknown_control(control: Control)
  | code_on_course(code: Control)                // It's the code of another control's own unit.
  | code_taken(code: Control, control: Control)  // An earlier spare gives it to this other control.

// Why a runner's loop orders were refused. `butterfly` is an index into those orders.
pub type OrderError =
  | wrong_count(butterflies: Size, orders: Size)
  | unknown_loop(butterfly: Size, name: Text)
  | repeated_loop(butterfly: Size, name: Text)
  | omitted_loop(butterfly: Size, name: Text)

CourseError is Shown {
  fn text(self) -> Text {
    match self {
      :no_sections => "the course has no controls"
      :flawed(section, flaw) => "section {section + 1}: {flaw}"
      :flawed_spare(spare, flaw) => "spare {spare + 1}: {flaw}"
    }
  }
}

Flaw is Shown {
  fn text(self) -> Text {
    match self {
      :no_controls => "the section has no controls"
      :no_loops => "the butterfly has no loops"
      :empty_loop(name) => "loop {name} has no controls"
      :duplicate_loop(name) => "the butterfly has two loops named {name}"
      :center_in_loop(name) => "loop {name} lists the center, which is already required after it"
      :doubled_in_sequence(control) => "the sequence lists control {control} twice in a row"
      :doubled_in_group(control) => "the group lists control {control} twice"
      :doubled_in_loop(name, control) => "loop {name} lists control {control} twice in a row"
      :doubled_across_sections(control) =>
        "the section begins at control {control}, where the one before it ends"
    }
  }
}

SpareFlaw is Shown {
  fn text(self) -> Text {
    match self {
      :unknown_control(control) => "control {control} isn't on the course"
      :code_on_course(code) => "code {code} is already another control of the course"
      :code_taken(code, control) => "code {code} is already a spare for control {control}"
    }
  }
}

OrderError is Shown {
  fn text(self) -> Text {
    match self {
      :wrong_count(butterflies, orders) => {
        needed = butterflies.with_noun("loop order", "loop orders")
        "the course needs {needed}, one for each butterfly, but the runner has {orders}"
      }
      :unknown_loop(butterfly, name) => "butterfly {butterfly + 1} has no loop {name}"
      :repeated_loop(butterfly, name) =>
        "the order for butterfly {butterfly + 1} repeats loop {name}"
      :omitted_loop(butterfly, name) => "the order for butterfly {butterfly + 1} omits loop {name}"
    }
  }
}

// A course asks for at least one visit, and so does each of its sections.
pub spec fn is_valid_course(sections: [Section]) -> Bool {
  sections.size > 0 and every index in 0..sections.size { is_valid_at(sections, index) }
}

// A section is valid by itself, and doesn't begin at the control where the one before it ends.
pub spec fn is_valid_at(sections: [Section], index: Int) -> Bool {
  0 <= index < sections.size
    and is_valid_section(sections[index])
    and if index > 0 and ends_at(sections[index - 1]) is some(control) {
      begins_at(sections[index]) != control
    }
}

pub spec fn is_valid_section(section: Section) -> Bool {
  match section {
    :sequence(controls) => controls.size > 0 and has_none_twice_in_a_row(controls)
    :any_order(controls) => controls.size > 0 and controls.all_distinct(control => control)
    :butterfly(butterfly) => is_valid_butterfly(butterfly)
  }
}

pub spec fn is_valid_butterfly(butterfly: Butterfly) -> Bool {
  butterfly.loops.size > 0
    and butterfly.loops.all_distinct(each_loop => each_loop.name)
    and every each_loop in butterfly.loops {
      each_loop.controls.size > 0
        and not each_loop.controls.has(butterfly.center)
        and has_none_twice_in_a_row(each_loop.controls)
    }
}

pub spec fn has_none_twice_in_a_row(controls: [Control]) -> Bool {
  every i in 1..controls.size { controls[i - 1] != controls[i] }
}

// A group of more than one control has no fixed beginning or end.
pub spec fn begins_at(section: Section) -> Control? {
  match section {
    :sequence([first, ..]) | :any_order([first]) => first
    :butterfly(butterfly) => butterfly.center
    else => none
  }
}

pub spec fn ends_at(section: Section) -> Control? {
  match section {
    :sequence([.., last]) | :any_order([last]) => last
    :butterfly(butterfly) => butterfly.center
    else => none
  }
}

pub spec fn is_on_course(sections: [Section], control: Control) -> Bool {
  any section in sections { is_in_section(section, control) }
}

pub spec fn is_in_section(section: Section, control: Control) -> Bool {
  match section {
    :sequence(controls) | :any_order(controls) => controls.has(control)
    :butterfly(butterfly) => butterfly.center == control
      or any each_loop in butterfly.loops { each_loop.controls.has(control) }
  }
}

pub spec fn are_valid_spares(sections: [Section], spare_units: [Spare]) -> Bool {
  every index in 0..spare_units.size { is_valid_spare_at(sections, spare_units, index) }
}

// A spare is for one of the course's controls, and its code doesn't already stand for another.
pub spec fn is_valid_spare_at(sections: [Section], spare_units: [Spare], index: Int) -> Bool {
  Spare { code, control } = spare_units.get(index) else return false
  is_on_course(sections, control)
    and (code == control or not is_on_course(sections, code))
    and every i in 0..index {
      spare_units[i].code != code or spare_units[i].control == control
    }
}

// Each spare's code stands for its control, and no other code stands for anything.
pub spec fn holds_exactly(by_code: Map<Control, Control>, spare_units: [Spare]) -> Bool {
  every spare in spare_units { by_code.get(spare.code) == spare.control }
    and every code, control in by_code {
      any spare in spare_units { spare.code == code and spare.control == control }
    }
}

pub fn Course.new(take sections: List<Section>, spare_units: [Spare] = []) -> Course
    fails CourseError {
  // Every valid course is taken just as it was given, and no other is.
  claim succeeds == (is_valid_course(old sections) and are_valid_spares(old sections, spare_units))
  claim if succeeds {
    result.sections == old sections and holds_exactly(result.spares.by_code, spare_units)
  }

  // A refusal points to the first section that has a flaw, unless there are no sections.
  claim if fails :flawed(index, _) {
    index < (old sections).size
      and not is_valid_at(old sections, index)
      and every earlier in 0..index { is_valid_at(old sections, earlier) }
  }

  claim if fails :no_sections { (old sections).is_empty() }

  // If the sections have no flaw, it points to the first spare that has one.
  claim if fails :flawed_spare(index, _) {
    is_valid_course(old sections)
      and index < spare_units.size
      and not is_valid_spare_at(old sections, spare_units, index)
      and every earlier in 0..index { is_valid_spare_at(old sections, spare_units, earlier) }
  }

  claim never panics
  claim terminates

  if sections.is_empty() { fail CourseError.no_sections }
  for index, section in sections {
    if section.flaw() is some(flaw) { fail CourseError.flawed(index, flaw) }
    if index > 0 and section.clash_with(sections[index - 1]) is some(control) {
      fail CourseError.flawed(index, :doubled_across_sections(control))
    }
  }

  checked_spares = spares_for(sections, spare_units)
  Course { sections, spares: checked_spares }
}

fn spares_for(sections: [Section], spare_units: [Spare]) -> Spares fails CourseError {
  claim succeeds == are_valid_spares(sections, spare_units)
  claim if succeeds { holds_exactly(result.by_code, spare_units) }
  claim if fails { fails :flawed_spare(_, _) }
  claim if fails :flawed_spare(index, _) {
    index < spare_units.size
      and not is_valid_spare_at(sections, spare_units, index)
      and every earlier in 0..index { is_valid_spare_at(sections, spare_units, earlier) }
  }

  // A course without spares doesn't pay for the set of its controls.
  if spare_units.is_empty() { return Spares {} }

  on_course = Set.of(sections.flat_map(section => section.controls()))
  var by_code = Map<Control, Control>()
  for index, Spare { code, control } in spare_units {
    invariant holds_exactly(by_code, spare_units[..index])
    invariant every earlier in 0..index { is_valid_spare_at(sections, spare_units, earlier) }

    if not on_course.has(control) {
      fail CourseError.flawed_spare(index, :unknown_control(control))
    }

    // If one code stood for two controls, a card couldn't show which of them was visited.
    if code != control and on_course.has(code) {
      fail CourseError.flawed_spare(index, :code_on_course(code))
    }

    if by_code.get(code) is some(other) and other != control {
      fail CourseError.flawed_spare(index, :code_taken(code, other))
    }

    by_code[code] = control
  }

  Spares { by_code }
}

fn Section.controls(self) -> List<Control> {
  claim every control: Control { result.has(control) == is_in_section(self, control) }

  match self {
    :sequence(controls) | :any_order(controls) => controls
    :butterfly(Butterfly { center, loops }) =>
      [center] + loops.flat_map(each_loop => each_loop.controls)
  }
}

fn Section.flaw(self) -> Flaw? {
  match self {
    :sequence(controls) | :any_order(controls) if controls.is_empty() => :no_controls
    :sequence(controls) => :doubled_in_sequence(try first_doubled(controls))
    :any_order(controls) => :doubled_in_group(try first_repeated(controls))
    :butterfly(butterfly) => butterfly.flaw()
  }
}

// Returns the control at which this section begins, if `previous` ends there.
fn Section.clash_with(self, previous: Section) -> Control? {
  (first, _) = try @fixed_ends()
  (_, last) = try previous.fixed_ends()
  if first == last { first } else { none }
}

// Returns the section's first and last controls, if they're the same for every runner.
fn Section.fixed_ends(self) -> (Control, Control)? {
  match self {
    :sequence(controls) => (try controls.first(), try controls.last())
    :any_order([only]) => (only, only)
    :any_order(_) => none
    :butterfly(butterfly) => (butterfly.center, butterfly.center)
  }
}

// Returns the first control that's listed twice in a row.
fn first_doubled(controls: [Control]) -> Control? {
  for index in 1..controls.size {
    if controls[index] == controls[index - 1] { return controls[index] }
  }

  none
}

// Returns the first control that was already listed, however far back.
fn first_repeated(controls: [Control]) -> Control? {
  claim (result is none) == controls.all_distinct(control => control)

  var listed = Set<Control>()
  for index, control in controls {
    // `listed` holds the controls so far, and none of them has come twice.
    invariant controls[..index].all_distinct(earlier => earlier)
      and every i in 0..index { listed.has(controls[i]) }
      and every seen in listed {
        any i in 0..index { controls[i] == seen }
      }

    if listed.has(control) { return control }
    listed.add(control)
  }

  none
}

fn Butterfly.flaw(self) -> Flaw? {
  claim (result is none) == is_valid_butterfly(self)

  if @loops.is_empty() { return :no_loops }

  var names = Set<Text>()
  for index, Loop { name, controls } in @loops {
    // `names` holds the names so far, and none of them has come twice.
    invariant @loops[..index].all_distinct(earlier => earlier.name)
      and every i in 0..index { names.has(@loops[i].name) }
      and every seen in names {
        any i in 0..index { @loops[i].name == seen }
      }

    if names.has(name) { return :duplicate_loop(name) }
    if controls.is_empty() { return :empty_loop(name) }

    // Writing the center in a loop would ask for an extra punch, and disqualify every runner.
    if controls.has(@center) { return :center_in_loop(name) }
    if first_doubled(controls) is some(control) { return :doubled_in_loop(name, control) }
    names.add(name)
  }

  none
}

// Lists the visits that a runner has to make. `loop_orders` has one entry for each butterfly, in
// the course's order, which names all of its loops in the order assigned to this runner.
pub fn Course.route(self, loop_orders: [List<Text>]) -> Route fails OrderError {
  // A runner with valid loop orders always gets a route, and nobody else does.
  claim succeeds == are_valid_orders(@sections, loop_orders)

  // It has every section's visits in turn, with each butterfly's loops in the order given for it.
  claim if succeeds {
    result.visits == required_visits(@sections, loop_orders, @sections.size)
  }

  // It has the course's spares.
  claim if succeeds { identical(result.spares, @spares) }

  // Two visits may change places only if the course lists them in one free-order group.
  claim if succeeds {
    every visit in result.visits {
      visit.section < @sections.size
        and (visit.role is :free_order) == (@sections[visit.section] is :any_order(_))
    }
  }

  claim never panics
  claim terminates

  butterflies = @sections.count(section => section is :butterfly(_))
  if loop_orders.size != butterflies { fail OrderError.wrong_count(butterflies, loop_orders.size) }

  var visits = List<Visit>(), butterfly_index: Size = 0
  for index, section in @sections {
    invariant route.groups_are_unbroken(visits) and every visit in visits { visit.section < index }
    invariant every visit in visits {
      (visit.role is :free_order) == (@sections[visit.section] is :any_order(_))
    }

    invariant butterfly_index == butterflies_before(@sections, index)
    invariant visits == required_visits(@sections, loop_orders, index)
    invariant every i in 0..index {
      if @sections[i] is :butterfly(butterfly) {
        is_valid_order(butterfly, loop_orders.get(butterflies_before(@sections, i)) else [])
      }
    }

    match section {
      :sequence(controls) => visits += visits_to(controls, index, :fixed_order)
      :any_order(controls) => visits += visits_to(controls, index, :free_order)
      :butterfly(butterfly) => {
        loops = butterfly.loops_in_order(loop_orders[butterfly_index], butterfly_index)

        // No two loops share a name, so these are the ones that the order's names stand for.
        spec order = loop_orders[butterfly_index]
        prove every i in 0..loops.size { loop_controls(butterfly, order[i]) == loops[i].controls }
        proof flat_map_same(
          loops,
          each_loop => loop_visits(butterfly.center, each_loop.name, each_loop.controls, index),
          order,
          name => loop_visits(butterfly.center, name, loop_controls(butterfly, name), index),
        )

        visits += butterfly_visits(butterfly.center, loops, index)
        butterfly_index += 1
      }
    }
  }

  Route(visits, @spares)
}

// `index` says which butterfly this is, for an error.
internal fn Butterfly.loops_in_order(self, order: [Text], index: Size) -> List<Loop> {
  // A valid order is never refused.
  claim succeeds == is_valid_order(self, order)

  // The runner gets this butterfly's own loops, in exactly the assigned order.
  claim if succeeds {
    result.size == order.size
      and every i, each_loop in result { each_loop.name == order[i] and @loops.has(each_loop) }
  }

  // Every loop is run, and none twice.
  claim if succeeds {
    order.all_distinct(name => name) and every each_loop in @loops { order.has(each_loop.name) }
  }

  by_name = Map.of(@loops, each_loop => (each_loop.name, each_loop))
  var ordered = List<Loop>(), assigned = Set<Text>()
  for position, name in order {
    // `assigned` holds the names so far, and none of them has come twice.
    invariant order[..position].all_distinct(earlier => earlier)
      and every i in 0..position { assigned.has(order[i]) }
      and every earlier in assigned {
        any i in 0..position { order[i] == earlier }
      }

    if assigned.has(name) { fail OrderError.repeated_loop(index, name) }
    ordered.push(by_name.get(name) else fail OrderError.unknown_loop(index, name))
    assigned.add(name)
  }

  for Loop { name, .. } in @loops {
    if not assigned.has(name) { fail OrderError.omitted_loop(index, name) }
  }

  ordered
}

fn butterfly_visits(center: Control, loops: [Loop], section: Size) -> List<Visit> {
  // The center comes first, and again after every loop.
  claim result.map(visit => visit.control)
    == [center] + loops.flat_map(each_loop => each_loop.controls + [center])

  // Each visit says which loop it belongs to.
  claim result
    == [Visit { control: center, section, role: :center_arrival }] + loops.flat_map(
      each_loop => loop_visits(center, each_loop.name, each_loop.controls, section)
    )

  // None of these visits may be made out of order.
  claim every visit in result { visit.section == section and visit.role is not :free_order }

  var visits: List<Visit> = [Visit { control: center, section, role: :center_arrival }]
  for Loop { name, controls } in loops {
    visits += visits_to(controls, section, :on_loop(name))
    visits.push(Visit { control: center, section, role: :center_return(name) })
  }

  visits
}

fn visits_to(controls: [Control], section: Size, role: route.Role) -> List<Visit> {
  controls.map(control => Visit { control, section, role })
}
