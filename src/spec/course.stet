// What makes a course valid, and what it asks of a runner. The claims on `Course.new` and
// `Course.route` are written in these terms.

part of course

// A course asks for at least one visit, and so does each of its sections.
pub spec fn is_valid_course(sections: [Section]) -> Bool {
  sections.size > 0 and every index in 0..sections.size { is_valid_at(sections, index) }
}

// A section is valid by itself, and doesn't begin at the control where the one before it ends.
pub spec fn is_valid_at(sections: [Section], index: Int) -> Bool {
  0 <= index < sections.size
    and is_valid_section(sections[index])
    and if index > 0 and ends_at(sections[index - 1]) is some(control) {
      begins_at(sections[index]) != control
    }
}

pub spec fn is_valid_section(section: Section) -> Bool {
  match section {
    :sequence(controls) => controls.size > 0 and has_none_twice_in_a_row(controls)
    :any_order(controls) => controls.size > 0 and controls.all_distinct(control => control)
    :butterfly(butterfly) => is_valid_butterfly(butterfly)
  }
}

pub spec fn is_valid_butterfly(butterfly: Butterfly) -> Bool {
  butterfly.loops.size > 0
    and butterfly.loops.all_distinct(each_loop => each_loop.name)
    and every each_loop in butterfly.loops {
      each_loop.controls.size > 0
        and not each_loop.controls.has(butterfly.center)
        and has_none_twice_in_a_row(each_loop.controls)
    }
}

pub spec fn has_none_twice_in_a_row(controls: [Control]) -> Bool {
  every i in 1..controls.size { controls[i - 1] != controls[i] }
}

// A group of more than one control has no fixed beginning or end.
pub spec fn begins_at(section: Section) -> Control? {
  match section {
    :sequence([first, ..]) | :any_order([first]) => first
    :butterfly(butterfly) => butterfly.center
    else => none
  }
}

pub spec fn ends_at(section: Section) -> Control? {
  match section {
    :sequence([.., last]) | :any_order([last]) => last
    :butterfly(butterfly) => butterfly.center
    else => none
  }
}

pub spec fn is_on_course(sections: [Section], control: Control) -> Bool {
  any section in sections { is_in_section(section, control) }
}

pub spec fn is_in_section(section: Section, control: Control) -> Bool {
  match section {
    :sequence(controls) | :any_order(controls) => controls.has(control)
    :butterfly(butterfly) => butterfly.center == control
      or any each_loop in butterfly.loops { each_loop.controls.has(control) }
  }
}

pub spec fn are_valid_spares(sections: [Section], spare_units: [Spare]) -> Bool {
  every index in 0..spare_units.size { is_valid_spare_at(sections, spare_units, index) }
}

// A spare is for one of the course's controls, and its code doesn't already stand for another.
pub spec fn is_valid_spare_at(sections: [Section], spare_units: [Spare], index: Int) -> Bool {
  Spare { code, control } = spare_units.get(index) else return false
  is_on_course(sections, control)
    and (code == control or not is_on_course(sections, code))
    and every i in 0..index {
      spare_units[i].code != code or spare_units[i].control == control
    }
}

// Each spare's code stands for its control, and no other code stands for anything.
pub spec fn holds_exactly(by_code: Map<Code, Control>, spare_units: [Spare]) -> Bool {
  every spare in spare_units { by_code.get(spare.code) == spare.control }
    and every code, control in by_code {
      any spare in spare_units { spare.code == code and spare.control == control }
    }
}

// An order names each of the butterfly's loops once, and nothing else.
pub spec fn is_valid_order(butterfly: Butterfly, order: [Text]) -> Bool {
  order.all_distinct(name => name)
    and every name in order {
      any each_loop in butterfly.loops { each_loop.name == name }
    }
    and every each_loop in butterfly.loops { order.has(each_loop.name) }
}

// Each butterfly has a valid order of its own, and there are no other orders.
pub spec fn are_valid_orders(sections: [Section], loop_orders: [List<Text>]) -> Bool {
  loop_orders.size == butterflies_before(sections, sections.size)
    and every index, section in sections {
      if section is :butterfly(butterfly) {
        is_valid_order(butterfly, loop_orders.get(butterflies_before(sections, index)) else [])
      }
    }
}

// A butterfly that is the section at `index` takes the loop order at this position.
pub spec fn butterflies_before(sections: [Section], index: Int) -> Int {
  sections[..max(0, min(index, sections.size))].count(section => section is :butterfly(_))
}

// The visits of the first `count` sections, in the course's order.
pub spec fn required_visits(
  sections: [Section],
  loop_orders: [List<Text>],
  count: Size,
) -> [Visit] {
  if count == 0 { return [] }
  last = count - 1
  section = sections.get(last) else return []
  order = loop_orders.get(butterflies_before(sections, last)) else []
  required_visits(sections, loop_orders, last) + section_visits(section, last, order)
}

pub spec fn section_visits(section: Section, index: Size, order: [Text]) -> [Visit] {
  match section {
    :sequence(controls) =>
      controls.map(control => Visit { control, section: index, role: :fixed_order })
    :any_order(controls) =>
      controls.map(control => Visit { control, section: index, role: :free_order })
    :butterfly(butterfly) => {
      arrival = Visit { control: butterfly.center, section: index, role: :center_arrival }
      [arrival] + order.flat_map(
        name => loop_visits(butterfly.center, name, loop_controls(butterfly, name), index)
      )
    }
  }
}

// A loop's controls, and then the return to the center.
pub spec fn loop_visits(
  center: Control,
  name: Text,
  controls: [Control],
  section: Size,
) -> [Visit] {
  controls.map(control => Visit { control, section, role: :on_loop(name) })
    + [Visit { control: center, section, role: :center_return(name) }]
}

pub spec fn loop_controls(butterfly: Butterfly, name: Text) -> [Control] {
  found = butterfly.loops.first_where(each_loop => each_loop.name == name) else return []
  found.controls
}
