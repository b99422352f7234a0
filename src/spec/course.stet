// What a course asks of a runner, in the terms that the claims on `Course.route` use.

part of course

// An order names each of the butterfly's loops once, and nothing else.
pub spec fn is_valid_order(butterfly: Butterfly, order: [Text]) -> Bool {
  order.all_distinct(name => name)
    and every name in order {
      any each_loop in butterfly.loops { each_loop.name == name }
    }
    and every each_loop in butterfly.loops { order.has(each_loop.name) }
}

// Each butterfly has a valid order of its own, and there are no other orders.
pub spec fn are_valid_orders(sections: [Section], loop_orders: [List<Text>]) -> Bool {
  loop_orders.size == butterflies_before(sections, sections.size)
    and every index, section in sections {
      if section is :butterfly(butterfly) {
        is_valid_order(butterfly, loop_orders.get(butterflies_before(sections, index)) else [])
      }
    }
}

// A butterfly that is the section at `index` takes the loop order at this position.
pub spec fn butterflies_before(sections: [Section], index: Int) -> Int {
  sections[..max(0, min(index, sections.size))].count(section => section is :butterfly(_))
}

// The visits of the first `count` sections, in the course's order.
pub spec fn required_visits(
  sections: [Section],
  loop_orders: [List<Text>],
  count: Size,
) -> [Visit] {
  if count == 0 { return [] }
  last = count - 1
  section = sections.get(last) else return []
  order = loop_orders.get(butterflies_before(sections, last)) else []
  required_visits(sections, loop_orders, last) + section_visits(section, last, order)
}

pub spec fn section_visits(section: Section, index: Size, order: [Text]) -> [Visit] {
  match section {
    :sequence(controls) =>
      controls.map(control => Visit { control, section: index, role: :fixed_order })
    :any_order(controls) =>
      controls.map(control => Visit { control, section: index, role: :free_order })
    :butterfly(butterfly) => {
      arrival = Visit { control: butterfly.center, section: index, role: :center_arrival }
      [arrival] + order.flat_map(
        name => loop_visits(butterfly.center, name, loop_controls(butterfly, name), index)
      )
    }
  }
}

// A loop's controls, and then the return to the center.
pub spec fn loop_visits(
  center: Control,
  name: Text,
  controls: [Control],
  section: Size,
) -> [Visit] {
  controls.map(control => Visit { control, section, role: :on_loop(name) })
    + [Visit { control: center, section, role: :center_return(name) }]
}

pub spec fn loop_controls(butterfly: Butterfly, name: Text) -> [Control] {
  found = butterfly.loops.first_where(each_loop => each_loop.name == name) else return []
  found.controls
}
