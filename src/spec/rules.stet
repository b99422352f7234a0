// The rules of the sport, for a whole course. They're written from SPEC.md, and don't mention
// routes, visits or how punches are chosen.

part of rules

// Whether the punches complete the first `count` sections. They can then be cut into one stretch
// for each section, so no punch counts for two sections, and no section starts early.
pub spec fn completes_sections(
  sections: [Section],
  loop_orders: [List<Text>],
  count: Size,
  trail: [Control],
) -> Bool {
  decreases count

  if count == 0 { return true }
  last = count - 1
  section = sections.get(last) else return false
  order = loop_orders.get(course.butterflies_before(sections, last)) else []
  any cut in 0..=trail.size {
    completes_sections(sections, loop_orders, last, trail[..cut])
      and completes_section(section, order, trail[cut..])
  }
}

pub spec fn completes_section(section: Section, order: [Text], trail: [Control]) -> Bool {
  match section {
    :sequence(controls) => punched_in_order(controls, trail)
    :any_order(controls) => punched_in_any_order(controls, trail)
    :butterfly(butterfly) => punched_in_order(butterfly_path(butterfly, order), trail)
  }
}

// The center, and then each loop in the assigned order, with the center again after it.
pub spec fn butterfly_path(butterfly: Butterfly, order: [Text]) -> [Control] {
  [butterfly.center]
    + order.flat_map(name => course.loop_controls(butterfly, name) + [butterfly.center])
}

// The last control was punched, and the others were punched in order before that.
pub spec fn punched_in_order(controls: [Control], trail: [Control]) -> Bool {
  decreases controls.size

  last = controls.last() else return true
  any at in 0..trail.size {
    trail[at] == last and punched_in_order(controls[..controls.size - 1], trail[..at])
  }
}

// Each control was punched at least as often as it's listed.
pub spec fn punched_in_any_order(controls: [Control], trail: [Control]) -> Bool {
  every control in controls { trail.count_of(control) >= controls.count_of(control) }
}
