// Why a route's visits can each be given a punch exactly when the punches complete the course.

part of rules

// The index of a punch for each visit. Unlike a `Reading`, it leaves no visit missing.
spec data Choice { chosen: List<Size> }

spec fn meets_all(visits: [Visit], trail: [Control], chosen: [Size]) -> Bool {
  chosen.size == visits.size and route.satisfies(visits, trail, chosen)
}

spec fn can_be_met(visits: [Visit], trail: [Control]) -> Bool {
  opaque
  any choice: Choice { meets_all(visits, trail, choice.chosen) }
}

proof fn is_met_by(visits: [Visit], trail: [Control], choice: Choice) {
  require meets_all(visits, trail, choice.chosen)
  claim can_be_met(visits, trail)
}

proof fn accepted_if_it_can_be_met(assigned: Route, punches: [Code]) {
  claim (assigned.check(punches).verdict is :accepted(_))
    == can_be_met(assigned.visits, trail_of(assigned.spares, punches))
}

// Takes the sections off the end one at a time, and cuts the punches where each one begins.
proof fn course_can_be_met(
  sections: [Section],
  loop_orders: [List<Text>],
  count: Size,
  trail: [Control],
) {
  require count <= sections.size, trail.size <= Size.max_items()
  claim can_be_met(course.required_visits(sections, loop_orders, count), trail)
    == completes_sections(sections, loop_orders, count, trail)
  decreases count

  if count == 0 {
    is_met_by([], trail, Choice { chosen: [] })
  } else {
    last = count - 1
    order = loop_orders.get(course.butterflies_before(sections, last)) else []
    first = course.required_visits(sections, loop_orders, last)
    second = course.section_visits(sections[last], last, order)
    visits_are_in_their_sections(sections, loop_orders, last)
    section_owns_its_visits(sections[last], last, order)
    can_be_met_in_turn(first, second, trail)
    prove every cut in 0..=trail.size {
      can_be_met(first, trail[..cut])
          == completes_sections(sections, loop_orders, last, trail[..cut])
        and can_be_met(second, trail[cut..])
          == completes_section(sections[last], order, trail[cut..])
    } by {
      course_can_be_met(sections, loop_orders, last, trail[..cut])
      section_can_be_met(sections[last], last, order, trail[cut..])
    }
  }
}

proof fn section_owns_its_visits(section: Section, index: Size, order: [Text]) {
  claim every visit in course.section_visits(section, index, order) {
    visit.section == index and (visit.role is :free_order) == (section is :any_order(_))
  }
}

proof fn visits_are_in_their_sections(sections: [Section], loop_orders: [List<Text>], count: Size) {
  claim every visit in course.required_visits(sections, loop_orders, count) {
    visit.section < count
  }

  decreases count

  if 0 < count <= sections.size {
    last = count - 1
    visits_are_in_their_sections(sections, loop_orders, last)
  }
}

proof fn section_can_be_met(section: Section, index: Size, order: [Text], trail: [Control]) {
  require trail.size <= Size.max_items()
  claim can_be_met(course.section_visits(section, index, order), trail)
    == completes_section(section, order, trail)

  visits = course.section_visits(section, index, order)
  match section {
    :sequence(controls) => fixed_order_can_be_met(visits, controls, trail)
    :any_order(controls) => group_can_be_met(visits, controls, trail)
    :butterfly(butterfly) => {
      butterfly_visits_follow_path(butterfly, index, order)

      // A butterfly is one long sequence.
      fixed_order_can_be_met(visits, butterfly_path(butterfly, order), trail)
    }
  }
}

proof fn butterfly_visits_follow_path(butterfly: Butterfly, index: Size, order: [Text]) {
  claim course.section_visits(:butterfly(butterfly), index, order).map(visit => visit.control)
    == butterfly_path(butterfly, order)
}

// Two lists of visits that share no group are met by two stretches of the punches.
proof fn can_be_met_in_turn(first: [Visit], second: [Visit], trail: [Control]) {
  require trail.size <= Size.max_items()
  require every a in first {
    every b in second { not route.in_one_group(a, b) }
  }

  claim can_be_met(first + second, trail) == any cut in 0..=trail.size {
    can_be_met(first, trail[..cut]) and can_be_met(second, trail[cut..])
  }

  prove every choice: Choice {
    if meets_all(first + second, trail, choice.chosen) {
      any cut in 0..=trail.size {
        can_be_met(first, trail[..cut]) and can_be_met(second, trail[cut..])
      }
    }
  } by {
    choice_splits(first, second, trail, choice.chosen)
  }

  prove every cut in 0..=trail.size {
    if can_be_met(first, trail[..cut]) and can_be_met(second, trail[cut..]) {
      can_be_met(first + second, trail)
    }
  } by {
    prove every a: Choice {
      every b: Choice {
        if meets_all(first, trail[..cut], a.chosen) and meets_all(second, trail[cut..], b.chosen) {
          can_be_met(first + second, trail)
        }
      }
    } by {
      choices_join(first, second, trail, cut, a.chosen, b.chosen)
    }
  }
}

// The cut comes just after the latest punch for the first list.
proof fn choice_splits(first: [Visit], second: [Visit], trail: [Control], chosen: [Size]) {
  require every a in first {
    every b in second { not route.in_one_group(a, b) }
  }

  require meets_all(first + second, trail, chosen)
  claim any cut in 0..=trail.size {
    can_be_met(first, trail[..cut]) and can_be_met(second, trail[cut..])
  }

  early = chosen[..first.size]
  late = chosen[first.size..]
  cut = just_past(early)
  prove cut <= trail.size
  prove every at in late { at >= cut }
  is_met_by(first, trail[..cut], Choice { chosen: early })
  is_met_by(second, trail[cut..], Choice { chosen: late.map(at => Size.of(at - cut) else 0) })
}

spec fn just_past(chosen: [Size]) -> Int {
  claim result >= 0 and every at in chosen { at < result }
  claim result == 0 or any at in chosen { at == result - 1 }

  last = chosen.last() else return 0
  max(just_past(chosen[..chosen.size - 1]), last + 1)
}

proof fn choices_join(
  first: [Visit],
  second: [Visit],
  trail: [Control],
  cut: Int,
  early: [Size],
  late: [Size],
) {
  require 0 <= cut <= trail.size <= Size.max_items()
  require meets_all(first, trail[..cut], early), meets_all(second, trail[cut..], late)
  claim can_be_met(first + second, trail)

  is_met_by(first + second, trail, Choice {
    chosen: early + late.map(at => Size.of(at + cut) else 0),
  })
}

proof fn fixed_order_can_be_met(visits: [Visit], controls: [Control], trail: [Control]) {
  require trail.size <= Size.max_items()
  require visits.map(visit => visit.control) == controls,
    every visit in visits { visit.role is not :free_order }
  claim can_be_met(visits, trail) == punched_in_order(controls, trail)
  decreases visits.size

  if visits.is_empty() {
    is_met_by(visits, trail, Choice { chosen: [] })
  } else {
    last = visits.size - 1
    prove every at in 0..trail.size {
      can_be_met(visits[..last], trail[..at]) == punched_in_order(controls[..last], trail[..at])
    } by {
      fixed_order_can_be_met(visits[..last], controls[..last], trail[..at])
    }

    prove every choice: Choice {
      if meets_all(visits, trail, choice.chosen) { punched_in_order(controls, trail) }
    } by {
      is_met_by(visits[..last], trail[..choice.chosen[last]], Choice {
        chosen: choice.chosen[..last],
      })
    }

    prove every at in 0..trail.size {
      if trail[at] == controls[last] and can_be_met(visits[..last], trail[..at]) {
        can_be_met(visits, trail)
      }
    } by {
      prove every choice: Choice {
        if meets_all(visits[..last], trail[..at], choice.chosen) { can_be_met(visits, trail) }
      } by {
        is_met_by(visits, trail, Choice { chosen: choice.chosen + [at] })
      }
    }
  }
}

// Takes away the group's last visit, along with one punch at its control.
proof fn group_can_be_met(visits: [Visit], controls: [Control], trail: [Control]) {
  require trail.size <= Size.max_items()
  require visits.map(visit => visit.control) == controls
  require every a in visits {
    every b in visits { route.in_one_group(a, b) }
  }

  claim can_be_met(visits, trail) == punched_in_any_order(controls, trail)
  decreases visits.size

  if visits.is_empty() {
    is_met_by(visits, trail, Choice { chosen: [] })
  } else {
    last = visits.size - 1
    prove every at in 0..trail.size {
      if trail[at] == controls[last] {
        can_be_met(visits[..last], trail.without(at)) == punched_in_any_order(controls, trail)
      }
    } by {
      group_can_be_met(visits[..last], controls[..last], trail.without(at))
      counts_drop_together(controls, trail, at)
    }

    prove every choice: Choice {
      if meets_all(visits, trail, choice.chosen) { punched_in_any_order(controls, trail) }
    } by {
      choice_shrinks(visits, trail, choice.chosen)
    }

    if punched_in_any_order(controls, trail) {
      count_of_positive(controls, controls[last])
      count_of_positive(trail, controls[last])
      at = trail.find_where(punch => punch == controls[last]) else return
      prove can_be_met(visits[..last], trail.without(at))
      prove every choice: Choice {
        if meets_all(visits[..last], trail.without(at), choice.chosen) { can_be_met(visits, trail) }
      } by {
        choice_grows(visits, trail, choice.chosen, at)
      }
    }
  }
}

proof fn counts_drop_together(controls: [Control], trail: [Control], at: Int) {
  require controls.size > 0, 0 <= at < trail.size, trail[at] == controls[controls.size - 1]
  claim punched_in_any_order(controls[..controls.size - 1], trail.without(at))
    == punched_in_any_order(controls, trail)

  rest = controls[..controls.size - 1]
  prove every control in controls {
    trail.count_of(control) - trail.without(at).count_of(control)
      == controls.count_of(control) - rest.count_of(control)
  }
}

proof fn choice_shrinks(visits: [Visit], trail: [Control], chosen: [Size]) {
  require visits.size > 0, meets_all(visits, trail, chosen)
  claim can_be_met(visits[..visits.size - 1], trail.without(chosen[visits.size - 1]))

  last = visits.size - 1
  moved = chosen[..last].map(at => if at > chosen[last] { Size.of(at - 1) else 0 } else { at })
  is_met_by(visits[..last], trail.without(chosen[last]), Choice { chosen: moved })
}

proof fn choice_grows(visits: [Visit], trail: [Control], chosen: [Size], punch: Size) {
  require visits.size > 0, punch < trail.size <= Size.max_items()
  require every a in visits {
    every b in visits { route.in_one_group(a, b) }
  }

  require trail[punch] == visits[visits.size - 1].control
  require meets_all(visits[..visits.size - 1], trail.without(punch), chosen)
  claim can_be_met(visits, trail)

  moved = chosen.map(at => if at >= punch { Size.of(at + 1) else 0 } else { at })
  is_met_by(visits, trail, Choice { chosen: moved + [punch] })
}

// The first `count` sections are complete exactly when the ruling gets past all their visits.
proof fn sections_met_by_ruling(
  sections: [Section],
  loop_orders: [List<Text>],
  assigned: Route,
  count: Size,
  punches: [Code],
) {
  spec trail = trail_of(assigned.spares, punches)

  require count <= sections.size,
    assigned.visits == course.required_visits(sections, loop_orders, sections.size)

  claim if assigned.check(punches).verdict is :rejected(_, missing) {
    completes_sections(sections, loop_orders, count, trail) == (count <= missing.section)
  }

  opening = course.required_visits(sections, loop_orders, count)
  course_can_be_met(sections, loop_orders, count, trail)
  visits_are_in_their_sections(sections, loop_orders, count)
  earlier_sections_come_first(sections, loop_orders, count, sections.size)
  if assigned.check(punches).verdict is :rejected(matches, missing) {
    prove (opening.size <= matches.size) == (count <= missing.section)
    if opening.size <= matches.size {
      is_met_by(opening, trail, Choice { chosen: matches.map(met => met.punch)[..opening.size] })
    } else {
      prove every choice: Choice { not meets_all(opening, trail, choice.chosen) } by {
        if meets_all(opening, trail, choice.chosen) {
          prove route.satisfies(assigned.visits, trail, choice.chosen)
        }
      }
    }
  }
}

proof fn earlier_sections_come_first(
  sections: [Section],
  loop_orders: [List<Text>],
  count: Size,
  total: Size,
) {
  spec opening = course.required_visits(sections, loop_orders, count)
  spec all = course.required_visits(sections, loop_orders, total)

  require count <= total <= sections.size

  claim opening.is_prefix_of(all) and every i in opening.size..all.size { all[i].section >= count }

  decreases total

  if count < total {
    last = total - 1
    order = loop_orders.get(course.butterflies_before(sections, last)) else []
    earlier_sections_come_first(sections, loop_orders, count, last)
    section_owns_its_visits(sections[last], last, order)
  }
}

proof fn completed_sections_have_punches(
  sections: [Section],
  loop_orders: [List<Text>],
  count: Size,
  trail: [Control],
) {
  require count <= sections.size
  require course.is_valid_course(sections), course.are_valid_orders(sections, loop_orders)
  claim if completes_sections(sections, loop_orders, count, trail) {
    every i in 0..count { has_punches_for(sections[i], trail) }
  }

  decreases count

  if count > 0 {
    last = count - 1
    order = loop_orders.get(course.butterflies_before(sections, last)) else []
    prove every cut in 0..=trail.size {
      if completes_sections(sections, loop_orders, last, trail[..cut])
          and completes_section(sections[last], order, trail[cut..]) {
        every i in 0..count { has_punches_for(sections[i], trail) }
      }
    } by {
      completed_sections_have_punches(sections, loop_orders, last, trail[..cut])
      completed_section_has_punches(sections[last], order, trail[cut..])
      prove every i in 0..count { has_punches_for(sections[i], trail) } by {
        stretch_has_punches(sections[i], trail, cut)
      }
    }
  }
}

proof fn stretch_has_punches(section: Section, trail: [Control], cut: Int) {
  require 0 <= cut <= trail.size
  require has_punches_for(section, trail[..cut]) or has_punches_for(section, trail[cut..])
  claim has_punches_for(section, trail)
}

proof fn completed_section_has_punches(section: Section, order: [Text], trail: [Control]) {
  require course.is_valid_section(section), completes_section(section, order, trail)
  require if section is :butterfly(butterfly) { course.is_valid_order(butterfly, order) }
  claim has_punches_for(section, trail)

  match section {
    :sequence(controls) => prove every control in controls { trail.has(control) } by {
      in_order_has_counts(controls, trail, control)
    }
    :any_order(_) => {}
    :butterfly(butterfly) => {
      path = butterfly_path(butterfly, order)
      path_covers_butterfly(butterfly, order)

      // The punches have the center, and every other control, as often as the path does.
      in_order_has_counts(path, trail, butterfly.center)
      prove every control in path { trail.has(control) } by {
        in_order_has_counts(path, trail, control)
      }
    }
  }
}

proof fn in_order_has_counts(controls: [Control], trail: [Control], control: Control) {
  claim if punched_in_order(controls, trail) {
    trail.count_of(control) >= controls.count_of(control)
  }

  decreases controls.size

  if controls.last() is some(last) {
    rest = controls[..controls.size - 1]
    prove every at in 0..trail.size {
      if trail[at] == last and punched_in_order(rest, trail[..at]) {
        trail.count_of(control) >= controls.count_of(control)
      }
    } by {
      in_order_has_counts(rest, trail[..at], control)
    }
  }
}

proof fn path_covers_butterfly(butterfly: Butterfly, order: [Text]) {
  require course.is_valid_butterfly(butterfly), course.is_valid_order(butterfly, order)
  claim has_punches_for(:butterfly(butterfly), butterfly_path(butterfly, order))

  pigeonhole(butterfly.loops, each_loop => each_loop.name, order)
  path_has_centers(butterfly, order)
}

proof fn path_has_centers(butterfly: Butterfly, order: [Text]) {
  claim butterfly_path(butterfly, order).count_of(butterfly.center) > order.size
  claim every name in order {
    every control in course.loop_controls(butterfly, name) {
      butterfly_path(butterfly, order).has(control)
    }
  }
}

proof fn required_visits_are_not_doubled(
  sections: [Section],
  loop_orders: [List<Text>],
  count: Size,
) {
  spec visits = course.required_visits(sections, loop_orders, count)

  require count <= sections.size, course.is_valid_course(sections)

  claim if course.are_valid_orders(sections, loop_orders) {
    moves_on_after_each(visits, sections) and route.groups_have_no_repeats(visits)
  }

  // The next section can only clash with the last of these visits.
  claim if course.are_valid_orders(sections, loop_orders) and count > 0 {
    visits.last() is some(visit)
      and (is_in_larger_group(visit, sections)
        or course.ends_at(sections[count - 1]) == visit.control)
  }

  claim every visit in visits { visit.section < count }

  decreases count

  if count > 0 {
    last = count - 1
    order = loop_orders.get(course.butterflies_before(sections, last)) else []
    required_visits_are_not_doubled(sections, loop_orders, last)
    section_owns_its_visits(sections[last], last, order)
    prove course.is_valid_at(sections, last)
    if sections[last] is :butterfly(butterfly) and course.is_valid_order(butterfly, order) {
      butterfly_is_not_doubled(butterfly, last, order)
    }
  }
}

proof fn butterfly_is_not_doubled(butterfly: Butterfly, index: Size, order: [Text]) {
  spec visits = course.section_visits(:butterfly(butterfly), index, order)

  require course.is_valid_butterfly(butterfly)
  require every name in order {
    any each_loop in butterfly.loops { each_loop.name == name }
  }

  claim visits.size > 0
    and visits[0].control == butterfly.center
    and visits[visits.size - 1].control == butterfly.center
  claim every i in 1..visits.size { visits[i - 1].control != visits[i].control }

  decreases order.size

  if order.last() is some(name) {
    earlier = order[..order.size - 1]
    butterfly_is_not_doubled(butterfly, index, earlier)
    prove visits
      == course.section_visits(:butterfly(butterfly), index, earlier)
        + course.loop_visits(butterfly.center, name, course.loop_controls(butterfly, name), index)
  }
}

proof fn visits_are_on_course(sections: [Section], loop_orders: [List<Text>], count: Size) {
  require count <= sections.size
  claim every visit in course.required_visits(sections, loop_orders, count) {
    course.is_on_course(sections, visit.control)
  }

  decreases count

  if count > 0 { visits_are_on_course(sections, loop_orders, count - 1) }
}
