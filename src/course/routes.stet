// Works out the visits that a course asks of one runner, given their loop orders.

part of course

// Why a runner's loop orders were refused. `butterfly` is an index into those orders.
pub type OrderError =
  | wrong_count(butterflies: Size, orders: Size)
  | unknown_loop(butterfly: Size, name: Text)
  | repeated_loop(butterfly: Size, name: Text)
  | omitted_loop(butterfly: Size, name: Text)

OrderError is Shown {
  fn text(self) -> Text {
    match self {
      :wrong_count(butterflies, orders) => {
        needed = butterflies.with_noun("loop order", "loop orders")
        "the course needs {needed}, one for each butterfly, but the runner has {orders}"
      }
      :unknown_loop(butterfly, name) => "butterfly {butterfly + 1} has no loop {name}"
      :repeated_loop(butterfly, name) =>
        "the order for butterfly {butterfly + 1} repeats loop {name}"
      :omitted_loop(butterfly, name) => "the order for butterfly {butterfly + 1} omits loop {name}"
    }
  }
}

// Lists the visits that a runner has to make. `loop_orders` has one entry for each butterfly, in
// the course's order, which names all of its loops in the order assigned to this runner.
pub fn Course.route(self, loop_orders: [List<Text>]) -> Route fails OrderError {
  // A runner with valid loop orders always gets a route, and nobody else does.
  claim succeeds == are_valid_orders(@sections, loop_orders)

  // It has every section's visits in turn, with each butterfly's loops in the order given for it.
  claim if succeeds {
    result.visits == required_visits(@sections, loop_orders, @sections.size)
  }

  // It has the course's spares.
  claim if succeeds { identical(result.spares, @spares) }

  // Two visits may change places only if the course lists them in one free-order group.
  claim if succeeds {
    every visit in result.visits {
      visit.section < @sections.size
        and (visit.role is :free_order) == (@sections[visit.section] is :any_order(_))
    }
  }

  claim never panics
  claim terminates

  butterflies = @sections.count(section => section is :butterfly(_))
  if loop_orders.size != butterflies { fail OrderError.wrong_count(butterflies, loop_orders.size) }

  var visits = List<Visit>(), butterfly_index: Size = 0
  for index, section in @sections {
    invariant route.groups_are_unbroken(visits) and every visit in visits { visit.section < index }
    invariant every visit in visits {
      (visit.role is :free_order) == (@sections[visit.section] is :any_order(_))
    }

    invariant butterfly_index == butterflies_before(@sections, index)
    invariant visits == required_visits(@sections, loop_orders, index)
    invariant every i in 0..index {
      if @sections[i] is :butterfly(butterfly) {
        is_valid_order(butterfly, loop_orders.get(butterflies_before(@sections, i)) else [])
      }
    }

    match section {
      :sequence(controls) => visits += visits_to(controls, index, :fixed_order)
      :any_order(controls) => visits += visits_to(controls, index, :free_order)
      :butterfly(butterfly) => {
        loops = butterfly.loops_in_order(loop_orders[butterfly_index], butterfly_index)

        // No two loops share a name, so these are the ones that the order's names stand for.
        spec order = loop_orders[butterfly_index]
        prove every i in 0..loops.size { loop_controls(butterfly, order[i]) == loops[i].controls }
        proof flat_map_same(
          loops,
          each_loop => loop_visits(butterfly.center, each_loop.name, each_loop.controls, index),
          order,
          name => loop_visits(butterfly.center, name, loop_controls(butterfly, name), index),
        )

        visits += butterfly_visits(butterfly.center, loops, index)
        butterfly_index += 1
      }
    }
  }

  Route(visits, @spares)
}

// `index` says which butterfly this is, for an error.
internal fn Butterfly.loops_in_order(self, order: [Text], index: Size) -> List<Loop> {
  // A valid order is never refused.
  claim succeeds == is_valid_order(self, order)

  // The runner gets this butterfly's own loops, in exactly the assigned order.
  claim if succeeds {
    result.size == order.size
      and every i, each_loop in result { each_loop.name == order[i] and @loops.has(each_loop) }
  }

  // Every loop is run, and none twice.
  claim if succeeds {
    order.all_distinct(name => name) and every each_loop in @loops { order.has(each_loop.name) }
  }

  by_name = Map.of(@loops, each_loop => (each_loop.name, each_loop))
  var ordered = List<Loop>(), assigned = Set<Text>()
  for position, name in order {
    // `assigned` holds the names so far, and none of them has come twice.
    invariant order[..position].all_distinct(earlier => earlier)
      and every i in 0..position { assigned.has(order[i]) }
      and every earlier in assigned {
        any i in 0..position { order[i] == earlier }
      }

    if assigned.has(name) { fail OrderError.repeated_loop(index, name) }
    ordered.push(by_name.get(name) else fail OrderError.unknown_loop(index, name))
    assigned.add(name)
  }

  for Loop { name, .. } in @loops {
    if not assigned.has(name) { fail OrderError.omitted_loop(index, name) }
  }

  ordered
}

fn butterfly_visits(center: Control, loops: [Loop], section: Size) -> List<Visit> {
  // The center comes first, and again after every loop.
  claim result.map(visit => visit.control)
    == [center] + loops.flat_map(each_loop => each_loop.controls + [center])

  // Each visit says which loop it belongs to.
  claim result
    == [Visit { control: center, section, role: :center_arrival }] + loops.flat_map(
      each_loop => loop_visits(center, each_loop.name, each_loop.controls, section)
    )

  // None of these visits may be made out of order.
  claim every visit in result { visit.section == section and visit.role is not :free_order }

  var visits: List<Visit> = [Visit { control: center, section, role: :center_arrival }]
  for Loop { name, controls } in loops {
    visits += visits_to(controls, section, :on_loop(name))
    visits.push(Visit { control: center, section, role: :center_return(name) })
  }

  visits
}

fn visits_to(controls: [Control], section: Size, role: route.Role) -> List<Visit> {
  controls.map(control => Visit { control, section, role })
}
