// Gives a full account of a run: every visit that's missing and why, and any other loop orders
// that the card fits.

import ./course { Course, OrderError, Section }
import ./reading { Reading }
import ./reorder { OtherOrder, UntriedButterfly }
import ./route { Code, Control, Match, Route, Visit }
import ./rules
import ./spares { Spares }

// `entries` has one for each of the runner's visits, in the assigned route's order. If a rejected
// card would have been accepted under other loop orders, `other_orders` has those that differ.
// If it's rejected and none were found, `untried` has the butterflies that were tried only as
// assigned. `spares` are the course's. Only `account_for` makes one, so they can't be left out.
pub type Account {
  pub readonly entries: List<Entry>,
  pub readonly other_orders: List<OtherOrder>,
  pub readonly untried: List<UntriedButterfly>,
  pub readonly spares: Spares,
}

pub data Entry { visit: Visit, outcome: Outcome }

// `punch` is an index into the runner's punches.
pub type Outcome = met(punch: Size) | missing(reason: Reason)

// Why a visit is missing.
pub type Reason =
  | never_punched
  | out_of_order(punches: List<Size>)  // The uncounted punches at its control, without doubles.
  | no_fresh_punch                     // Each punch at its control counted, or was only a double.

// Each visit's punch, or none if it's missing.
pub spec fn Account.punches(self) -> [Size?] {
  @entries.map(entry => if entry.outcome is :met(punch) { some(punch) } else { none })
}

pub spec fn is_best_for(account: Account, visits: [Visit], trail: [Control]) -> Bool {
  account.entries.map(entry => entry.visit) == visits
    and reading.is_valid_reading(visits, trail, account.punches())
    and every other: Reading {
      if reading.is_valid_reading(visits, trail, other) {
        reading.missing_in(account.punches()) <= reading.missing_in(other)
      }
    }
}

// Accounts for each of a runner's visits, so that as few as possible are missing. `loop_orders` are
// the assigned ones, as for `Course.route`.
pub fn account_for(race_course: Course, loop_orders: [List<Text>], punches: [Code]) -> Account
    fails OrderError {
  // A runner with valid loop orders always gets an account, and nobody else does.
  claim succeeds == course.are_valid_orders(race_course.sections, loop_orders)

  // It lists the assigned route's visits, and no valid reading of the card has fewer missing.
  claim if succeeds {
    is_best_for(
      result,
      race_course.route(loop_orders).visits,
      spares.trail_of(race_course.spares, punches),
    )
  }

  // Nothing is missing exactly when the run is accepted, and then the punches are the ruling's.
  claim if succeeds {
    match race_course.route(loop_orders).check(punches).verdict {
      :accepted(matches) => result.missing_count() == 0
        and result.punches() == matches.map(met => some(met.punch))
        and result.other_orders.is_empty()
      :rejected(_, _) => result.missing_count() > 0
    }
  }

  // Other loop orders are shown only if the card would be accepted under them.
  claim if succeeds and not result.other_orders.is_empty() {
    race_course.route(orders_as_shown(race_course.sections, loop_orders, result.other_orders))
        .check(punches).verdict
      is :accepted(_)
  }

  // If a rejected run's account shows none, it names each butterfly that has more than six loops.
  // The 6 is README.md's promise. It isn't `most_loops`, or a slip there would change this too.
  claim if succeeds and result.missing_count() > 0 and result.other_orders.is_empty() {
    every index, section in race_course.sections {
      if section is :butterfly(butterfly) and butterfly.loops.size > 6 {
        any named in result.untried {
          named.section == index and named.loop_count == butterfly.loops.size
        }
      }
    }
  }

  // It has the course's spares.
  claim if succeeds { identical(result.spares, race_course.spares) }

  assigned = race_course.route(loop_orders)

  // An accepted run needs no search, however long it is.
  if assigned.check(punches).verdict is :accepted(matches) {
    entries = matches.map(met => Entry { visit: met.visit, outcome: :met(met.punch) })
    return Account { entries, other_orders: [], untried: [], spares: race_course.spares }
  }

  race_course.spares.with_trail(punches, trail => {
    proof rules.no_visit_is_doubled(race_course, loop_orders)
    best = reading.best_reading(assigned.visits, trail)
    proof full_reading_is_accepted(assigned, punches, best)

    // The search for other orders isn't proved, so what it finds is put to the real ruling.
    other_orders = reorder.other_orders(race_course, loop_orders, trail)
    if not other_orders.is_empty() {
      shown = orders_as_shown(race_course.sections, loop_orders, other_orders)
      if not is_accepted(race_course, shown, punches) {
        panic("the card should fit the other orders")
      }
    }

    untried = if other_orders.is_empty() { reorder.untried_butterflies(race_course) } else { [] }
    entries = entries_for(assigned.visits, trail, best)
    Account { entries, other_orders, untried, spares: race_course.spares }
  })
}

// Each butterfly's order, which is the one that's shown for its section, or else the assigned one.
fn orders_as_shown(
  sections: [Section],
  assigned: [List<Text>],
  shown: [OtherOrder],
) -> List<List<Text>> {
  var orders = copy assigned
  for other in shown {
    orders[sections[..other.section].count(section => section is :butterfly(_))] = other.fits
  }

  orders
}

fn is_accepted(race_course: Course, loop_orders: [List<Text>], punches: [Code]) -> Bool {
  tried = race_course.route(loop_orders) catch _ { return false }
  tried.check(punches).verdict is :accepted(_)
}

// The visits that were met, in the route's order.
pub fn Account.matches(self) -> List<Match> {
  @entries.filter_map(entry => match entry.outcome {
    :met(punch) => Match { visit: entry.visit, punch }
    :missing(_) => none
  })
}

// The number of visits that are missing, which is 0 exactly when the run is accepted.
pub fn Account.missing_count(self) -> Int {
  claim result == reading.missing_in(@punches())

  @entries.count(entry => entry.outcome is :missing(_))
}

fn entries_for(visits: [Visit], trail: [Control], chosen: Reading) -> List<Entry> {
  counted = Set.of(chosen.filter_map(punch => punch))
  List.filled_by(visits.size, index => Entry {
    visit: visits[index],
    outcome: match chosen[index] {
      some(punch) => :met(punch)
      none => :missing(reason_for(visits[index].control, trail, counted))
    },
  })
}

fn reason_for(control: Control, trail: [Control], counted: Set<Size>) -> Reason {
  if not trail.has(control) { return :never_punched }

  var uncounted = List<Size>()
  for at, punched in trail {
    is_double = at > 0 and trail[at - 1] == punched
    if punched == control and not is_double and not counted.has(at) { uncounted.push(at) }
  }

  if uncounted.is_empty() { :no_fresh_punch } else { :out_of_order(uncounted) }
}

proof fn full_reading_is_accepted(assigned: Route, punches: [Code], chosen: Reading) {
  spec trail = spares.trail_of(assigned.spares, punches)

  require reading.is_valid_reading(assigned.visits, trail, chosen)

  claim if reading.missing_in(chosen) == 0 { assigned.check(punches).verdict is :accepted(_) }

  if reading.missing_in(chosen) == 0 {
    prove route.satisfies(assigned.visits, trail, chosen.map(punch => punch else 0))
  }
}
