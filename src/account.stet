// Gives a full account of a run: every visit that's missing, and why.

import ./course { Course, OrderError }
import ./reading { Reading }
import ./route { Control, Match, Visit }

// `entries` has one for each of the runner's visits, in the route's order.
pub data Account { entries: List<Entry> }

pub data Entry { visit: Visit, outcome: Outcome }

// `punch` is an index into the runner's punches.
pub type Outcome = met(punch: Size) | missing(reason: Reason)

// Why a visit is missing.
pub type Reason =
  | never_punched
  | out_of_order(punches: List<Size>)  // The uncounted punches at its control, without doubles.
  | no_fresh_punch                     // Each punch at its control counted, or was only a double.

// Accounts for each of a runner's visits, so that as few as possible are missing. `loop_orders` are
// the assigned ones, as for `Course.route`.
pub fn account_for(race_course: Course, loop_orders: [List<Text>], punches: [Control]) -> Account
    fails OrderError {
  assigned = race_course.route(loop_orders)

  // An accepted run needs no search, however long it is.
  if assigned.check(punches) is :accepted(matches) {
    return Account {
      entries: matches.map(met => Entry { visit: met.visit, outcome: :met(met.punch) }),
    }
  }

  best = reading.best_reading(assigned.visits, punches)
  Account { entries: entries_for(assigned.visits, punches, best) }
}

// The visits that were met, in the route's order.
pub fn Account.matches(self) -> List<Match> {
  @entries.filter_map(entry => match entry.outcome {
    :met(punch) => Match { visit: entry.visit, punch }
    :missing(_) => none
  })
}

// The number of visits that are missing, which is 0 exactly when the run is accepted.
pub fn Account.missing_count(self) -> Int { @entries.count(entry => entry.outcome is :missing(_)) }

fn entries_for(visits: [Visit], punches: [Control], chosen: Reading) -> List<Entry> {
  counted = Set.of(chosen.filter_map(punch => punch))
  List.filled_by(visits.size, index => Entry {
    visit: visits[index],
    outcome: match chosen[index] {
      some(punch) => :met(punch)
      none => :missing(reason_for(visits[index].control, punches, counted))
    },
  })
}

fn reason_for(control: Control, punches: [Control], counted: Set<Size>) -> Reason {
  if not punches.has(control) { return :never_punched }

  var uncounted = List<Size>()
  for at, punch in punches {
    is_double = at > 0 and punches[at - 1] == punch
    if punch == control and not is_double and not counted.has(at) { uncounted.push(at) }
  }

  if uncounted.is_empty() { :no_fresh_punch } else { :out_of_order(uncounted) }
}
