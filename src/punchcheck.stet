// Checks an orienteer's punches against a course. This module is the library's whole interface.
//
// Build a `Course`, get a runner's `Route` from `course.route(loop_orders)`, and get a `Ruling`
// from `route.check(punches)`. For every missing visit, and not just the first, call `account_for`.

pub module

import ./account
import ./course
import ./notation
import ./reorder
import ./report
import ./route
import ./rules  // It has only claims. Importing it makes every release prove them.
import ./spares

pub type Control = route.Control
pub type Code = route.Code

pub type Course = course.Course
pub type Section = course.Section
pub type Butterfly = course.Butterfly
pub type Loop = course.Loop
pub type Spare = spares.Spare
pub type Spares = spares.Spares
pub type CourseError = course.CourseError
pub type Flaw = course.Flaw
pub type SpareFlaw = course.SpareFlaw
pub type OrderError = course.OrderError

pub type Route = route.Route
pub type Visit = route.Visit
pub type Role = route.Role
pub type Ruling = route.Ruling
pub type Verdict = route.Verdict
pub type Match = route.Match

pub type Account = account.Account
pub type Entry = account.Entry
pub type Outcome = account.Outcome
pub type Reason = account.Reason
pub type OtherOrder = reorder.OtherOrder
pub type UntriedButterfly = reorder.UntriedButterfly

pub type Run = notation.Run
pub type ReadError = notation.ReadError
pub type Problem = notation.Problem

// Reads a course from the text of a course file.
pub fn read_course(text: Str) -> Course fails ReadError { notation.read_course(text) }

// Reads a runner's loop orders and punches from the text of a run file.
pub fn read_run(text: Str) -> Run fails ReadError { notation.read_run(text) }

// Words a ruling for an official. `punches` are the ones that it was made on.
pub fn explain(ruling: Ruling, punches: [Code]) -> Text { report.explain(ruling, punches) }

// Accounts for each of a runner's visits, so that as few as possible are missing. `loop_orders` are
// the assigned ones, as for `Course.route`.
pub fn account_for(race_course: Course, loop_orders: [List<Text>], punches: [Code]) -> Account
    fails OrderError {
  account.account_for(race_course, loop_orders, punches)
}

// Words an account for an official. `punches` are the ones that it was made on.
pub fn explain_account(run_account: Account, punches: [Code]) -> Text {
  report.explain_account(run_account, punches)
}
