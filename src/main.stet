// The punchcheck command, which judges one run on one course.

import cli
import io
import system
import ./punchcheck { Course, Run }

// Checks a runner's punches against a course. Exits with 0 if the run is accepted, 1 if it's
// rejected, and 2 if the input has a mistake.
data Options {
  course: cli.File,  // the course's sequences, groups and butterflies
  run: cli.File,     // the runner's loop orders and punches
  account: Bool,     // list every missing visit of a rejected run, and not just the first
}

Options is cli.Cli { course as "COURSE", run as "RUN" }

// The ways that the command can end without a ruling. Each holds the message for the user.
type Failure = bad_input(Text) | lost_output(Text)

fn read_file(file: cli.File) -> Text {
  io.read_text(file.path()) catch e { fail Failure.bad_input(e.unquoted()) }
}

fn mistake_in(file: cli.File, message: Str) -> Failure { :bad_input("{file.text()}: {message}") }

// Prints the ruling or the account, and returns whether the run was accepted.
fn judge(options: Options) -> Bool {
  course_text = read_file(options.course)
  course = punchcheck.read_course(course_text) catch e { fail mistake_in(options.course, e.text()) }
  run_text = read_file(options.run)
  run = punchcheck.read_run(run_text) catch e { fail mistake_in(options.run, e.text()) }

  {
    if options.account { print_account(course, run) } else { print_ruling(course, run) }
  } catch punchcheck.OrderError(e) {
    fail mistake_in(options.run, e.text())
  }
}

fn print_ruling(course: Course, run: Run) -> Bool {
  ruling = course.route(run.loop_orders).check(run.punches)
  print(punchcheck.explain(ruling, run.punches))
  ruling.verdict is :accepted(_)
}

fn print_account(course: Course, run: Run) -> Bool {
  account = punchcheck.account_for(course, run.loop_orders, run.punches)
  print(punchcheck.explain_account(account, run.punches))
  account.missing_count() == 0
}

fn print(report: Str) {
  io.with_stdout(add => add(report)) catch e {
    fail Failure.lost_output("the output is incomplete: {e.text()}")
  }
}

fn report_error(exit_code: u8, message: Str) -> u8 {
  io.report(exit_code, "punchcheck: {system.unquoted_line(message)}")
}

fn main() -> u8 {
  options = cli.read<Options>("punchcheck") catch e { return cli.report(e) }
  is_accepted = judge(options) catch failure {
    return match failure {
      :bad_input(message) => report_error(2, message)
      :lost_output(message) => report_error(3, message)
    }
  }

  if is_accepted { 0 } else { 1 }
}
