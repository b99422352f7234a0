// The punchcheck command, which judges one run on one course.

import cli
import io
import system
import ./punchcheck

// Checks a runner's punches against a course. Exits with 0 if the run is accepted, 1 if it's
// rejected, and 2 if the input has a mistake.
data Options {
  course: cli.File,  // the course's sequences, groups and butterflies
  run: cli.File,     // the runner's loop orders and punches
}

Options is cli.Cli { course as "COURSE", run as "RUN" }

// The ways that the command can end without a ruling. Each holds the message for the user.
type Failure = bad_input(Text) | lost_output(Text)

fn read_file(file: cli.File) -> Text {
  io.read_text(file.path()) catch e { fail Failure.bad_input(e.unquoted()) }
}

fn mistake_in(file: cli.File, message: Str) -> Failure { :bad_input("{file.text()}: {message}") }

// Prints the ruling, and returns whether the run was accepted.
fn judge(options: Options) -> Bool {
  course_text = read_file(options.course)
  course = punchcheck.read_course(course_text) catch e { fail mistake_in(options.course, e.text()) }
  run_text = read_file(options.run)
  run = punchcheck.read_run(run_text) catch e { fail mistake_in(options.run, e.text()) }
  route = course.route(run.loop_orders) catch e { fail mistake_in(options.run, e.text()) }

  ruling = route.check(run.punches)
  io.with_stdout(add => add(punchcheck.explain(ruling, run.punches))) catch e {
    fail Failure.lost_output("the output is incomplete: {e.text()}")
  }

  ruling is :accepted(_)
}

fn report_error(exit_code: u8, message: Str) -> u8 {
  io.report(exit_code, "punchcheck: {system.unquoted_line(message)}")
}

fn main() -> u8 {
  options = cli.read<Options>("punchcheck") catch e { return cli.report(e) }
  is_accepted = judge(options) catch failure {
    return match failure {
      :bad_input(message) => report_error(2, message)
      :lost_output(message) => report_error(3, message)
    }
  }

  if is_accepted { 0 } else { 1 }
}
