import ./texts {
  early_spare_report, forest, forest_card, mended, ruling_on, spare_and_stray_report,
}

// The number of the punch for each visit of an accepted run, counting from 1.
fn counted_punches(ruling: Ruling) -> List<Int> {
  expect ruling.verdict is :accepted(_)
  ruling.matches().map(met => met.punch + 1)
}

test "a course that's built in code rules as the same course does from text" {
  loops: List<Loop> = [Loop { name: "A", controls: [51, 52] }, Loop { name: "B", controls: [61] }]
  built =
    Course([:sequence([31]), :any_order([41, 42]), :butterfly(Butterfly { center: 100, loops })])
  parsed = read_course(forest)
  run = read_run("loops B A\n{forest_card}")

  ruling = built.route(run.loop_orders).check(run.punches)
  expect ruling == parsed.route(run.loop_orders).check(run.punches)
  expect ruling.matches().map(met => met.punch) == [0, 2, 1, 4, 5, 6, 7, 8, 9]
  expect explain(ruling, run.punches).starts_with("ACCEPTED\n")
}

test "a center that's listed only in its butterfly needs one punch on arrival" {
  course_text = "sequence 31\nbutterfly 100\nloop A 51\nloop B 61\nsequence 32"
  expect counted_punches(ruling_on(course_text, "loops A B\npunches 31 100 51 100 61 100 32"))
    == [1, 2, 3, 4, 5, 6, 7]
}

test "a larger group may list its neighbor's control, which then needs two punches" {
  course_text = "sequence 31\nany-order 31 32"
  expect counted_punches(ruling_on(course_text, "punches 31 32 31")) == [1, 3, 2]
  expect ruling_on(course_text, "punches 31 32").verdict
    is :rejected([_], Visit { control: 31, section: 1, .. })
}

test "a group that shares a control with both its neighbors needs three punches there" {
  course_text = "sequence 31\nany-order 31 32\nsequence 31"
  expect counted_punches(ruling_on(course_text, "punches 31 31 32 31")) == [1, 2, 3, 4]
  expect counted_punches(ruling_on(course_text, "punches 31 32 31 31")) == [1, 3, 2, 4]
  expect ruling_on(course_text, "punches 31 32 31").verdict
    is :rejected(_, Visit { control: 31, section: 2, .. })
}

test "a control may come again later in a sequence, or on another loop" {
  course_text = "sequence 31 32 31\nbutterfly 100\nloop A 51\nloop B 51"
  expect counted_punches(ruling_on(course_text, "loops B A\npunches 31 31 32 31 100 51 100 51 100"))
    == [1, 3, 4, 5, 6, 7, 8, 9]
}

test "a loop order may come after the punches" {
  expect ruling_on("butterfly 100\nloop A 51", "punches 100 51 100\nloops A").verdict
    is :accepted(_)
}

test "an account gives another loop order as values, and in words" {
  race_course = read_course("sequence 31\nbutterfly 100\nloop A 51\nloop B 61")
  punches: List<Code> = [31, 100, 51, 100, 61, 100]
  run_account = account_for(race_course, [["B", "A"]], punches)
  expect run_account.other_orders
    == [OtherOrder { section: 1, fits: ["A", "B"], assigned: ["B", "A"] }]
  expect explain_account(run_account, punches).lines()[1]
    == "Section 2: the card fits loops A B, but B A was assigned."
}

test "a course that's built in code counts a punch at a spare unit, and its report says so" {
  race_course = Course([:sequence([31, 32, 33])], [Spare { code: 132, control: 32 }])
  punches: List<Code> = [31, 132, 99, 33]
  ruling = race_course.route([]).check(punches)
  expect counted_punches(ruling) == [1, 2, 4]
  expect explain(ruling, punches) == spare_and_stray_report
  expect explain_account(account_for(race_course, [], punches), punches) == spare_and_stray_report
}

test "a spare with its control's own code changes nothing" {
  race_course = Course([:sequence([31, 32])], [Spare { code: 32, control: 32 }])
  punches: List<Code> = [31, 32]
  ruling = race_course.route([]).check(punches)
  expect counted_punches(ruling) == [1, 2]
  without = Course([:sequence([31, 32])]).route([]).check(punches)
  expect explain(ruling, punches) == explain(without, punches)
}

test "a spare for a control that isn't on the course is refused" {
  _ = Course([:sequence([31, 32, 33])], [Spare { code: 132, control: 77 }]) catch e {
    expect e == :flawed_spare(0, :unknown_control(77))
    expect e.text() == "spare 1: control 77 isn't on the course"
    return
  }

  panic("the course wasn't refused")
}

test "a course that's built in code may name a loop like a control" {
  loops: List<Loop> = [Loop { name: "51", controls: [52] }]
  race_course = Course([:butterfly(Butterfly { center: 100, loops })])
  expect counted_punches(race_course.route([["51"]]).check([100, 52, 100])) == [1, 2, 3]
}

test "a ruling is worded with its course's spares, given just the ruling and the punches" {
  race_course =
    each(read_course(mended), Course([:sequence([31, 32, 33])], [Spare { code: 132, control: 32 }]))
  too_early: List<Code> = [132, 31, 33]
  expect explain(race_course.route([]).check(too_early), too_early) == early_spare_report

  in_order: List<Code> = [31, 132, 33]
  accepted = explain(race_course.route([]).check(in_order), in_order)
  expect accepted.starts_with("ACCEPTED\n")
  expect accepted.ends_with("\nPunches at spare units: 2 (code 132, control 32)\n")
}
