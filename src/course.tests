test "a route lists the sections' controls in turn" {
  course = Course([:sequence([31, 32]), :any_order([41, 42]), :sequence([31])])
  expect course.route([]).visits == [
    Visit { control: 31, section: 0, role: :fixed_order },
    Visit { control: 32, section: 0, role: :fixed_order },
    Visit { control: 41, section: 1, role: :free_order },
    Visit { control: 42, section: 1, role: :free_order },
    Visit { control: 31, section: 2, role: :fixed_order },
  ]
}

test "a course with nothing to visit is refused, since it would accept anyone" {
  expect Course([]) fails CourseError.no_sections

  empty = each(Section.sequence([]), Section.any_order([]))
  expect Course([:sequence([31]), empty]) fails CourseError.flawed(1, :no_controls)
}

const loop_a = Loop { name: "A", controls: [51, 52] }
const loop_b = Loop { name: "B", controls: [61] }

fn around_100(loops: [Loop]) -> Section { :butterfly(Butterfly { center: 100, loops }) }

test "a butterfly's loops come in the assigned order, with the center around each" {
  expect Course([around_100([loop_a, loop_b])]).route([["B", "A"]]).visits == [
    Visit { control: 100, section: 0, role: :center_arrival },
    Visit { control: 61, section: 0, role: :on_loop("B") },
    Visit { control: 100, section: 0, role: :center_return("B") },
    Visit { control: 51, section: 0, role: :on_loop("A") },
    Visit { control: 52, section: 0, role: :on_loop("A") },
    Visit { control: 100, section: 0, role: :center_return("A") },
  ]
}

test "each butterfly has its own order" {
  course = Course([around_100([loop_a, loop_b]), :sequence([31]), around_100([loop_a, loop_b])])
  expect course.route([["B", "A"], ["A", "B"]]).visits.map(visit => visit.control)
    == [100, 61, 100, 51, 52, 100, 31, 100, 51, 52, 100, 61, 100]
}

test "the center needs a fresh punch on every return" {
  assigned = Course([around_100([loop_a, loop_b])]).route([["A", "B"]])
  expect assigned.check([100, 51, 52, 100, 61, 100]) is :accepted(_)
  expect assigned.check([100, 51, 52, 100, 61])
    is :rejected(_, Visit { role: :center_return("B"), .. })

  // Punching twice on arrival doesn't put one by for later.
  expect assigned.check([100, 100, 100, 51, 52, 61])
    is :rejected(_, Visit { role: :center_return("A"), .. })

  // The last punch is a return from A, after which B wasn't run.
  expect assigned.check([100, 51, 52, 61, 100]) is :rejected(_, Visit { role: :on_loop("B"), .. })
}

test "loops in another runner's order are rejected" {
  course = Course([around_100([loop_a, loop_b])])
  punches: List<Control> = [100, 61, 100, 51, 52, 100]
  expect course.route([["B", "A"]]).check(punches) is :accepted(_)
  expect course.route([["A", "B"]]).check(punches) is :rejected(_, Visit { control: 61, .. })
}

test "a flawed butterfly is refused" {
  expect Course([around_100([])]) fails CourseError.flawed(0, :no_loops)
  expect Course([around_100([loop_a, loop_b, loop_a])]) fails CourseError.flawed(
    0,
    :duplicate_loop("A"),
  )
  expect Course([around_100([Loop { name: "C", controls: [] }])]) fails CourseError.flawed(
    0,
    :empty_loop("C"),
  )
  expect Course([around_100([Loop { name: "C", controls: [71, 100] }])]) fails CourseError.flawed(
    0,
    :center_in_loop("C"),
  )
}

test "a loop order is never guessed" {
  course = Course([around_100([loop_a, loop_b]), :sequence([31]), around_100([loop_a])])
  expect course.route([]) fails OrderError.wrong_count(2, 0)
  expect course.route([["A", "B"], ["A"], ["A"]]) fails OrderError.wrong_count(2, 3)
  expect course.route([["A"], ["A"]]) fails OrderError.omitted_loop(0, "B")
  expect course.route([["A", "A"], ["A"]]) fails OrderError.repeated_loop(0, "A")
  expect course.route([["A", "B"], ["B"]]) fails OrderError.unknown_loop(1, "B")
}
