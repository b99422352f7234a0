test "a route lists the sections' controls in turn" {
  course = Course([:sequence([31, 32]), :any_order([41, 42]), :sequence([31])])
  expect course.route().visits == [
    Visit { control: 31, section: 0, role: :fixed_order },
    Visit { control: 32, section: 0, role: :fixed_order },
    Visit { control: 41, section: 1, role: :free_order },
    Visit { control: 42, section: 1, role: :free_order },
    Visit { control: 31, section: 2, role: :fixed_order },
  ]
}

test "a course with nothing to visit is refused, since it would accept anyone" {
  expect Course([]) fails CourseError.no_sections

  empty = each(Section.sequence([]), Section.any_order([]))
  expect Course([:sequence([31]), empty]) fails CourseError.flawed(1, :no_controls)
}
