import random
import ./races { Race, doublings, random_draft }

test "a route lists the sections' controls in turn" {
  course = Course([:sequence([31, 32]), :any_order([41, 42]), :sequence([31])])
  expect course.route([]).visits == [
    Visit { control: 31, section: 0, role: :fixed_order },
    Visit { control: 32, section: 0, role: :fixed_order },
    Visit { control: 41, section: 1, role: :free_order },
    Visit { control: 42, section: 1, role: :free_order },
    Visit { control: 31, section: 2, role: :fixed_order },
  ]
}

test "a course with nothing to visit is refused, since it would accept anyone" {
  expect Course([]) fails CourseError.no_sections

  empty = each(Section.sequence([]), Section.any_order([]))
  expect Course([:sequence([31]), empty]) fails CourseError.flawed(1, :no_controls)
}

const loop_a = Loop { name: "A", controls: [51, 52] }
const loop_b = Loop { name: "B", controls: [61] }

fn around_100(loops: [Loop]) -> Section { :butterfly(Butterfly { center: 100, loops }) }

test "a butterfly's loops come in the assigned order, with the center around each" {
  expect Course([around_100([loop_a, loop_b])]).route([["B", "A"]]).visits == [
    Visit { control: 100, section: 0, role: :center_arrival },
    Visit { control: 61, section: 0, role: :on_loop("B") },
    Visit { control: 100, section: 0, role: :center_return("B") },
    Visit { control: 51, section: 0, role: :on_loop("A") },
    Visit { control: 52, section: 0, role: :on_loop("A") },
    Visit { control: 100, section: 0, role: :center_return("A") },
  ]
}

test "each butterfly has its own order" {
  course = Course([around_100([loop_a, loop_b]), :sequence([31]), around_100([loop_a, loop_b])])
  expect course.route([["B", "A"], ["A", "B"]]).visits.map(visit => visit.control)
    == [100, 61, 100, 51, 52, 100, 31, 100, 51, 52, 100, 61, 100]
}

test "the center needs a fresh punch on every return" {
  assigned = Course([around_100([loop_a, loop_b])]).route([["A", "B"]])
  expect assigned.check([100, 51, 52, 100, 61, 100]).verdict is :accepted(_)
  expect assigned.check([100, 51, 52, 100, 61]).verdict
    is :rejected(_, Visit { role: :center_return("B"), .. })

  // Punching twice on arrival doesn't put one by for later.
  expect assigned.check([100, 100, 100, 51, 52, 61]).verdict
    is :rejected(_, Visit { role: :center_return("A"), .. })

  // The last punch is a return from A, after which B wasn't run.
  expect assigned.check([100, 51, 52, 61, 100]).verdict
    is :rejected(_, Visit { role: :on_loop("B"), .. })
}

test "loops in another runner's order are rejected" {
  course = Course([around_100([loop_a, loop_b])])
  punches: List<Code> = [100, 61, 100, 51, 52, 100]
  expect course.route([["B", "A"]]).check(punches).verdict is :accepted(_)
  expect course.route([["A", "B"]]).check(punches).verdict
    is :rejected(_, Visit { control: 61, .. })
}

test "a flawed butterfly is refused" {
  expect Course([around_100([])]) fails CourseError.flawed(0, :no_loops)
  expect Course([around_100([loop_a, loop_b, loop_a])]) fails CourseError.flawed(
    0,
    :duplicate_loop("A"),
  )
  expect Course([around_100([Loop { name: "C", controls: [] }])]) fails CourseError.flawed(
    0,
    :empty_loop("C"),
  )
  expect Course([around_100([Loop { name: "C", controls: [71, 100] }])]) fails CourseError.flawed(
    0,
    :center_in_loop("C"),
  )
}

test "a clash is a flaw of the later section" {
  expect Course([:sequence([31]), :sequence([31, 32]), :any_order([])]) fails CourseError.flawed(
    1,
    :doubled_across_sections(31),
  )
}

test "a section's own flaw is named before its clash" {
  expect Course([:sequence([100]), around_100([])]) fails CourseError.flawed(1, :no_loops)
}

fn lists_twice_in_a_row(controls: [Control], control: Control) -> Bool {
  controls.chunks_by(code => code).any(run => run.size > 1 and run[0] == control)
}

// `race` ends with the section that was refused.
fn expect_true_flaw(race: Race, flaw: Flaw) {
  section = race.sections[race.sections.size - 1]
  match flaw {
    :doubled_in_sequence(control) =>
      expect section is :sequence(controls) and lists_twice_in_a_row(controls, control)
    :doubled_in_group(control) =>
      expect section is :any_order(controls) and controls.count(code => code == control) > 1
    :doubled_in_loop(name, control) => expect section is :butterfly(butterfly)
      and butterfly.loops.any(
        named => named.name == name and lists_twice_in_a_row(named.controls, control)
      )
    :doubled_across_sections(control) => {
      expect doublings(Race { sections: [section], loop_orders: race.loop_orders.last_items(1) })
        .is_empty()
      expect doublings(race) == [control]
    }
    else => panic("a draft has no other flaws")
  }
}

test "a drawn course is refused at its first doubled control, and the refusal names it" (
  seed: u64,
) {
  var rng = random.new(seed)
  draft = random_draft(edit rng)
  for index in 0..draft.sections.size {
    sections = draft.sections[..index + 1]
    butterflies = sections.count(section => section is :butterfly(_))
    opening = Race { sections, loop_orders: draft.loop_orders[..butterflies] }
    if doublings(opening).is_empty() { continue }

    _ = Course(draft.sections) catch :flawed(section, flaw) {
      expect section == index
      expect_true_flaw(opening, flaw)
      return
    }

    panic("the course wasn't refused")
  }

  expect Course(draft.sections).sections == draft.sections
}

test "a loop order is never guessed" {
  course = Course([around_100([loop_a, loop_b]), :sequence([31]), around_100([loop_a])])
  expect course.route([]) fails OrderError.wrong_count(2, 0)
  expect course.route([["A", "B"], ["A"], ["A"]]) fails OrderError.wrong_count(2, 3)
  expect course.route([["A"], ["A"]]) fails OrderError.omitted_loop(0, "B")
  expect course.route([["A", "A"], ["A"]]) fails OrderError.repeated_loop(0, "A")
  expect course.route([["A", "B"], ["B"]]) fails OrderError.unknown_loop(1, "B")
}

const three_controls: List<Section> = [:sequence([31, 32, 33])]
const spare_for_32 = Spare { code: 132, control: 32 }

test "a spare may stand in for a control of any kind, and for nothing else" {
  sections: List<Section> = [:sequence([31]), :any_order([41, 42]), around_100([loop_a, loop_b])]
  control = each(31, 41, 42, 100, 51, 52, 61)
  expect Course(sections, [Spare { code: 7, control }]).spares.control_of(7) == control
  expect Course(sections, [Spare { code: 7, control: 77 }]) fails CourseError.flawed_spare(
    0,
    :unknown_control(77),
  )
}

test "a spare can't stand in for another spare" {
  chained: List<Spare> = [spare_for_32, Spare { code: 232, control: 132 }]
  expect Course(three_controls, chained) fails CourseError.flawed_spare(1, :unknown_control(132))
}

test "one code can't stand for two controls" {
  own_unit: List<Spare> = [Spare { code: 33, control: 32 }]
  expect Course(three_controls, own_unit) fails CourseError.flawed_spare(0, :code_on_course(33))

  moved: List<Spare> = [spare_for_32, spare_for_32, Spare { code: 132, control: 33 }]
  expect Course(three_controls, moved) fails CourseError.flawed_spare(2, :code_taken(132, 32))
}

test "a repeated spare changes nothing" {
  expect Course(three_controls, [spare_for_32, spare_for_32])
    == Course(three_controls, [spare_for_32])
}

test "a flawed section is named before a flawed spare" {
  expect Course([:sequence([])], [spare_for_32]) fails CourseError.flawed(0, :no_controls)
}
