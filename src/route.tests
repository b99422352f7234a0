fn fixed(section: Size, controls: [Control]) -> List<Visit> {
  controls.map(control => Visit { control, section, role: :fixed_order })
}

fn free(section: Size, controls: [Control]) -> List<Visit> {
  controls.map(control => Visit { control, section, role: :free_order })
}

// Returns the punch for each visit that was met, and then the control that is missing, if any.
fn outcome(visits: [Visit], punches: [Code]) -> Text {
  route = Route(visits, Spares {})
  match route.check(punches).verdict {
    :accepted(matches) => "{matches.map(met => met.punch)}"
    :rejected(matches, missing) => "{matches.map(met => met.punch)} missing {missing.control}"
  }
}

test "controls in fixed order have to be punched in that order" {
  visits = fixed(0, [31, 32, 33])
  expect outcome(visits, [31, 32, 33]) == "[0, 1, 2]"
  expect outcome(visits, [31, 33]) == "[0] missing 32"
  expect outcome(visits, [31, 33, 32]) == "[0, 2] missing 33"
  expect outcome(visits, []) == "[] missing 31"
}

test "stray and repeated punches are passed over" {
  expect outcome(fixed(0, [31, 32]), [99, 31, 31, 98, 32, 31]) == "[1, 4]"
}

test "a runner who punched a control too early can go back and put it right" {
  expect outcome(fixed(0, [31, 32, 33]), [31, 33, 32, 33]) == "[0, 2, 3]"
}

test "a group can be taken in any order, between its neighbors" {
  visits = fixed(0, [31]) + free(1, [41, 42, 43]) + fixed(2, [32])
  expect outcome(visits, [31, 43, 41, 42, 32]) == "[0, 2, 3, 1, 4]"
  expect outcome(visits, [42, 31, 43, 41, 32]) == "[1, 3] missing 42"
  expect outcome(visits, [31, 43, 41, 32, 42]) == "[0, 2, 4, 1] missing 32"
}

test "two groups in a row don't mix" {
  visits = free(0, [41, 42]) + free(1, [43, 44])
  expect outcome(visits, [42, 41, 44, 43]) == "[1, 0, 3, 2]"
  expect outcome(visits, [41, 43, 42, 44]) == "[0, 2] missing 43"
}

test "one punch doesn't count for two visits" {
  visits = each(fixed(0, [31, 31]), free(0, [31, 31]), free(0, [31]) + fixed(1, [31]))
  expect outcome(visits, [31]) == "[0] missing 31"
  expect outcome(visits, [31, 31]) == "[0, 1]"
}
