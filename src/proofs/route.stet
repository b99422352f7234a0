// Why taking the earliest punch for each visit never turns a valid run down.

part of route

proof fn earliest_extends(visits: [Visit], trail: [Control], chosen: [Size], punch: Size) {
  require satisfies(visits, trail, chosen), are_earliest(visits, trail, chosen)
  require can_serve(visits, trail, chosen, chosen.size, punch)
  require every at in 0..punch { not can_serve(visits, trail, chosen, chosen.size, at) }
  claim satisfies(visits, trail, chosen + [punch])
  claim are_earliest(visits, trail, chosen + [punch])
}

// No valid choice of punches is longer than the earliest one. `other` agrees with `chosen`
// before `index`, and is changed to agree with it one more visit at a time. If it were longer, its
// next punch would in the end serve the visit at which `chosen` is stuck.
proof fn earliest_gets_furthest(
  visits: [Visit],
  trail: [Control],
  chosen: [Size],
  other: [Size],
  index: Int,
) {
  require satisfies(visits, trail, chosen), satisfies(visits, trail, other)
  require are_earliest(visits, trail, chosen), is_stuck(visits, trail, chosen)
  require 0 <= index <= min(chosen.size, other.size), every i in 0..index { other[i] == chosen[i] }
  claim other.size <= chosen.size
  decreases chosen.size - index

  if index < min(chosen.size, other.size) {
    next = exchanged(other, other[index], chosen[index])

    // The visit moves to an earlier punch. If another visit had that one, the two are in one group,
    // so they can trade.
    prove satisfies(visits, trail, next)
    earliest_gets_furthest(visits, trail, chosen, next, index + 1)
  }
}

// Uses punch `a` wherever `b` was used, and `b` wherever `a` was.
spec fn exchanged(chosen: [Size], a: Size, b: Size) -> [Size] {
  chosen.map(at => if at == a { b } else if at == b { a } else { at })
}
