// Why no valid reading meets more visits than the scores say.

part of reading

spec fn met_in(reading: [Size?]) -> Int { reading.count(punch => punch is not none) }

spec fn are_before(reading: [Size?], end: Int) -> Bool {
  every i in 0..reading.size {
    if reading[i] is some(at) { at < end }
  }
}

// The visits from `from` up to `to` may come in any order, and all come before those after them.
spec fn is_stage(visits: [Visit], from: Int, to: Int) -> Bool {
  0 <= from < to <= visits.size
    and every i in from + 1..to { route.in_one_group(visits[from], visits[i]) }
    and every i in from..to {
      every later in to..visits.size { not route.in_one_group(visits[i], visits[later]) }
    }
}

spec fn are_stage_bounds(visits: [Visit], bounds: [Size]) -> Bool {
  bounds.size > 0
    and bounds[0] == 0
    and bounds[bounds.size - 1] == visits.size
    and every i in 0..bounds.size - 1 { is_stage(visits, bounds[i], bounds[i + 1]) }
}

spec fn has_no_repeats(stage: [Visit]) -> Bool {
  every later in 0..stage.size {
    every earlier in 0..later { stage[earlier].control != stage[later].control }
  }
}

spec fn is_first_punch(trail: [Control], control: Control, start: Size, first: Size) -> Bool {
  first <= trail.size
    and (first == trail.size or (start <= first and trail[first] == control))
    and every at in start..first { trail[at] != control }
}

spec fn is_punched_between(trail: [Control], control: Control, start: Int, end: Int) -> Bool {
  any at in 0..trail.size { start <= at < end and trail[at] == control }
}

// How many of a stage's visits are met by the punches from `start` up to `end`.
spec fn met_between(stage: [Visit], trail: [Control], start: Int, end: Int) -> Int {
  claim if end <= start { result == 0 }

  stage.count(visit => is_punched_between(trail, visit.control, start, end))
}

// Of all the stretches that begin at `start`, the best gives this score.
spec fn is_score(stage: [Visit], trail: [Control], later: [Int], start: Int, score: Int) -> Bool {
  later.size == trail.size + 1
    and 0 <= start <= trail.size
    and every end in start..trail.size + 1 {
      met_between(stage, trail, start, end) + later[end] <= score
    }
    and any end in start..trail.size + 1 {
      met_between(stage, trail, start, end) + later[end] == score
    }
}

spec fn never_rises(scores: [Int]) -> Bool {
  every later in 0..scores.size {
    every earlier in 0..later { scores[earlier] >= scores[later] }
  }
}

spec fn are_scores(stage: [Visit], trail: [Control], later: [Int], scores: [Int]) -> Bool {
  scores.size == trail.size + 1
    and never_rises(scores)
    and every start in 0..scores.size { is_score(stage, trail, later, start, scores[start]) }
}

// The scores are right for the stages from `first` on.
spec fn are_scores_from(
  visits: [Visit],
  trail: [Control],
  bounds: [Size],
  scores: [List<Int>],
  first: Int,
) -> Bool {
  are_stage_bounds(visits, bounds)
    and 0 <= first < scores.size
    and scores.size == bounds.size
    and scores[scores.size - 1].size == trail.size + 1
    and every score in scores[scores.size - 1] { score == 0 }
    and every stage in first..scores.size - 1 {
      are_scores(visits[bounds[stage]..bounds[stage + 1]], trail, scores[stage + 1], scores[stage])
    }
}

// One more punch at the front of a stretch meets one more visit, if the stage has its control and
// the stretch didn't.
proof fn stretch_grows(stage: [Visit], trail: [Control], start: Int, end: Int) {
  require has_no_repeats(stage), 0 <= start < trail.size
  claim met_between(stage, trail, start, end)
    == met_between(stage, trail, start + 1, end) + Int(
      start < end
        and stage.any(visit => visit.control == trail[start])
        and not is_punched_between(trail, trail[start], start + 1, end)
    )
  decreases stage.size

  if stage.size > 0 { stretch_grows(stage[..stage.size - 1], trail, start, end) }
}

proof fn firsts_count(stage: [Visit], trail: [Control], firsts: [Size], start: Size, end: Int) {
  require firsts.size == stage.size, end <= trail.size
  require every i in 0..stage.size { is_first_punch(trail, stage[i].control, start, firsts[i]) }
  claim firsts.count(first => first < end) == met_between(stage, trail, start, end)
  decreases stage.size

  if stage.size > 0 {
    firsts_count(stage[..stage.size - 1], trail, firsts[..stage.size - 1], start, end)
  }
}

proof fn stage_extends(
  visits: [Visit],
  trail: [Control],
  from: Int,
  to: Int,
  reading: [Size?],
  chosen: [Size?],
  start: Int,
) {
  require is_stage(visits, from, to), route.groups_have_no_repeats(visits)
  require is_valid_reading(visits[..from], trail, reading), are_before(reading, start)
  require chosen.size == to - from,
    every i in 0..chosen.size {
      if chosen[i] is some(at) {
        start <= at < trail.size and trail[at] == visits[from + i].control
      }
    }

  claim is_valid_reading(visits[..to], trail, reading + chosen)
}

proof fn stretch_meets_enough(
  stage: [Visit],
  trail: [Control],
  chosen: [Size?],
  start: Int,
  end: Int,
) {
  require chosen.size == stage.size,
    every i in 0..chosen.size {
      if chosen[i] is some(at) {
        start <= at < end and at < trail.size and trail[at] == stage[i].control
      }
    }

  claim met_in(chosen) <= met_between(stage, trail, start, end)
  decreases stage.size

  if stage.size > 0 {
    stretch_meets_enough(stage[..stage.size - 1], trail, chosen[..stage.size - 1], start, end)
  }
}

spec fn just_past(chosen: [Size?], start: Int) -> Int {
  claim result >= start and are_before(chosen, result)
  claim result == start or any i in 0..chosen.size { chosen[i] is some(at) and at == result - 1 }

  if chosen.is_empty() { return start }
  rest = just_past(chosen[..chosen.size - 1], start)
  if chosen[chosen.size - 1] is some(at) { max(rest, at + 1) } else { rest }
}

// Any valid reading gives this stage a stretch, which ends just past its latest punch, and leaves
// the rest of the card to the later stages. The score is the best over all such stretches.
proof fn no_reading_beats_scores(
  visits: [Visit],
  trail: [Control],
  bounds: [Size],
  scores: [List<Int>],
  other: [Size?],
  stage: Int,
  start: Int,
) {
  require are_scores_from(visits, trail, bounds, scores, 0), is_valid_reading(visits, trail, other)
  require 0 <= stage < bounds.size, 0 <= start <= trail.size, bounds[stage] <= other.size
  require every i in bounds[stage]..other.size {
    if other[i] is some(at) { at >= start }
  }

  claim start < scores[stage].size and met_in(other[bounds[stage]..]) <= scores[stage][start]
  decreases bounds.size - stage

  if stage < bounds.size - 1 {
    from = bounds[stage]
    to = bounds[stage + 1]
    end = just_past(other[from..to], start)

    stretch_meets_enough(visits[from..to], trail, other[from..to], start, end)
    no_reading_beats_scores(visits, trail, bounds, scores, other, stage + 1, end)
  }
}
