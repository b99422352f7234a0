// Finds the reading of a card that leaves the fewest of a route's visits missing.
//
// A route is taken in stages. A stage is a whole free-order group, or any other visit by itself. A
// reading gives each stage one stretch of the card in turn, and meets those of the stage's visits
// whose controls were punched in that stretch. So what has to be chosen is where each stretch ends.

part proofs/reading

import ./route { Control, Visit }

// The index of a punch for each visit, or none if the visit is missing.
pub type Reading = List<Size?>

// Each punch is at its visit's control, none counts twice, and they're in the route's order, except
// within one free-order group.
pub spec fn is_valid_reading(visits: [Visit], trail: [Control], reading: [Size?]) -> Bool {
  reading.size == visits.size
    and every i in 0..reading.size {
      if reading[i] is some(at) { at < trail.size and trail[at] == visits[i].control }
    }
    and every later in 0..reading.size {
      every earlier in 0..later {
        if reading[earlier] is some(a) and reading[later] is some(b) {
          a != b and (a < b or route.in_one_group(visits[earlier], visits[later]))
        }
      }
    }
}

pub spec fn missing_in(reading: [Size?]) -> Int { reading.count(punch => punch is none) }

// Returns the reading with the fewest missing visits. If several tie, it's the one that meets the
// first visit where they differ, and each visit gets its earliest possible punch.
pub fn best_reading(visits: [Visit], trail: [Control]) -> Reading {
  proved require route.groups_are_unbroken(visits), route.groups_have_no_repeats(visits)
  claim is_valid_reading(visits, trail, result)
  claim every other: Reading {
    if is_valid_reading(visits, trail, other) { missing_in(result) <= missing_in(other) }
  }

  claim never panics
  claim terminates

  bounds = stage_bounds(visits)
  scores = score_stages(visits, trail, bounds)

  var reading = List<Size?>(), start: Size = 0
  for stage in 0..bounds.size - 1 {
    // The reading so far keeps the rules, and can still reach the best score.
    invariant is_valid_reading(visits[..bounds[stage]], trail, reading)
    invariant start <= trail.size and are_before(reading, start)
    invariant met_in(reading) + scores[stage][start] >= scores[0][0]

    members = visits[bounds[stage]..bounds[stage + 1]]
    chosen = read_stage(members, trail, start, scores[stage][start], scores[stage + 1])
    proof stage_extends(visits, trail, bounds[stage], bounds[stage + 1], reading, chosen, start)
    start = end_of(chosen, start)
    reading += chosen
  }

  prove every other: Reading {
    if is_valid_reading(visits, trail, other) { missing_in(reading) <= missing_in(other) }
  } by {
    no_reading_beats_scores(visits, trail, bounds, scores, other, 0, 0)
  }

  reading
}

// Returns the index of each stage's first visit, and then the number of visits.
fn stage_bounds(visits: [Visit]) -> List<Size> {
  proved require route.groups_are_unbroken(visits)
  claim are_stage_bounds(visits, result)

  var bounds: List<Size> = [0]
  for end in 1..visits.size + 1 {
    invariant bounds.size > 0 and bounds[0] == 0 and bounds[bounds.size - 1] < end
    invariant every i in 0..bounds.size - 1 { is_stage(visits, bounds[i], bounds[i + 1]) }
    invariant every i in bounds[bounds.size - 1] + 1..min(end, visits.size) {
      route.in_one_group(visits[bounds[bounds.size - 1]], visits[i])
    }

    if end == visits.size or not visits[end].shares_group_with(visits[end - 1]) { bounds.push(end) }
  }

  bounds
}

// The score at `[stage][start]` is the most visits that can be met from that stage on, with the
// punches from `start` on.
fn score_stages(visits: [Visit], trail: [Control], bounds: [Size]) -> List<List<Int>> {
  proved require are_stage_bounds(visits, bounds), route.groups_have_no_repeats(visits)
  claim are_scores_from(visits, trail, bounds, result, 0)

  stages = bounds.size - 1
  var scores = List.filled(stages + 1, List<Int>())
  scores[stages] = List.filled(trail.size + 1, 0)
  for stage in reverse 0..stages {
    // The later stages' scores are right, and none is more than the number of visits that are left.
    invariant are_scores_from(visits, trail, bounds, scores, stage)
    invariant every score in scores[stage] { 0 <= score <= visits.size - bounds[stage] }

    members = visits[bounds[stage]..bounds[stage + 1]]
    scores[stage] = score_stage(members, trail, scores[stage + 1])
  }

  scores
}

// Works out a stage's scores from `later`, which are those of the next stage.
fn score_stage(stage: [Visit], trail: [Control], later: [Int]) -> List<Int> {
  proved require has_no_repeats(stage), later.size == trail.size + 1
  proved require every score in later { 0 <= score <= Size.max_items() }
  claim are_scores(stage, trail, later, result)

  var scores = copy later, totals = copy later
  for start in reverse 0..trail.size {
    invariant every at in start..trail.size + 1 { is_score(stage, trail, later, at, scores[at]) }

    invariant every at in start..trail.size { scores[at] >= scores[at + 1] }

    // `totals[end]` is the score if the stage's stretch runs from `start` up to `end`.
    invariant every end in 0..trail.size + 1 {
      totals[end] == met_between(stage, trail, start, end) + later[end]
    }

    var best = max(scores[start + 1], later[start])
    control = trail[start]
    if stage.any(visit => visit.control == control) {
      // This punch meets one more visit in each stretch that stops short of the control's next
      // punch. Those gaps don't overlap, so each control costs one pass over the card in all.
      best = max(best, raise(edit totals, start + 1, first_punch(trail, control, start + 1)))
    }

    prove every end in 0..trail.size + 1 {
      totals[end] == met_between(stage, trail, start, end) + later[end]
    } by {
      stretch_grows(stage, trail, start, end)
    }

    scores[start] = best
  }

  scores
}

// Adds one to each of the totals from `first` to `last`, and returns the highest of those.
fn raise(edit totals: List<Int>, first: Size, last: Size) -> Int {
  proved require first <= last < totals.size, every total in totals { total < Int.max_value() }
  claim totals.size == (old totals).size
    and every at in 0..totals.size { totals[at] == (old totals)[at] + Int(first <= at <= last) }
  claim every at in first..last + 1 { totals[at] <= result }
  claim any at in first..last + 1 { totals[at] == result }

  var highest = totals[first] + 1
  for at in first..last + 1 {
    invariant any i in first..last + 1 { (old totals)[i] + 1 == highest }

    totals[at] += 1
    highest = max(highest, totals[at])
  }

  highest
}

// Gives the stage's visits their punches from the longest stretch that still reaches `score`. A
// longer stretch meets all that a shorter one does, so a tie goes to the earlier visits.
fn read_stage(stage: [Visit], trail: [Control], start: Size, score: Int, later: [Int]) -> Reading {
  proved require is_score(stage, trail, later, start, score), never_rises(later)
  claim result.size == stage.size and every i in 0..result.size {
    if result[i] is some(at) { start <= at < trail.size and trail[at] == stage[i].control }
  }

  claim just_past(result, start) <= trail.size
    and met_in(result) + later[just_past(result, start)] >= score

  firsts = stage.map(visit => first_punch(trail, visit.control, start))
  prove every end in start..trail.size + 1 {
    firsts.count(first => first < end) == met_between(stage, trail, start, end)
  } by {
    firsts_count(stage, trail, firsts, start, end)
  }

  var end = trail.size
  while firsts.count(first => first < end) + later[end] != score {
    invariant any at in start..end + 1 { met_between(stage, trail, start, at) + later[at] == score }

    decreases end

    end -= 1
  }

  firsts.map(first => if first < end { some(first) } else { none })
}

// Returns the index just past the latest of the chosen punches, or `start` if there are none.
fn end_of(chosen: [Size?], start: Size) -> Size {
  proved require are_before(chosen, Size.max_items())
  claim result == just_past(chosen, start)

  var end = start
  for punch in chosen {
    if punch is some(at) { end = max(end, at + 1) }
  }

  end
}

// Returns the first punch at the control from `start` on, or else the number of punches.
fn first_punch(trail: [Control], control: Control, start: Size) -> Size {
  claim is_first_punch(trail, control, start, result)

  for at in start..trail.size {
    if trail[at] == control { return at }
  }

  trail.size
}
