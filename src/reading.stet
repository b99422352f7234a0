// Finds the reading of a card that leaves the fewest of a route's visits missing.
//
// A route is taken in stages. A stage is a whole free-order group, or any other visit by itself. A
// reading gives each stage one stretch of the card in turn, and meets those of the stage's visits
// whose controls were punched in that stretch. So what has to be chosen is where each stretch ends.

import ./route { Control, Visit }

// The index of a punch for each visit, or none if the visit is missing.
pub type Reading = List<Size?>

// Returns the reading with the fewest missing visits. If several tie, it's the one that meets the
// first visit where they differ, and each visit gets its earliest possible punch. No group may list
// a control twice.
pub fn best_reading(visits: [Visit], punches: [Control]) -> Reading {
  bounds = stage_bounds(visits)
  stages = bounds.size - 1

  // `scores[stage][start]` is the most visits that can be met from that stage on, with the punches
  // from `start` on.
  var scores = List.filled(stages + 1, List<Int>())
  scores[stages] = List.filled(punches.size + 1, 0)
  for stage in reverse 0..stages {
    scores[stage] =
      score_stage(visits[bounds[stage]..bounds[stage + 1]], punches, scores[stage + 1])
  }

  var reading = List<Size?>(), start: Size = 0
  for stage in 0..stages {
    members = visits[bounds[stage]..bounds[stage + 1]]
    chosen = read_stage(members, punches, start, scores[stage][start], scores[stage + 1])
    for punch in chosen {
      if punch is some(at) { start = max(start, at + 1) }
    }

    reading += chosen
  }

  reading
}

// Returns the index of each stage's first visit, and then the number of visits.
fn stage_bounds(visits: [Visit]) -> List<Size> {
  var bounds: List<Size> = [0]
  for end in 1..visits.size + 1 {
    if end == visits.size or not visits[end].shares_group_with(visits[end - 1]) { bounds.push(end) }
  }

  bounds
}

// Works out a stage's scores from `later`, which are those of the next stage.
fn score_stage(stage: [Visit], punches: [Control], later: [Int]) -> List<Int> {
  // `totals[end]` is the score if the stage's stretch runs from `start` up to `end`.
  var scores = copy later, totals = copy later
  for start in reverse 0..punches.size {
    var best = max(scores[start + 1], later[start])
    control = punches[start]
    if stage.any(visit => visit.control == control) {
      // This punch meets one more visit in each stretch that stops short of the control's next
      // punch. Those gaps don't overlap, so each control costs one pass over the card in all.
      for end in start + 1..punches.size + 1 {
        totals[end] += 1
        best = max(best, totals[end])
        if punches.get(end) == control { break }
      }
    }

    scores[start] = best
  }

  scores
}

// Gives the stage's visits their punches from the longest stretch that still reaches `score`. A
// longer stretch meets all that a shorter one does, so a tie goes to the earlier visits.
fn read_stage(
  stage: [Visit],
  punches: [Control],
  start: Size,
  score: Int,
  later: [Int],
) -> Reading {
  firsts = stage.map(visit => first_punch(punches, visit.control, start))
  var end = punches.size
  while firsts.count(first => first < end) + later[end] != score { end -= 1 }

  firsts.map(first => if first < end { some(first) } else { none })
}

// Returns the first punch at the control from `start` on, or else the number of punches.
fn first_punch(punches: [Control], control: Control, start: Size) -> Size {
  for at in start..punches.size {
    if punches[at] == control { return at }
  }

  punches.size
}
