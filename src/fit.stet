// Divides a history into levels. The segmentation proposes them, and then those that are too brief
// are dropped, and those that are too alike are joined.
import ./evidence
import ./level { Level, Sample }
import ./segment

// Returns the levels in order. There are none if no three results agree.
pub fn levels(samples: [Sample]) -> List<Level> {
  // No level rests on one stray result, or on two.
  claim every each in result { each.is_lasting(samples) }

  var found = propose(samples).filter(each => each.is_lasting(samples))
  loop {
    count = found.size
    var joined = join_alike(found, samples)
    place_cuts(edit joined, samples)
    found = joined.filter(each => each.is_lasting(samples))
    if found.size == count { return found }
  }
}

fn propose(samples: [Sample]) -> List<Level> {
  pieces = segment.divide(samples.map(sample => sample.time), samples.map(sample => sample.noise))
  pieces.map(piece => {
    Level { start: piece.start, end: piece.end, speed: piece.level }.centered(samples)
  })
}

// Joins each pair of neighbors whose step lacks evidence, unless the next step has even less.
fn join_alike(levels: [Level], samples: [Sample]) -> List<Level> {
  if levels.is_empty() { return [] }
  needed = evidence.needed(levels, samples)
  steps =
    List.filled_by(levels.size - 1, at => evidence.of_step(levels[at], levels[at + 1], samples))
  var kept = List<Level>(), at = 0
  while at < levels.size {
    is_weak = at < steps.size and steps[at] < needed
    if is_weak and not (steps.get(at + 1) is some(next) and next < steps[at]) {
      kept.push(join(levels[at], levels[at + 1]).centered(samples))
      at += 2
    } else {
      kept.push(levels[at].centered(samples))
      at += 1
    }
  }

  kept
}

fn join(before: Level, after: Level) -> Level {
  longer = if before.end - before.start >= after.end - after.start { before } else { after }
  Level { ..longer, start: before.start, end: after.end }
}

// Moves each boundary to where the samples on both sides fit best. Of two places that are equally
// good it takes the later, so that an old level runs through its last measurement.
fn place_cuts(edit levels: [Level], samples: [Sample]) {
  for next in 1..levels.size {
    before = levels[next - 1]
    after = levels[next]
    var total = 0, best_total = 0, cut = before.start
    for at in before.start..after.end {
      total += leaning(samples[at], before, after)
      if total >= best_total {
        best_total = total
        cut = at + 1
      }
    }

    levels[next - 1].end = cut
    levels[next].start = cut
  }
}

// Returns how much better a sample fits `before` than `after`. All the samples that only one level
// holds count the same, so that noise doesn't decide between them.
fn leaning(sample: Sample, before: Level, after: Level) -> Int {
  match (before.holds(sample), after.holds(sample)) {
    (true, false) => segment.full_score
    (false, true) => -segment.full_score
    else => score(sample, before) - score(sample, after)
  }
}

fn score(sample: Sample, candidate: Level) -> Int {
  segment.score(candidate.residual(sample), sample.noise)
}
