// Has the last word on the cut between each level and the next, which decides the suspect builds.
// A level that was dropped, cut back or moved to another speed may have left results in no level,
// or on the wrong side of a cut.
import ./level { Fit, Level, Sample, cover, in_order }

// Going away from the cut in either direction, the strays that are at the level across it never
// outnumber the results that are at their own. So none comes before the first of those.
pub spec fn is_settled(before: Level, after: Level, samples: [Sample]) -> Bool {
  owes_nothing(after, before, samples[after.start..after.end])
    and owes_nothing(before, after, samples[before.start..before.end].reversed())
}

// The levels cover the samples, each has three results or more, and every cut is settled.
pub spec fn are_settled(fit: Fit) -> Bool {
  cover(fit.levels, fit.samples.size)
    and (every each in fit.levels { each.results(fit.samples).size >= 3 })
    and every next in 1..fit.levels.size {
      is_settled(fit.levels[next - 1], fit.levels[next], fit.samples)
    }
}

spec fn owes_nothing(owner: Level, neighbor: Level, inward: [Sample]) -> Bool {
  every count in 0..=inward.size { surplus(owner, neighbor, inward[..count]) <= 0 }
}

spec fn surplus(owner: Level, neighbor: Level, samples: [Sample]) -> Int {
  samples.count(each => each.is_at(neighbor) and not each.is_at(owner))
    - samples.count(each => each.is_at(owner))
}

// The strays between a settled cut and a level's nearest member aren't at the other level either.
pub proof fn strays_are_at_neither(owner: Level, neighbor: Level, inward: [Sample], count: Int) {
  require 0 <= count <= inward.size and owes_nothing(owner, neighbor, inward)
  require every at in 0..count { not inward[at].is_at(owner) }
  claim every at in 0..count { not inward[at].is_at(neighbor) }
}

// Drops the levels that don't last, has the rest cover all the samples, and mends their cuts.
pub fn settle(edit fit: Fit) {
  proved require fit.is_in_order()
  claim fit.is_in_order() and fit.samples == old fit.samples
  claim are_settled(fit)

  // This ends, because each move leaves fewer strays, and no level is added.
  loop {
    fit.drop_brief_levels()
    fit.levels = stretched(fit.levels, fit.samples.size)
    if not move_cuts(edit fit.levels, fit.samples) { return }
  }
}

// Runs each level on to the next, and the outer ones to the ends of the history.
fn stretched(levels: [Level], size: Size) -> List<Level> {
  proved require in_order(levels, size)
  claim in_order(result, size) and cover(result, size)

  List.filled_by(levels.size, at => Level {
    ..levels[at],
    start: if at == 0 { 0 } else { levels[at].start },
    end: if at + 1 == levels.size { size } else { levels[at + 1].start },
  })
}

// Returns whether any cut moved.
fn move_cuts(edit levels: [Level], samples: [Sample]) -> Bool {
  proved require in_order(levels, samples.size) and cover(levels, samples.size)
  claim in_order(levels, samples.size) and cover(levels, samples.size)
  claim if not result {
    levels == old levels
      and every next in 1..levels.size { is_settled(levels[next - 1], levels[next], samples) }
  }

  var has_moved = false
  for next in 1..levels.size {
    invariant in_order(levels, samples.size) and cover(levels, samples.size)
    invariant if not has_moved {
      levels == old levels
        and every done in 1..next { is_settled(levels[done - 1], levels[done], samples) }
    }

    cut = better_cut(levels[next - 1], levels[next], samples) else continue
    levels[next - 1].end = cut
    levels[next].start = cut
    has_moved = true
  }

  has_moved
}

fn better_cut(before: Level, after: Level, samples: [Sample]) -> Size? {
  proved require before.start <= before.end
    and before.end == after.start
    and after.start <= after.end
  claim if result is some(cut) { before.start <= cut <= after.end }
  claim (result is none) == is_settled(before, after, samples)

  later = owed(after, before, samples[after.start..after.end])
  if later > 0 { return Size(after.start + later) }
  earlier = owed(before, after, samples[before.start..before.end].reversed())
  if earlier > 0 { Size(before.end - earlier) } else { none }
}

// Returns how many samples `owner` should hand over to its neighbor, which has to gain more members
// among the strays than the owner loses. `inward` is the owner's samples, starting from their cut.
fn owed(owner: Level, neighbor: Level, inward: [Sample]) -> Size {
  claim result <= inward.size
  claim (result == 0) == owes_nothing(owner, neighbor, inward)

  var gain = 0, best_gain = 0, best_count = 0
  for at, sample in inward {
    invariant gain == surplus(owner, neighbor, inward[..at])
    invariant 0 <= best_count <= at and best_gain == surplus(owner, neighbor, inward[..best_count])

    if owner.holds(sample) { gain -= 1 } else if neighbor.holds(sample) { gain += 1 }
    if gain > best_gain {
      best_gain = gain
      best_count = at + 1
    }
  }

  best_count
}
