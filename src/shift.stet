// A shift is the change from one level to the next, and the builds that may have caused it.
import ./level { Level, Sample }
import ./sheet { Build }
import ./times { LogTime }

// The builds from `first` through `last`.
pub data Range { first: Build, last: Build } where first <= last

pub fn Range.has(self, build: Build) -> Bool { @first <= build <= @last }

pub data Shift {
  before: Level,
  after: Level,
  suspects: Range,
  change: LogTime,  // This is positive for a slowdown.
}

// Returns the shift between each level and the next.
pub fn between(levels: [Level], samples: [Sample]) -> List<Shift> {
  claim result.size == max(levels.size - 1, 0)
  claim every at, shift in result {
    shift.before == levels[at] and shift.after == levels[at + 1] and is_exact(shift, samples)
  }

  var shifts = List<Shift>()
  for next in 1..levels.size { shifts.push(locate(levels[next - 1], levels[next], samples)) }
  shifts
}

// The range runs from the build after the last measurement at the old level through the first at
// the new. The samples are in order of build.
pub spec fn is_exact(shift: Shift, samples: [Sample]) -> Bool {
  old_members = shift.before.members(samples)
  new_members = shift.after.members(samples)
  old_members.size > 0
    and new_members.size > 0
    and shift.suspects.first == old_members[old_members.size - 1].build + 1
    and shift.suspects.last == new_members[0].build
}

fn locate(before: Level, after: Level, samples: [Sample]) -> Shift {
  last_old = before.members(samples).last() else panic("a level has members")
  first_new = after.members(samples).first() else panic("a level has members")
  suspects = Range { first: last_old.build + 1, last: first_new.build }
  Shift { before, after, suspects, change: change(before, after, samples) }
}

// If a test flips, the changes of its two speeds are weighed by how often it's at each. Both sides
// share the weights, so that a lucky run of fast results isn't taken for part of the shift.
fn change(before: Level, after: Level, samples: [Sample]) -> LogTime {
  flipping = [before, after].filter(side => side.flips())
  if flipping.is_empty() { return after.fast - before.fast }
  fast_count = flipping.sum(side => side.members_at(side.fast, samples).size)
  slow_count = flipping.sum(side => side.members_at(side.slow, samples).size)
  total = fast_count * (after.fast - before.fast) + slow_count * (after.slow - before.slow)
  total / (fast_count + slow_count)
}
