// A shift is the change from one level to the next, and the builds that may have caused it.
import ./band { Band }
import ./cuts
import ./evidence
import ./level { Level, Sample, by_build, cover, in_order }
import ./sheet { Build }
import ./times { LogTime }

// The builds from `first` through `last`.
pub data Range { first: Build, last: Build } where first <= last

pub fn Range.has(self, build: Build) -> Bool { @first <= build <= @last }

// One of a test's two speeds gave way to another, while the other stayed the same.
pub data Swap { lost: LogTime, gained: LogTime }

pub data Shift {
  before: Level,
  after: Level,
  suspects: Range,
  change: LogTime,  // This is positive for a slowdown.
  swap: Swap? = none,
}

// Returns the shift between each level and the next.
pub fn between(levels: [Level], samples: [Sample]) -> List<Shift> {
  proved require by_build(samples)
    and in_order(levels, samples.size)
    and cover(levels, samples.size)
  proved require every next in 1..levels.size {
    cuts.is_settled(levels[next - 1], levels[next], samples)
  }

  claim result.size == max(levels.size - 1, 0)
  claim every at, shift in result {
    shift.before == levels[at] and shift.after == levels[at + 1] and is_exact(shift, samples)
  }

  claim every shift in result { is_tight(shift, samples) and is_sized(shift) }

  var shifts = List<Shift>()
  for next in 1..levels.size { shifts.push(locate(levels[next - 1], levels[next], samples)) }
  shifts
}

// The range runs from the build after the last measurement at the old level through the first at
// the new, unless the test flips on both sides and keeps one of its speeds. The samples are in
// order of build.
pub spec fn is_exact(shift: Shift, samples: [Sample]) -> Bool {
  if shift.swap is some(swap) {
    return swap.keeps_a_speed(shift.before, shift.after, samples)
  }

  old_members = shift.before.results(samples)
  new_members = shift.after.results(samples)
  old_members.size > 0
    and new_members.size > 0
    and shift.suspects.first == old_members[old_members.size - 1].build + 1
    and shift.suspects.last == new_members[0].build
}

// Both levels flip, and apart from the lost speed and the gained one, they have the same speed.
// That means that each has it inside the other's band.
spec fn Swap.keeps_a_speed(self, before: Level, after: Level, samples: [Sample]) -> Bool {
  was = if @lost == before.fast { before.slow } else { before.fast }
  now = if @gained == after.fast { after.slow } else { after.fast }
  before.flips()
    and after.flips()
    and (@lost == before.fast or @lost == before.slow)
    and (@gained == after.fast or @gained == after.slow)
    and is_in_band(now, was, before, samples)
    and is_in_band(was, now, after, samples)
}

// The time is within three standard deviations of a level's speed, by the noise of most of the
// results at that speed. If there are none, the noise is the least, 0.1%.
spec fn is_in_band(time: LogTime, speed: LogTime, own: Level, samples: [Sample]) -> Bool {
  distance = (time - speed).abs()
  results = own.results_at(speed, samples)
  if results.size == 0 { return distance < 3_000 }
  2 * results.count(each => distance < 3 * each.noise) > results.size
}

// The rule for ranges again, without trusting where the levels are said to start and end. The build
// before the range is at the old level, its last is at the new, and no other build in it is at
// either.
pub spec fn is_tight(shift: Shift, samples: [Sample]) -> Bool {
  Range { first, last } = shift.suspects
  (any each in samples { each.build == first - 1 and is_old(each, shift) })
    and (any each in samples { each.build == last and is_new(each, shift) })
    and every each in samples {
      if first <= each.build < last { not is_old(each, shift) and not is_new(each, shift) }
    }
}

// In a swap, only the lost speed counts as the old level, and only the gained one as the new.
spec fn is_old(sample: Sample, shift: Shift) -> Bool {
  swap = shift.swap else return sample.is_at(shift.before)
  sample.is_at_speed(swap.lost, shift.before)
}

spec fn is_new(sample: Sample, shift: Shift) -> Bool {
  swap = shift.swap else return sample.is_at(shift.after)
  sample.is_at_speed(swap.gained, shift.after)
}

// The size is the ratio of the two levels' speeds. If either flips, it's from the ratio of their
// fast speeds to that of their slow ones.
pub spec fn is_sized(shift: Shift) -> Bool {
  of_fast = shift.after.fast - shift.before.fast
  of_slow = shift.after.slow - shift.before.slow
  min(of_fast, of_slow) <= shift.change <= max(of_fast, of_slow)
}

fn locate(before: Level, after: Level, samples: [Sample]) -> Shift {
  proved require by_build(samples) and before.end == after.start
  proved require before.start <= before.end <= after.end <= samples.size
  proved require cuts.is_settled(before, after, samples)
  claim result.before == before and result.after == after
  claim is_exact(result, samples) and is_tight(result, samples) and is_sized(result)

  size = change(before, after, samples)
  if swap_of(before, after, samples) is some(swap)
      and swap.suspects(before, after, samples) is some(builds) {
    return Shift { before, after, suspects: builds, change: size, swap }
  }

  (last_old, first_new) = (before.ends(samples).1, after.ends(samples).0)
  proof cuts.strays_are_at_neither(
    after,
    before,
    samples[after.start..after.end],
    first_new - after.start,
  )
  proof cuts.strays_are_at_neither(
    before,
    after,
    samples[before.start..before.end].reversed(),
    before.end - 1 - last_old,
  )
  prove every at in after.start..first_new { not samples[at].is_at(before) }
  prove every at in last_old + 1..before.end { not samples[at].is_at(after) } by {
    prove samples[at] == samples[before.start..before.end].reversed()[before.end - 1 - at]
  }

  suspects = Range { first: samples[last_old].build + 1, last: samples[first_new].build }
  Shift { before, after, suspects, change: size }
}

// Returns none unless both levels flip, and have just one speed in common.
fn swap_of(before: Level, after: Level, samples: [Sample]) -> Swap? {
  claim if result is some(swap) { swap.keeps_a_speed(before, after, samples) }

  if not before.flips() or not after.flips() { return none }
  var shared = before.speeds()
    .map(speed => (speed, after.speed_nearest(speed)))
    .filter(((was, now)) => are_alike(was, now, before, after, samples))

  // A small shift leaves both speeds inside their old bands.
  if shared.size == 2 {
    shared.retain(((was, now)) => {
      (earlier, later) = (before.members_at(was, samples), after.members_at(now, samples))
      evidence.apart(level.mean(earlier), level.mean(later)) < evidence.significant
    })
  }

  [(kept_before, kept_after)] = shared else return none
  Swap { lost: before.other_speed(kept_before), gained: after.other_speed(kept_after) }
}

fn are_alike(was: LogTime, now: LogTime, before: Level, after: Level, samples: [Sample]) -> Bool {
  claim if result {
    is_in_band(now, was, before, samples) and is_in_band(was, now, after, samples)
  }

  (earlier, later) = (Band.at(was, before, samples), Band.at(now, after, samples))
  proof noisier_results_reach(before.results_at(was, samples), earlier.noise, (now - was).abs())
  proof noisier_results_reach(after.results_at(now, samples), later.noise, (was - now).abs())
  earlier.is_like(later)
}

proof fn noisier_results_reach(results: [Sample], noise: Int, distance: Int) {
  claim if distance < 3 * noise {
    results.count(each => each.noise >= noise) <= results.count(each => distance < 3 * each.noise)
  }
}

// Returns the builds after the last result at the lost speed, through the first at the gained one.
// The cut between the levels could be anywhere among them.
fn Swap.suspects(self, before: Level, after: Level, samples: [Sample]) -> Range? {
  proved require by_build(samples)
  proved require before.start <= after.start <= after.end <= samples.size
  claim if result is some(suspects) {
    is_tight(Shift { before, after, suspects, change: 0, swap: self }, samples)
  }

  arrival = after.start
    + try samples[after.start..after.end].find_where(each => after.holds_at(@gained, each))
  last_old = try samples[..arrival].find_last_where(each => before.holds_at(@lost, each))
  passed = samples[last_old + 1..arrival].find_where(each => after.holds_at(@gained, each))
  first_new = if passed is some(count) { last_old + 1 + count } else { arrival }
  prove samples[last_old].is_at_speed(@lost, before)
  prove samples[first_new].is_at_speed(@gained, after)
  prove every at in last_old + 1..arrival { not samples[at].is_at_speed(@lost, before) }
  prove every at in last_old + 1..first_new { not samples[at].is_at_speed(@gained, after) }
  Range { first: samples[last_old].build + 1, last: samples[first_new].build }
}

// If a test flips, the changes of its two speeds are weighed by how often it's at each. Both sides
// share the weights, so that a lucky run of fast results isn't taken for part of the shift.
fn change(before: Level, after: Level, samples: [Sample]) -> LogTime {
  flipping = [before, after].filter(side => side.flips())
  if flipping.is_empty() { return after.fast - before.fast }
  fast_count = flipping.sum(side => side.members_at(side.fast, samples).size)
  slow_count = flipping.sum(side => side.members_at(side.slow, samples).size)
  total = fast_count * (after.fast - before.fast) + slow_count * (after.slow - before.slow)
  total / (fast_count + slow_count)
}
