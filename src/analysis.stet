// All that's found out about one test.
import ./cuts
import ./fit
import ./history { History }
import ./level { Fit, Level, Sample, cover, in_order }
import ./machine
import ./noise
import ./sheet { Build }
import ./shift { Shift }

pub data Analysis {
  history: History,
  samples: List<Sample>,
  levels: List<Level>,
  shifts: List<Shift>,
  earlier_shifts: List<Shift> = [],       // These are from before the report starts.
  machine_changes: List<machine.Change>,  // These are the ones that affect this test.
}

pub fn analyze(history: History, recorded: [machine.Change] = []) -> Analysis {
  claim result.history == history
  claim result.machine_changes == recorded.filter(change => change.affects(history.name))
  claim result.samples.size == history.points.size
  claim every at, point in history.points {
    result.samples[at].build == point.build and result.samples[at].time == point.time
  }

  // Every build is in the stretch of exactly one level, if there are any.
  claim in_order(result.levels, history.points.size) and cover(result.levels, history.points.size)

  // Every step between two levels is reported, with its range and size, and none rests on a stray.
  claim result.shifts.size == max(result.levels.size - 1, 0)
  claim every at, each in result.shifts {
    each.before == result.levels[at] and each.after == result.levels[at + 1]
  }

  claim every each in result.shifts {
    shift.is_exact(each, result.samples)
      and shift.is_tight(each, result.samples)
      and shift.is_sized(each)
      and cuts.is_settled(each.before, each.after, result.samples)
      and each.before.results(result.samples).size >= 3
      and each.after.results(result.samples).size >= 3
  }

  // No noise is raised past 37.1% or the highest estimate, and none is over a factor of two.
  claim every each in result.samples { each.noise <= 693_147 }
  claim every each in result.samples {
    each.noise <= 371_000 or any first in noise.estimate(history.points) { each.noise <= first }
  }

  Fit { samples, levels } = take fit.of(history.points)
  shifts = shift.between(levels, samples)
  machine_changes = recorded.filter(change => change.affects(history.name))
  Analysis { history, samples, levels, shifts, machine_changes }
}

// Keeps just the shifts that `start` or a later build may have caused.
pub fn Analysis.since(take self, start: Build) -> Analysis {
  claim result.shifts == (old @shifts).filter(each => each.suspects.last >= start)
  claim result.earlier_shifts
    == old @earlier_shifts + (old @shifts).filter(each => each.suspects.last < start)
  claim result
    == Analysis { ..old self, shifts: result.shifts, earlier_shifts: result.earlier_shifts }

  @earlier_shifts.append(@shifts.filter(each => each.suspects.last < start))
  @shifts.retain(each => each.suspects.last >= start)
  self
}

// A test flips now if its latest level does. Returns that level if so.
pub fn Analysis.flipping_now(self) -> Level? {
  latest = try @levels.last()
  if latest.flips() { latest } else { none }
}

// Returns the machine changes that a shift of this test is labeled with.
pub fn Analysis.coinciding(self, found: Shift) -> List<machine.Change> {
  claim every change in @machine_changes {
    result.has(change) == (found.suspects.first <= change.build <= found.suspects.last)
  }

  claim every change in result { @machine_changes.has(change) }

  @machine_changes.filter(change => found.suspects.has(change.build))
}
