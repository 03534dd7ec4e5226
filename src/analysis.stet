// All that's found out about one test.
import ./fit
import ./history { History }
import ./level { Level, Sample }
import ./shift { Shift }

pub data Analysis {
  history: History,
  samples: List<Sample>,
  levels: List<Level>,
  shifts: List<Shift>,
}

pub fn analyze(history: History) -> Analysis {
  claim result.history == history
  claim every each in result.shifts {
    shift.is_exact(each, result.samples)
      and each.before.is_lasting(result.samples)
      and each.after.is_lasting(result.samples)
  }

  samples = level.samples_of(history.points)
  levels = fit.levels(samples)
  shifts = shift.between(levels, samples)
  Analysis { history, samples, levels, shifts }
}
