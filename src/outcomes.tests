// Runs made-up histories through the analysis and the report, and reads back what was found.
import ./analysis { Analysis, analyze }
import ./history
import ./known
import ./machine
import ./noise
import ./report { Report }
import ./samples { header, history_of, noisy, with_strays }
import ./sheet { Build }
import ./times { LogTime }

// `results` and `machines` are lines of CSV, without a header.
pub fn analyses_of(results: Str, machines: Str = "") -> List<Analysis> {
  recorded = machine.read("build,change,tests\n{machines}")
  history.read(header + results).map(each => analyze(each, recorded))
}

pub fn report_of(
  results: Str,
  known_rows: Str? = none,
  machines: Str = "",
  since: Build? = none,
) -> Report {
  listed = known_rows.map(lines => known.read("build,note,tests\n{lines}"))
  Report.new(analyses_of(results, machines), listed, since)
}

// Adds 1% of noise first, and makes 1% of the results wild.
pub fn analyze_with_noise(speeds: [F64], seed: Int) -> Analysis {
  analyze(history_of(with_strays(noisy(speeds, 1.0, seed), 0.01, seed)))
}

// Returns the first and last suspect build of each shift.
pub fn suspects(found: Analysis) -> List<(Int, Int)> {
  found.shifts.map(shift => (Int(shift.suspects.first), Int(shift.suspects.last)))
}

// Returns whether each level flips.
pub fn flip_pattern(found: Analysis) -> List<Bool> { found.levels.map(each => each.flips()) }

// Whether a time or a ratio is within 1% of a number.
pub fn is_about(time: LogTime, number: F64) -> Bool {
  (times.value_of(time) / number).is_near(1.0, 0.01)
}

// Returns the first estimate of the noise at a position, in percent.
pub fn percent_noise(speeds: [F64], at: Int, places: Int = 3) -> F64 {
  F64(noise.estimate(history_of(speeds, places).points)[at]) / 10_000.0
}
