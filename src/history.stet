// Reads benchmark results, and arranges them as a history for each test.
import ./sheet { BadRow, Build }
import ./times { LogTime, log_of, median }

pub data Point {
  build: Build,
  time: LogTime,
  // What one unit in the time's last written digit is worth, which is all that we know of the
  // timer.
  tick: LogTime,
}

pub type History {
  pub readonly name: Text,
  // Every result, in order of build.
  pub readonly results: List<Point>,
  // The median result of each build that has any, so that no build has more than one vote.
  pub readonly points: List<Point>,
}
  claim every at in 1..@points.size { @points[at - 1].build < @points[at].build }

pub fn History.new(name: Str, take results: List<Point>) -> History {
  results.sort_by_int(result => result.build)
  var points = List<Point>(), start = 0
  while start < results.size {
    invariant if points.size > 0 and start < results.size {
      points[points.size - 1].build < results[start].build
    }

    build = results[start].build
    var end = start + 1
    while end < results.size and results[end].build == build { end += 1 }
    runs = results[start..end]
    time = median(runs.map(run => run.time))
    points.push(Point { build, time, tick: median(runs.map(run => run.tick)) })
    start = end
  }

  History { name, results, points }
}

// Returns how far each time is from the one `lag` before it.
pub fn jumps(points: [Point], lag: Int) -> List<LogTime> {
  List.filled_by(max(points.size - lag, 0), at => (points[at + lag].time - points[at].time).abs())
}

// Returns none for a run that gave no time, which harnesses record as a blank, 0 or NaN.
fn parse_result(build: Build, ms: Str) -> Point? {
  if ms.is_empty() or ["nan", "-nan", "+nan"].any(nan => ms.equals_no_case_ascii(nan)) {
    return none
  }

  if ms.to_float() is some(number) and number >= 0.0 {
    if number == 0.0 { return none }
    return Point { build, time: log_of(number), tick: tick_of(ms) }
  }

  fail BadRow { problem: "ms has to be a number from 0 up, not \"{ms}\"" }
}

// The digits of 12.30 make 1230, so its last digit is worth one part in 1230.
fn tick_of(number: Str) -> LogTime {
  require number.to_float() is some(value) and value > 0.0

  var digits = 0.0
  for byte in number.bytes {
    if byte is 'e' | 'E' { break }
    if byte.to_digit(10) is some(digit) { digits = digits * 10.0 + F64(digit) }
  }

  log_of(1.0 + 1.0 / digits)
}

// Reads CSV with the columns build, test and ms. The histories are in order of name.
pub fn read(text: Str) -> List<History> {
  var by_test = Map<Text, List<Point>>()
  sheet.each_row(text, ["build", "test", "ms"], row => {
    build = sheet.build_of(row)
    name = sheet.cell(row, "test")
    if name.is_empty() { fail BadRow { problem: "the test has no name" } }
    edit results = by_test.get_or_insert(name, [])
    if parse_result(build, sheet.cell(row, "ms")) is some(result) { results.push(result) }
  })

  var histories = List<History>()
  for name, results in take by_test { histories.push(History.new(name, results)) }
  histories.sort_by(history => history.name[..])
  histories
}
