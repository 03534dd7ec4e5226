// The wording that the summary and the pages share.
import ./group { Finding }
import ./level { Level }
import ./marks { Marks }
import ./report { Report }
import ./shift { Range, Shift }
import ./times { LogTime, value_of }
import ./watch { Remarks }

// Shows about four significant digits.
pub fn ms(time: LogTime) -> Text {
  // This works on the logarithm, since the largest times round up to more than a float holds.
  decade = times.log_of(10.0)
  rounding = 50  // From 9.9995 up, it's shown as 10.
  power = (time + rounding).floor_div(decade)
  if -4 <= power <= 4 { return value_of(time).to_fixed(max(3 - power, 0)) }
  "{value_of(time - power * decade).to_fixed(3)}e{power}"
}

// Leaves off the zeros after a round number's point.
pub fn round_ms(time: LogTime) -> Text {
  (digits, exponent) = ms(time).cut('e')
  short = if digits.has('.') { digits.trim_end_chars("0").trim_suffix(".") } else { digits }
  if exponent is some(power) { "{short}e{power}" } else { short }
}

pub fn change(size: LogTime) -> Text {
  ratio = value_of(size)
  if ratio >= 10.0 { return "×{ms(size)}" }
  percent = (ratio - 1.0).abs() * 100.0
  "{if size < 0 { "-" } else { "+" }}{percent.to_fixed(if percent < 1.0 { 2 } else { 1 })}%"
}

pub fn builds(range: Range) -> Text {
  if range.first == range.last {
    "build {range.first}"
  } else {
    "builds {range.first}-{range.last}"
  }
}

pub fn speeds(level: Level) -> Text { level.speeds().map(ms).join("/") }

pub fn from_and_to(shift: Shift) -> Text { "{speeds(shift.before)} to {speeds(shift.after)} ms" }

// Says so if the test flips on only one side of the shift.
pub fn flip_change(shift: Shift) -> Str? {
  match (shift.before.flips(), shift.after.flips()) {
    (false, true) => "starts flipping"
    (true, false) => "stops flipping"
    else => none
  }
}

pub fn machine_label(finding: Finding, report: Report) -> Text? {
  claim (result is none) == report.tests[finding.rank].coinciding(finding.shift).is_empty()

  changes = report.tests[finding.rank].coinciding(finding.shift)
  if changes.is_empty() { return none }
  "machine change: {changes.map(each => each.note).join("; ")}"
}

pub fn marks(given: Marks) -> List<Text> {
  var parts = List<Text>()
  if not given.notes.is_empty() { parts.push("known: {given.notes.join("; ")}") }
  if given.recovery is some(range) { parts.push("recovered in {builds(range)}") }
  if given.is_new { parts.push("new") }
  parts
}

// Returns none for a test that isn't watched.
pub fn remarks(given: Remarks) -> Text? {
  var parts = List<Text>()
  if given.slow_since is some(build) { parts.push("slow since build {build}") }
  if given.no_result_since is some(build) { parts.push("no result since build {build}") }
  if parts.is_empty() { none } else { parts.join(", ") }
}

pub fn totals(report: Report) -> Text {
  shifts = report.groups.flat_map(each => each.members)
  slowdowns = shifts.count(finding => finding.shift.change > 0)
  var parts: List<Text> = [
    report.tests.size.with_noun("test", "tests"),
    slowdowns.with_noun("slowdown", "slowdowns"),
    (shifts.size - slowdowns).with_noun("speedup", "speedups"),
    report.groups.size.with_noun("group", "groups"),
  ]
  if report.since is some(build) { parts.push("since build {build}") }
  parts.join(", ")
}

expect ms(times.log_of(12.3456)) == "12.35" and ms(times.log_of(45678.0)) == "45678"
expect ms(times.log_of(0.0123)) == "0.01230" and ms(times.log_of(2.5e300)) == "2.500e300"
expect change(times.log_of(1.125)) == "+12.5%" and change(times.log_of(0.996)) == "-0.40%"
expect change(times.log_of(25.0)) == "×25.00"

expect [50.0, 0.25, 1200.0, 1e6].map(each => round_ms(times.log_of(each)))
  == ["50", "0.25", "1200", "1e6"]

expect ms(times.log_of(9.9999)) == "10.00" and ms(times.log_of(1e-300)) == "1.000e-300"
