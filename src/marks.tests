import random
import ./analysis { analyze }
import ./level { Level }
import ./machine
import ./samples { history_of, one_of, steady }
import ./words

// Returns each shift's marks. Each speed lasts ten builds, so the shifts are at 11, 21 and so on.
fn marked(speeds: [F64], rows: Str = "", changes: Str = "") -> List<Text> {
  history = history_of(steady(speeds.map(ms => (10, ms))), 6)
  marks_of_each(analyze(history, machine.read("build,change\n{changes}")), rows)
}

fn marks_of_each(found: Analysis, rows: Str) -> List<Text> {
  known_rows = known.read("build,note,tests\n{rows}")
  found.shifts.map(each => words.marks(of(found, each, known_rows)).join(", "))
}

test "a slowdown that comes back exactly to its limit has recovered, and one just over hasn't" {
  (slow, limit) = each((1.5, 1.02), (1.1, 1.02), (1.08, 1.016), (1.05, 1.01), (1.02, 1.004))
  ms = 7.0 * F64(each(1..30))
  expect marked([ms, ms * slow, ms * limit]) == ["recovered in build 21", ""]
  expect marked([ms, ms * slow, ms * (limit + 0.000_02)]) == ["new", ""]
}

test "a slowdown may recover in steps, and a later one is judged separately" {
  expect marked([100.0, 150.0, 120.0, 90.0, 80.0]) == ["recovered in build 31", "", "", ""]
  expect marked([100.0, 150.0, 200.0, 150.0]) == ["new", "recovered in build 31", ""]
  expect marked([100.0, 150.0, 100.0, 150.0]) == ["recovered in build 21", "", "new"]
}

test "an earlier speedup is no recovery" { expect marked([150.0, 100.0, 150.0]) == ["", "new"] }

test "a machine change neither mends a slowdown nor hides its recovery" {
  expect marked([100.0, 150.0, 90.0], changes: "21,faster\n") == ["new", ""]
  expect marked([100.0, 150.0, 300.0, 200.0], changes: "21,slower\n")
    == ["recovered in build 31", "", ""]
}

test "notes keep the file's order, each once, and a speedup gets none" {
  rows = "6-26,b,\n11,a,t\n11,b,t*\n11,other test,u\n10,early,\n12,late,\n"
  expect marked([100.0, 150.0, 100.0], rows) == ["known: b; a, recovered in build 21", ""]
}

expect allowance(log_of(1e300) - log_of(1e-300)) == allowance(log_of(1.5))

test "flips between two speeds aren't marked one by one" {
  speeds = [100.0, 102.0, 150.0, 102.0, 150.0, 102.0, 150.0, 102.0, 110.0]
  expect marked(speeds) == ["new", ""]
}

// Makes a shift of every change of speed, even those that a fit would take for flips.
fn planted(speeds: [F64], changes: Str) -> Analysis {
  unused = Level { start: 0, end: 0, fast: 0, slow: 0 }
  shifts = List.filled_by(speeds.size - 1, at => Shift {
    before: unused,
    after: unused,
    suspects: Range { first: 10 * (at + 1), last: 10 * (at + 1) },
    change: log_of(speeds[at + 1]) - log_of(speeds[at]),
  })

  Analysis { ..analyze(history_of([100.0]), machine.read("build,change\n{changes}")), shifts }
}

// The model follows README.md's rules for the marks, with ratios and not logarithms.
test "the marks agree with a plain model" (seed: u32) {
  var rng = random.new(seed), speeds: List<F64> = [100.0]
  for _ in 0..rng.between(1, 8) {
    speeds.push(one_of([80.0, 100.0, 101.0, 102.0, 105.0, 110.0, 150.0, 153.0], edit rng))
  }

  speeds.dedup()
  is_machine = speeds.map(_ => rng.chance(0.2))
  is_known = speeds.map(_ => rng.chance(0.2))
  var rows = "", changes = "", expected = List<Text>()
  for at in 1..speeds.size {
    if is_machine[at] { changes.add("{10 * at},swap\n") }
    if is_known[at] {
      rows.add("{10 * at - rng.below(9)}-{10 * at + rng.below(9)},bug {at},\n")
    }

    ratio = speeds[at] / speeds[at - 1]
    var parts = List<Text>(), left = ratio
    if is_known[at] { parts.push("known: bug {at}") }
    for later in at + 1..speeds.size {
      if is_machine[later] { continue }
      left *= speeds[later] / speeds[later - 1]
      if left - 1.0 <= min(0.02, (ratio - 1.0) / 5.0) + 1e-9 {
        parts.push("recovered in build {10 * later}")
        break
      }
    }

    if parts.is_empty() and not is_machine[at] { parts.push("new") }
    expected.push(if ratio > 1.0 { parts.join(", ") } else { "" })
  }

  expect marks_of_each(planted(speeds, changes), rows) == expected
}
