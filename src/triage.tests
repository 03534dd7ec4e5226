import ./outcomes { analyses_of }
import ./samples { lines_of, steady }

// Each speed lasts ten builds. Returns the name and build of each new slowdown.
fn listed(tests: [(Str, List<F64>)]) -> Text {
  results = tests.map(((name, speeds)) => lines_of(name, steady(speeds.map(ms => (10, ms)))))
  reversed = analyses_of(results.join("")).reversed()
  Triage.new(reversed, []).new_slowdowns
    .map(each => "{reversed[each.rank].history.name} {each.shift.suspects.first}")
    .join(", ")
}

test "new slowdowns are largest first, with ties by name and then build" {
  expect listed([("a", [100.0, 110.0]), ("b", [100.0, 150.0, 225.0, 450.0]), ("c", [100.0, 150.0])])
    == "b 31, b 11, b 21, c 11, a 11"
}

test "equal ratios tie, however their logarithms are rounded" {
  ms = F64(each(2..40))
  expect listed([("a", [ms, 1.5 * ms, 2.25 * ms]), ("b", [100.0, 150.0]), ("c", [ms, 1.5 * ms])])
    == "a 11, a 21, b 11, c 11"
}
