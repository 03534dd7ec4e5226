import ./outcomes { report_of }
import ./samples { lines_of, steady, with_flips }

fn stepped(name: Str, speeds: [F64]) -> Text { lines_of(name, steady(speeds.map(ms => (20, ms)))) }

test "slowdowns come first by ratio, then speedups, flipping tests and the rest" {
  results = [
    stepped("a steady", [100.0]),
    lines_of("b flips", with_flips(steady([(40, 100.0)]), 1.3, 1.0, 0)),
    stepped("c -5%", [100.0, 95.0]),
    stepped("d -50%", [100.0, 50.0]),
    stepped("e +2%", [9000.0, 9180.0]),
    stepped("f +10% after -90%", [1000.0, 100.0, 110.0]),
    stepped("g +30%", [1.0, 1.3]),
    stepped("h +30%", [1.0, 1.3]),
  ].join("")
  report = report_of(results)
  expect report.tests.map(each => each.history.name.first_bytes(1)).join("") == "ghfedcba"
  expect "{report.groups.map(each => each.members.map(member => member.rank))}"
    == "[[0, 1, 3, 2, 4, 5], [2]]"
}

test "a test that stopped flipping before the report starts is ranked with the steady ones" {
  flipping = with_flips(steady([(40, 100.0)]), 1.3, 1.0, 0)
  results = [
    lines_of("a steady", steady([(80, 100.0)])),
    lines_of("b stopped", flipping + steady([(60, 100.0)])),
    lines_of("c flips", flipping + flipping),
  ].join("")
  report = report_of(results, since: 61)
  expect report.tests.map(each => each.history.name.first_bytes(1)).join("") == "cab"
}
