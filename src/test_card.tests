import ./readback { charts_of, labels_of, pages_of, source_of }
import ./samples { lines_of, new_disk, steady, with_flips }

test "each shift's flag has its size, its suspects, its group and any machine change" {
  a = lines_of("a", steady([(10, 100.0), (2, 0.0), (10, 120.0), (10, 90.0)]))
  b = lines_of("b", steady([(11, 100.0), (21, 110.0)]))
  [_, first, second] = source_of("tests-001.svg", pages_of(a + b, machines: new_disk))
      .split_text("class='name'")
      .list()
    else panic("there are two tests")
  expect first.contains(">+20.0% in builds 11-13<") and first.contains(">group 1 with 1 other<")
  expect first.contains(">-25.0% in build 23<") and not first.contains("machine change")
  expect second.contains(">+10.0% in build 12<") and second.contains(">machine change: new disk<")
}

test "a name can't add markup" {
  source = source_of("tests-001.svg", pages_of("1,<script>&\u{1},5\n"))
  expect source.contains("&lt;script&gt;&amp;\u{fffd}") and not source.contains("<script")
}

test "a watched test's heading gives its remarks, and says that it flips but not that it's steady" {
  results = [
    lines_of("t/a", steady([(20, 100.0), (1, 200.0), (1, 260.0)])),
    lines_of("t/b", steady([(20, 100.0), (20, 150.0), (1, 300.0), (1, 400.0)])),
    lines_of("t/c", with_flips(steady([(30, 100.0)]), 1.3, 1.0, 0)),
    lines_of("t/d", steady([(42, 100.0)])),
  ].join("")
  expect labels_of("tests", pages_of(results, "")).filter(label => label.ends_with(" ms")) == [
    "slow since build 41; was at 150.0 ms",
    "no result since build 30; flips between two speeds, 100.0/130.0 ms",
    "slow since build 21, no result since build 22; was at 100.0 ms",
    "steady at 100.0 ms",
  ]
  expect pages_of(results).all(page => not page.source.contains("since"))
}

test "a test whose level ends before --since keeps its chart, but isn't called steady" {
  results = [
    lines_of("t/a", steady([(20, 100.0)])),
    lines_of("t/b", steady([(20, 100.0), (1, 300.0)])),
    lines_of("t/c", with_flips(steady([(20, 100.0)]), 1.3, 1.0, 0)),
    lines_of("t/d", steady([(10, 100.0), (11, 150.0)])),
  ]
  drawn = pages_of(results.join(""), since: 21)
  expect labels_of("tests", drawn).filter(label => label.ends_with(" ms")) == [
    "flips between two speeds, 100.0/130.0 ms",
    "was at 100.0 ms",
    "was at 100.0 ms",
    "steady at 150.0 ms",
  ]
  expect charts_of(drawn).map(chart => chart.contains(">no results<")) == [true, true, false, false]
  expect charts_of(drawn).map(chart => chart.count("class='band'")) == [0, 0, 0, 1]
}
