import random
import ./readback {
  band_heights, charts_of, edges_of, number_in, pages_of, points_of, results_on, source_of,
}
import ./samples { build_at, interrupted, jumbled, lines_of, new_disk, noisy, on_and_off, steady }
import ./sheet { Build }

fn expect_inside_charts(seed: Int) {
  var rng = random.new(seed)
  speeds = [jumbled(rng.below(1 << 32)), interrupted(on_and_off(edit rng), edit rng)]
  hidden = rng.below(speeds[1].size)
  since = Build(build_at(hidden))
  results = lines_of("a", speeds[0], 9) + lines_of("b", speeds[1])
  for chart in charts_of(pages_of(results, machines: new_disk, since: since)) {
    own = speeds[if chart.contains("<title>a<") { 0 } else { 1 }]
    dots = results_on(chart)
    expect dots.size == own[min(hidden, own.size)..].count(ms => ms > 0.0)

    bottom = number_in(chart.cut_text("height='").1?.cut('\'').0) - 32.0
    lines = ["band", "level", "level dashed"].flat_map(class => points_of(class, chart))
    for (x, y) in dots + lines { expect 96.0 <= x <= 1160.0 and bottom - 150.0 <= y <= bottom }
    for (left, _) in edges_of("wash", chart) { expect left >= 96.0 }
    for (left, _) in edges_of("flag", chart) { expect left >= svg.left }
  }
}

test "every result is drawn, and a wild one doesn't flatten the chart" {
  var speeds = noisy(steady([(40, 100.0)]), 1.0, 1)
  speeds[7] = 5000.0
  source = source_of("tests-001.svg", pages_of(lines_of("t", speeds) + "4,t,100.5\n"))
  plot = source.cut_text("class='card'").1 else panic("there's a card")
  expect plot.count("h0") + plot.count("a2.5") == 40
  expect source.contains("<title>build 8: 5000 ms</title>") and source.contains(">102<")
}

test "a noisier level is drawn with a wider band, and none of its results is off the scale" {
  speeds = noisy(steady([(40, 120.0)]), 0.5, 1) + noisy(steady([(10, 180.0)]), 7.0, 2)
  source = source_of("tests-001.svg", pages_of(lines_of("t", speeds)))
  expect source.contains("now steady at") and not source.contains("<title>build ")
  expect band_heights(source) is [[quiet], [wide]] and wide > 5.0 * quiet
}

test "each speed of a test that flips has its own band" {
  (fast, slow) = (noisy(steady([(60, 120.0)]), 0.5, 1), noisy(steady([(60, 180.0)]), 4.0, 2))
  speeds = List.filled_by(60, at => if at % 6 < 3 { fast[at] } else { slow[at] })
  expect band_heights(source_of("tests-001.svg", pages_of(lines_of("t", speeds))))
      is [[quiet], [wide]]
    and wide > 4.0 * quiet
}

test "a chart since a build is that of the recent results alone, if they have the same levels" {
  recent = steady([(10, 100.0), (1, 900.0), (10, 100.0), (10, 110.0)])
  earlier = steady([(20, 5.0), (1, 900.0), (140, 5.0), (19, 100.0)])
  whole = lines_of("b", earlier + recent)
  alone = lines_of("b", steady([(180, 0.0)]) + recent)
  expect charts_of(pages_of(whole, machines: new_disk, since: 181))
    == charts_of(pages_of(alone, machines: new_disk))
}

test "the charts start at the earliest result if that's later than --since" {
  results = lines_of("b", steady([(5, 0.0), (10, 100.0), (10, 150.0)]))
  expect charts_of(pages_of(results, machines: new_disk, since: each(0, 6)))
    == charts_of(pages_of(results, machines: new_disk))
}

test "a chart's scale leaves out a level's earlier noise" {
  speeds = noisy(steady([(60, 100.0)]), 5.0, 1) + noisy(steady([(100, 100.0)]), 0.3, 2)
  source = source_of("tests-001.svg", pages_of(lines_of("t", speeds), since: 131))
  expect band_heights(source) is [heights] and heights.all(height => height > 90.0)
}

// The eight builds from 13 through 20 have 133 pixels each, from 96 to 1160.
test "the chart and the timeline start at --since, even in the gap of a suspect range" {
  results = lines_of("b", steady([(10, 100.0), (3, 0.0), (7, 150.0)]))
  drawn = pages_of(results, machines: new_disk, since: 13)
  [chart] = charts_of(drawn) else panic("there's one test")
  expect chart.contains(">+50.0% in builds 11-14<") and chart.contains(">machine change: new disk<")
  expect not chart.contains("build 12: new disk")
  expect edges_of("wash", chart) == [(96.0, 362.0)]
  expect points_of("level dashed", chart) == [(96.0, 216.0), (229.0, 141.0)]
  expect points_of("level", chart) == [(229.0, 141.0), (1160.0, 141.0)]
  expect edges_of("ink machine", source_of("overview-001.svg", drawn))[0] == (226.5, 231.5)
}

test "each chart has just the results since a build, and nothing is drawn outside it" (seed: u32) {
  expect_inside_charts(seed)
}

test "a ring at the very top of the scale is centered on its chart" {
  expect_inside_charts(each(2072, 3354502053))
}
