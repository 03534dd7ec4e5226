import random
import ./outcomes { report_of }
import ./samples { build_at, interrupted, jumbled, noisy, one_of, lines_of, steady, with_flips }
import ./sheet { Build }
import ./summary

const new_disk = "12,new disk,b\n"

fn source_of(name: Str, pages: [Page]) -> Text {
  pages.first_where(page => page.name == name)?.source else panic("there's no such page")
}

test "the pages have every test once, with the largest slowdown first" {
  results = List.filled_by(9, at => lines_of("t{at}", steady([(10, 100.0), (10, 110.0 + F64(at))])))
  pages = draw(report_of(results.join("")))
  expect pages.all(page => page_names.is_page_name(page.name))
  expect source_of("tests-001.svg", pages).count("class='name'") == 8
  expect source_of("tests-001.svg", pages).contains(">1. t8<")
  expect source_of("tests-002.svg", pages).contains(">9. t0<")
}

// A test that gets `percent` slower at `build`.
data Planted { name: Text, build: Int, percent: Int }

fn Planted.lines(self) -> Text {
  // Milliseconds would rank these wrongly. Equal slowdowns have equal times, since each logarithm
  // is rounded to a millionth, which would otherwise break their tie.
  ms = F64(70 - @percent).powi(2)
  lines_of(@name, steady([(@build - 1, ms), (10, ms * F64(100 + @percent) / 100.0)]))
}

// Returns the groups, given the tests with the largest slowdown first.
fn by_build(ranked: [Planted]) -> List<List<Planted>> {
  ranked.group_by(each => each.build).values()
}

// Returns every label on a series of pages, from the first page to the last.
fn labels_of(series: Str, pages: [Page]) -> List<Text> {
  pages
    .filter(page => page.name.starts_with(series))
    .sorted_by(page => page.name[..])
    .flat_map(page => page.source.split('>').filter_map(part => {
      (label, tag) = part.cut('<')
      if tag == "/text" or tag == "/tspan" { "{label}" } else { none }
    }))
}

// There are enough tests and groups to fill several pages of each, and some slowdowns tie.
test "the pages and the summary put any slowdowns in order" (seed: u32) {
  var rng = random.new(seed)
  planted = List.filled_by(rng.between(1, 45), at => {
    Planted { name: "t/{at}", build: rng.between(11, 51), percent: rng.between(5, 60) }
  })

  report = report_of(planted.map(each => each.lines()).join(""))
  pages = draw(report)
  ranked = planted.sorted_by(each => (-each.percent, each.name[..]))
  var charts = List<Text>(), cards = List<Text>(), lines = List<Text>()
  for at, each in ranked {
    charts.append(["{at + 1}. {each.name}", "+{each.percent}.0% in build {each.build}"])
  }

  for at, group in by_build(ranked) {
    heading = "Group {at + 1}: build {group[0].build}"
    cards.push(heading)
    lines.push(heading)
    for each in group {
      cards.append([each.name, "+{each.percent}.0%"])
      lines.push("+{each.percent}.0%  {each.name}")
    }
  }

  expect labels_of("tests", pages).filter(label => names_a_finding(label)) == charts
  expect labels_of("overview", pages).filter(label => names_a_finding(label)) == cards
  expect summary.text(report)
      .lines()
      .filter(names_a_finding)
      .map(line => "{line.trim().cut(',').0}")
    == lines
  for page in pages {
    tops = page.source.split_text("<g transform='translate(0 ")
      .list()[1..]
      .map(rest => rest.cut(')').0.to_float() else panic("a card has a top"))
    for at in 1..tops.size { expect tops[at - 1] < tops[at] }
  }
}

fn names_a_finding(label: Str) -> Bool {
  label.contains("t/") or label.contains("%") or label.starts_with("Group")
}

test "each shift's flag has its size, its suspects, its group and any machine change" {
  a = lines_of("a", steady([(10, 100.0), (2, 0.0), (10, 120.0), (10, 90.0)]))
  b = lines_of("b", steady([(11, 100.0), (21, 110.0)]))
  [_, first, second] = source_of("tests-001.svg", draw(report_of(a + b, machines: new_disk)))
      .split_text("class='name'")
      .list()
    else panic("there are two tests")
  expect first.contains(">+20.0% in builds 11-13<") and first.contains(">group 1 with 1 other<")
  expect first.contains(">-25.0% in build 23<") and not first.contains("machine change")
  expect second.contains(">+10.0% in build 12<") and second.contains(">machine change: new disk<")
}

test "every result is drawn, and a wild one doesn't flatten the chart" {
  var speeds = noisy(steady([(40, 100.0)]), 1.0, 1)
  speeds[7] = 5000.0
  source = source_of("tests-001.svg", draw(report_of(lines_of("t", speeds) + "4,t,100.5\n")))
  plot = source.cut_text("class='card'").1 else panic("there's a card")
  expect plot.count("h0") + plot.count("a2.5") == 40
  expect source.contains("<title>build 8: 5000 ms</title>") and source.contains(">102<")
}

test "a name can't add markup" {
  source = source_of("tests-001.svg", draw(report_of("1,<script>&\u{1},5\n")))
  expect source.contains("&lt;script&gt;&amp;\u{fffd}") and not source.contains("<script")
}

test "the overview lists each group, and says when there's none" {
  source = source_of(
    "overview-001.svg",
    draw(report_of(lines_of("b", steady([(11, 100.0), (21, 110.0)])), machines: new_disk)),
  )
  expect source.contains(">Group 1: build 12<") and source.contains(">+10.0%<")
  expect source.contains(">build 12, 100.0 to 110.0 ms, machine change: new disk<")
  expect draw(report_of("")) is [only] and only.source.contains("No lasting shifts were found")
}

test "every link leads to a page, and to a place on it" {
  results = List.filled_by(25, at => lines_of("t{at}", steady([(10 + at, 100.0), (10, 120.0)])))
  pages = draw(report_of(results.join("")))
  expect pages.size == 2 + 4
  for page in pages {
    for link in page.source.split_text("href='./").list()[1..] {
      (name, place) = link.cut('\'').0.cut('#')
      target = source_of(name, pages)
      if place is some(id) { expect target.contains("id='{id}'") }
    }
  }
}

table Ms | text: Str {
  gap    | ""
  tiny   | "5e-324"
  coarse | "1"
  usual  | "100.0"
  near   | "100.4"
  slow   | "130.0"
  huge   | "1.79e308"
}

type Length = Int where 1 <= it <= 12

// Each stay repeats one time, or alternates two. Builds run up to the largest number allowed.
test "any history can be charted" (stays: List<(Ms, Ms, Length, Bool)>, is_at_the_end: Bool) {
  cells = stays.flat_map(((first, second, length, alternates)) => {
    List.filled_by(length, at => if alternates and at % 2 == 1 { second } else { first })
  })

  var results = ""
  for at, cell in cells {
    results.add("{if is_at_the_end { Int.max_value() - at } else { at }},t,{cell.text}\n")
  }

  var pages = draw(report_of(results))
  measured = List.filled_by(cells.size, at => at).filter(at => cells[at] is not :gap)
  if measured.get(measured.size / 2) is some(middle) {
    pages.append(
      draw(report_of(results, since: if is_at_the_end { Int.max_value() - middle } else { middle }))
    )
  }

  for page in pages {
    expect not page.source.contains("NaN") and not page.source.contains("inf")
  }
}

// Returns the heights of each band's rectangles, in pixels.
fn band_heights(source: Str) -> List<List<F64>> {
  plot = source.cut_text("class='card'").1 else panic("there's a card")
  plot.split_text("class='band' d='").list()[1..].map(rest => {
    rest.cut('\'').0.split('M').list()[1..].map(box => {
      top = box.cut(' ').1?.cut('H').0.to_float() else panic("a box starts at its top")
      bottom = box.cut('V').1?.cut('H').0.to_float() else panic("a box goes down to its bottom")
      bottom - top
    })
  })
}

test "a noisier level is drawn with a wider band, and none of its results is off the scale" {
  speeds = noisy(steady([(40, 120.0)]), 0.5, 1) + noisy(steady([(10, 180.0)]), 7.0, 2)
  source = source_of("tests-001.svg", draw(report_of(lines_of("t", speeds))))
  expect source.contains("now steady at") and not source.contains("<title>build ")
  expect band_heights(source) is [[quiet], [wide]] and wide > 5.0 * quiet
}

test "each speed of a test that flips has its own band" {
  (fast, slow) = (noisy(steady([(60, 120.0)]), 0.5, 1), noisy(steady([(60, 180.0)]), 4.0, 2))
  speeds = List.filled_by(60, at => if at % 6 < 3 { fast[at] } else { slow[at] })
  expect band_heights(source_of("tests-001.svg", draw(report_of(lines_of("t", speeds)))))
      is [[quiet], [wide]]
    and wide > 4.0 * quiet
}

// Some of the stretches flip, so a test may start, stop, start again or change both its speeds.
fn on_and_off(edit rng: random.Rng) -> List<F64> {
  var speeds = List<F64>()
  for _ in 0..rng.between(1, 4) {
    stretch = steady([(40, if rng.chance(0.5) { 100.0 } else { 200.0 })])
    speeds.append(if rng.chance(0.5) { with_flips(stretch, 1.3, 1.0, 0) } else { stretch })
  }

  speeds
}

test "the summary lists a test as flipping exactly when its chart's heading says so" (seed: u32) {
  var rng = random.new(seed)
  results = List.filled_by(rng.between(1, 4), at => {
    lines_of(
      "t/{at}",
      if rng.chance(0.2) { jumbled(rng.below(1 << 32)) } else { on_and_off(edit rng) },
    )
  })

  report = report_of(results.join(""))

  // A heading is two labels: the rank and name, and then the status.
  labels = labels_of("tests", draw(report))
  var listed = ""
  for at, label in labels {
    speeds = label.cut_text("flips between two speeds, ").1 else continue
    name = labels[at - 1].cut(' ').1 else panic("a name follows its rank")
    listed.add("  {name}, {speeds}\n")
  }

  text = summary.text(report)
  section = text.cut_text("Tests that flip between two speeds:\n").1
  expect (section is none) == listed.is_empty()
  if section is some(rest) { expect rest.cut_text("\nTests with").0 == listed }
}

fn is_mark(label: Str) -> Bool {
  label == "new" or label.starts_with("known: ") or label.starts_with("recovered in ")
}

test "a chart's labels have their marks, and only a long note is shortened" {
  results = lines_of("t", steady([(10, 100.0), (10, 150.0), (10, 100.0), (10, 120.0)]))
  note = "<start> {"and so on ".repeat(50)}end"
  pages = draw(report_of(results, "11,{note},\n"))
  expect labels_of("tests", pages).filter(is_mark) is [last, first]
    and last == "new"
    and first.starts_with("known: &lt;start&gt; and so on")
    and first.ends_with("on end, recovered in build 21")
    and first.size < 120
  expect source_of("tests-001.svg", pages).contains("and so on ".repeat(50))
}

// Returns the marks that end a line of the summary.
fn marks_in(line: Str) -> Text? {
  start = try (line.find_bytes(", known: ")
    else line.find_bytes(", recovered in ")
    else line.find_bytes(", new"))
  "{line[start + 2..]}"
}

// Returns the marks among the labels, each after its test's name and its shift's size and suspects.
fn marks_on_charts(pages: [Page]) -> List<Text> {
  var found = List<Text>(), name = "", headline = ""
  for label in labels_of("tests", pages) {
    if label.contains("t/") {
      name = label.cut(' ').1 else panic("a name follows its rank")
    }

    if label.contains(" in build") and not is_mark(label) { headline = label }
    if is_mark(label) { found.push("{name} {headline}: {label}") }
  }

  found.sorted()
}

// The same for the groups' rows, which start with a name, a size and the suspects.
fn marks_on_rows(pages: [Page]) -> List<Text> {
  labels = labels_of("overview", pages)
  var found = List<Text>(), row = ""
  for at in (labels.find_where(label => label.starts_with("Group")) else labels.size)..labels.size {
    if labels[at].starts_with("t/") {
      row = "{labels[at]} {labels[at + 1]} in {labels[at + 2].cut(',').0}"
    }

    if is_mark(labels[at]) { found.push("{row}: {labels[at]}") }
  }

  found.sorted()
}

// Any of the histories will do, but no group has more shifts than the overview lists.
fn any_triaged(edit rng: random.Rng) -> Report {
  results = List.filled_by(rng.between(1, 8), at => {
    stays = List.filled_by(6, _ => (rng.between(8, 12), one_of([100.0, 101.0, 150.0], edit rng)))
    lines_of("t/{at}", if rng.chance(0.3) { jumbled(rng.below(1 << 32)) } else { steady(stays) })
  })

  known_rows = List.filled_by(rng.below(6), _ => {
    first = build_at(rng.below(60))
    "{first}-{first + rng.below(12)},bug {rng.below(3)},{one_of(["", "t/[0-3]"], edit rng)}\n"
  })

  report_of(
    results.join(""),
    known_rows.join(""),
    "{build_at(rng.below(60))},disk,\n{build_at(rng.below(60))},rack,t/1\n",
  )
}

test "the summary, the charts and the overview agree on every mark" (seed: u32) {
  var rng = random.new(seed)
  expect_same_marks(any_triaged(edit rng))
}

fn expect_same_marks(report: Report) {
  printed = summary.text(report).lines().filter_map(line => {
    marks = try marks_in(line)
    [size, name, ..] = line.words().list() else panic("a line starts with a size and a name")
    suspects = line.split(',').get(1) else panic("the suspects follow the name")
    "{name.trim_suffix(",")} {size} in{suspects}: {marks}"
  })

  pages = draw(report)
  expect marks_on_charts(pages) == printed.sorted() and marks_on_rows(pages) == printed.sorted()
  expect summary.text(report)
    .contains("\nNew slowdowns: {printed.count(line => line.ends_with(": new"))}\n")
}

test "--known only adds to the summary" (seed: u32) {
  var rng = random.new(seed)
  report = any_triaged(edit rng)
  added = ["New slowdowns", "Tests to watch", "Known rows"]
  var kept = List<Text>()
  for section in summary.text(report).split_text("\n\n") {
    if added.any(heading => section.starts_with(heading)) { continue }
    lines = section.lines().map(line => {
      if marks_in(line) is some(marks) { "{line.trim_suffix(", {marks}")}" } else { "{line}" }
    })

    kept.push(lines.join("\n"))
  }

  expect kept.join("\n\n") + "\n" == summary.text(Report.new(report.tests))
}

// Returns the height at which a label is drawn, within its card.
fn height_of(label_start: Str, source: Str) -> F64 {
  tag = source.cut_text("'>{label_start}").0.cut_last('<').1 else panic("a label has a tag")
  tag.cut_text("y='").1?.cut('\'').0.to_float() else panic("a label has a height")
}

test "a row's marks get a line of their own if they don't fit beside its details" {
  results = lines_of("t", steady([(10, 100.0), (10, 150.0), (10, 100.0)]))
  (change, drop) = each(("disk", 0.0), ("a much larger disk, ".repeat(9), 22.0))
  report = report_of(results, "11,bug 12,\n", "11,\"{change}\",\n")
  source = source_of("overview-001.svg", draw(report))
  expect source.contains(">known: bug 12, recovered in build 21</text>")
  expect height_of("known: ", source) == height_of("build 11, ", source) + drop
}

test "the first overview page opens with the twenty largest new slowdowns, and counts the rest" {
  count = each(1, 20, 21, 25)
  results = List.filled_by(count + 1, at => {
    lines_of("t/{at}", steady([(10 + at, 100.0), (10, 190.0 - F64(at))]))
  })

  pages = draw(report_of(results.join(""), "11,bug 12,\n"))
  card = source_of("overview-001.svg", pages).split_text("class='card'").get(1)
    else panic("there's a card")
  var expected: List<Text> = ["New slowdowns: {count}"]
  for at in 1..=min(count, 20) {
    details = "build {11 + at}, 100.0 to {190 - at}.0 ms, group {at + 1}"
    expected.append(["t/{at}", "+{90 - at}.0%", details, "new"])
    chart = "tests-00{at / 8 + 1}.svg"
    expect card.contains("href='./{chart}#test-{at + 1}'><title>t/{at}<")
    expect source_of(chart, pages).contains("id='test-{at + 1}'><title>t/{at}<")
  }

  if count > 20 {
    expected.push("and {count - 20} more, which the printed summary lists")
  }

  expect labels_of("card", [Page { name: "card", source: card }]) == expected
  expect pages.count(page => page.source.contains("ew slowdowns")) == 1
}

test "the overview says if no slowdown is new, but only with a known file" {
  results = lines_of("t", steady([(10, 100.0), (10, 150.0)]))
  expect source_of("overview-001.svg", draw(report_of(results, "11,bug 12,\n")))
    .contains(">No new slowdowns<")
  expect draw(report_of(results)).all(page => not page.source.contains("new"))
}

test "a watched test's heading gives its remarks, and says that it flips but not that it's steady" {
  results = [
    lines_of("t/a", steady([(20, 100.0), (1, 200.0), (1, 260.0)])),
    lines_of("t/b", steady([(20, 100.0), (20, 150.0), (1, 300.0), (1, 400.0)])),
    lines_of("t/c", with_flips(steady([(30, 100.0)]), 1.3, 1.0, 0)),
    lines_of("t/d", steady([(42, 100.0)])),
  ].join("")
  expect labels_of("tests", draw(report_of(results, ""))).filter(label => label.ends_with(" ms"))
    == [
      "slow since build 41; was at 150.0 ms",
      "no result since build 30; flips between two speeds, 100.0/130.0 ms",
      "slow since build 21, no result since build 22; was at 100.0 ms",
      "steady at 100.0 ms",
    ]
  expect draw(report_of(results)).all(page => not page.source.contains("since"))
}

// Returns each test's card, in order.
fn charts_of(pages: [Page]) -> List<Text> {
  pages
    .filter(page => page.name.starts_with("tests"))
    .flat_map(page => page.source.split_text("class='card'").list()[1..].map(card => "{card}"))
}

fn number_in(text: Str?) -> F64 { text?.to_float() else panic("that's not a number") }

// Returns the places that a card's paths of one class move or draw to, apart from relative ones.
fn points_of(class: Str, card: Str) -> List<(F64, F64)> {
  var points = List<(F64, F64)>(), x = 0.0, y = 0.0
  for rest in card.split_text("<path class='{class}'").list()[1..] {
    outline = rest.cut_text(" d='").1?.cut('\'').0 else panic("a path has an outline")
    operands = outline.split_in(letters).list()
    for at, command in outline.bytes.filter(byte => letters.has(byte)) {
      if command is not 'M' | 'L' | 'H' | 'V' { continue }
      (first, second) = operands[at + 1].cut(' ')
      if command == 'V' { y = number_in(first) } else { x = number_in(first) }
      if second is not none { y = number_in(second) }
      points.push((x, y))
    }
  }

  points
}

const letters = ascii_set_where(byte => byte.is_letter())

// Returns the center of each dot and ring, and the tip of each arrow. A ring is drawn from its top.
fn results_on(chart: Str) -> List<(F64, F64)> {
  card = chart.replace("class='strays' d=", "class='rings' d=")
  ["dots", "dots large", "strays"].flat_map(class => points_of(class, card))
    + points_of("rings", card).map(((x, top)) => (x, top + 2.5))
}

// Returns the left and right edges of a card's boxes of one class.
fn edges_of(class: Str, card: Str) -> List<(F64, F64)> {
  card.split_text("<rect class='{class}' x='").list()[1..].map(rest => {
    left = number_in(rest.cut('\'').0)
    (left, left + number_in(rest.cut_text("width='").1?.cut('\'').0))
  })
}

test "a chart since a build is that of the recent results alone, if they have the same levels" {
  recent = steady([(10, 100.0), (1, 900.0), (10, 100.0), (10, 110.0)])
  earlier = steady([(20, 5.0), (1, 900.0), (140, 5.0), (19, 100.0)])
  expect charts_of(draw(report_of(lines_of("b", earlier + recent), machines: new_disk, since: 181)))
    == charts_of(draw(report_of(lines_of("b", steady([(180, 0.0)]) + recent), machines: new_disk)))
}

test "the charts start at the earliest result if that's later than --since" {
  results = lines_of("b", steady([(5, 0.0), (10, 100.0), (10, 150.0)]))
  expect charts_of(draw(report_of(results, machines: new_disk, since: each(0, 6))))
    == charts_of(draw(report_of(results, machines: new_disk)))
}

test "a chart's scale leaves out a level's earlier noise" {
  speeds = noisy(steady([(60, 100.0)]), 5.0, 1) + noisy(steady([(100, 100.0)]), 0.3, 2)
  expect band_heights(
    source_of("tests-001.svg", draw(report_of(lines_of("t", speeds), since: 131)))
  ) is [heights] and heights.all(height => height > 90.0)
}

// The eight builds from 13 through 20 have 133 pixels each, from 96 to 1160.
test "the chart and the timeline start at --since, even in the gap of a suspect range" {
  pages = draw(
    report_of(
      lines_of("b", steady([(10, 100.0), (3, 0.0), (7, 150.0)])),
      machines: new_disk,
      since: 13,
    )
  )
  [chart] = charts_of(pages) else panic("there's one test")
  expect chart.contains(">+50.0% in builds 11-14<") and chart.contains(">machine change: new disk<")
  expect not chart.contains("build 12: new disk")
  expect edges_of("wash", chart) == [(96.0, 362.0)]
  expect points_of("level dashed", chart) == [(96.0, 216.0), (229.0, 141.0)]
  expect points_of("level", chart) == [(229.0, 141.0), (1160.0, 141.0)]
  expect edges_of("ink machine", source_of("overview-001.svg", pages))[0] == (226.5, 231.5)
}

test "each chart has just the results since a build, and nothing is drawn outside it" (seed: u32) {
  expect_inside_charts(seed)
}

test "a ring at the very top of the scale is centered on its chart" {
  expect_inside_charts(each(2072, 3354502053))
}

fn expect_inside_charts(seed: Int) {
  var rng = random.new(seed)
  speeds = [jumbled(rng.below(1 << 32)), interrupted(on_and_off(edit rng), edit rng)]
  hidden = rng.below(speeds[1].size)
  since = Build(build_at(hidden))
  for chart in charts_of(
    draw(
      report_of(
        lines_of("a", speeds[0], 9) + lines_of("b", speeds[1]),
        machines: new_disk,
        since: since,
      )
    )
  ) {
    own = speeds[if chart.contains("<title>a<") { 0 } else { 1 }]
    dots = results_on(chart)
    expect dots.size == own[min(hidden, own.size)..].count(ms => ms > 0.0)

    bottom = number_in(chart.cut_text("height='").1?.cut('\'').0) - 32.0
    lines = ["band", "level", "level dashed"].flat_map(class => points_of(class, chart))
    for (x, y) in dots + lines { expect 96.0 <= x <= 1160.0 and bottom - 150.0 <= y <= bottom }
    for (left, _) in edges_of("wash", chart) { expect left >= 96.0 }
    for (left, _) in edges_of("flag", chart) { expect left >= svg.left }
  }
}

test "a test whose level ends before --since keeps its chart, but isn't called steady" {
  results = [
    lines_of("t/a", steady([(20, 100.0)])),
    lines_of("t/b", steady([(20, 100.0), (1, 300.0)])),
    lines_of("t/c", with_flips(steady([(20, 100.0)]), 1.3, 1.0, 0)),
    lines_of("t/d", steady([(10, 100.0), (11, 150.0)])),
  ]
  pages = draw(report_of(results.join(""), since: 21))
  expect labels_of("tests", pages).filter(label => label.ends_with(" ms")) == [
    "flips between two speeds, 100.0/130.0 ms",
    "was at 100.0 ms",
    "was at 100.0 ms",
    "steady at 150.0 ms",
  ]
  expect charts_of(pages).map(chart => chart.contains(">no results<")) == [true, true, false, false]
  expect charts_of(pages).map(chart => chart.count("class='band'")) == [0, 0, 0, 1]
}

// Returns the summary's line for each shift in a group.
fn shift_lines(report: Report) -> List<Text> {
  summary.text(report)
    .split_text("\n\n")
    .filter(section => section.starts_with("Group"))
    .flat_map(section => section.lines()[1..].map(line => "{line}"))
    .sorted()
}

fn last_suspect(line: Str) -> Int {
  suspects = line.split(',').get(1) else panic("the suspects follow the name")
  suspects.replace("-", " ").words().last()?.to_int() else panic("they end with a build")
}

test "--since only removes shifts, and the rest keep their ranges, sizes, labels and marks" (
  seed: u32,
) {
  var rng = random.new(seed)
  whole = any_triaged(edit rng)
  latest = whole.tests.filter_map(each => each.samples.last()?.build).max() else return
  since = Build(rng.below(latest + 1))
  recent = Report.new(whole.tests, whole.triage?.rows, since)
  kept = shift_lines(whole).filter(line => last_suspect(line) >= since)
  expect shift_lines(recent) == kept and recent.tests.size == whole.tests.size
  expect recent.has_new_slowdowns() == kept.any(line => line.ends_with(", new"))
  expect_same_marks(recent)
}
