// The summary and the pages have to agree with each other, with any of the options.
import random
import ./outcomes { report_of }
import ./pages { Page, draw }
import ./readback { labels_of, pages_of, source_of }
import ./report { Report }
import ./samples { build_at, jumbled, lines_of, on_and_off, one_of, steady }
import ./sheet { Build }
import ./summary

fn is_mark(label: Str) -> Bool {
  label == "new" or label.starts_with("known: ") or label.starts_with("recovered in ")
}

// Returns the marks that end a line of the summary.
fn marks_in(line: Str) -> Text? {
  start = try (line.find_bytes(", known: ")
    else line.find_bytes(", recovered in ")
    else line.find_bytes(", new"))
  "{line[start + 2..]}"
}

// Returns the marks among the labels, each after its test's name and its shift's size and suspects.
fn marks_on_charts(pages: [Page]) -> List<Text> {
  var found = List<Text>(), name = "", headline = ""
  for label in labels_of("tests", pages) {
    if label.contains("t/") {
      name = label.cut(' ').1 else panic("a name follows its rank")
    }

    if label.contains(" in build") and not is_mark(label) { headline = label }
    if is_mark(label) { found.push("{name} {headline}: {label}") }
  }

  found.sorted()
}

// Returns the marks on the groups' rows, in the form of `marks_on_charts`. A row starts with a
// name, a size and the suspects.
fn marks_on_rows(pages: [Page]) -> List<Text> {
  labels = labels_of("overview", pages)
  var found = List<Text>(), row = ""
  for at in (labels.find_where(label => label.starts_with("Group")) else labels.size)..labels.size {
    if labels[at].starts_with("t/") {
      row = "{labels[at]} {labels[at + 1]} in {labels[at + 2].cut(',').0}"
    }

    if is_mark(labels[at]) { found.push("{row}: {labels[at]}") }
  }

  found.sorted()
}

// Any of the histories will do, but no group has more shifts than the overview lists.
fn random_report(edit rng: random.Rng) -> Report {
  results = List.filled_by(rng.between(1, 8), at => {
    stays = List.filled_by(6, _ => (rng.between(8, 12), one_of([100.0, 101.0, 150.0], edit rng)))
    lines_of("t/{at}", if rng.chance(0.3) { jumbled(rng.below(1 << 32)) } else { steady(stays) })
  })

  known_rows = List.filled_by(rng.below(6), _ => {
    first = build_at(rng.below(60))
    "{first}-{first + rng.below(12)},bug {rng.below(3)},{one_of(["", "t/[0-3]"], edit rng)}\n"
  })

  report_of(
    results.join(""),
    known_rows.join(""),
    "{build_at(rng.below(60))},disk,\n{build_at(rng.below(60))},rack,t/1\n",
  )
}

fn expect_same_marks(report: Report) {
  printed = summary.text(report).lines().filter_map(line => {
    marks = try marks_in(line)
    [size, name, ..] = line.words().list() else panic("a line starts with a size and a name")
    suspects = line.split(',').get(1) else panic("the suspects follow the name")
    "{name.trim_suffix(",")} {size} in{suspects}: {marks}"
  })

  pages = draw(report)
  expect marks_on_charts(pages) == printed.sorted() and marks_on_rows(pages) == printed.sorted()
  expect summary.text(report)
    .contains("\nNew slowdowns: {printed.count(line => line.ends_with(": new"))}\n")
}

// Returns the summary's line for each shift in a group.
fn shift_lines(report: Report) -> List<Text> {
  summary.text(report)
    .split_text("\n\n")
    .filter(section => section.starts_with("Group"))
    .flat_map(section => section.lines()[1..].map(line => "{line}"))
    .sorted()
}

fn last_suspect(line: Str) -> Int {
  suspects = line.split(',').get(1) else panic("the suspects follow the name")
  suspects.replace("-", " ").words().last()?.to_int() else panic("they end with a build")
}

test "the summary lists a test as flipping exactly when its chart's heading says so" (seed: u32) {
  var rng = random.new(seed)
  results = List.filled_by(rng.between(1, 4), at => {
    lines_of(
      "t/{at}",
      if rng.chance(0.2) { jumbled(rng.below(1 << 32)) } else { on_and_off(edit rng) },
    )
  })

  report = report_of(results.join(""))

  // A heading is two labels: the rank and name, and then the status.
  labels = labels_of("tests", draw(report))
  var listed = ""
  for at, label in labels {
    speeds = label.cut_text("flips between two speeds, ").1 else continue
    name = labels[at - 1].cut(' ').1 else panic("a name follows its rank")
    listed.add("  {name}, {speeds}\n")
  }

  text = summary.text(report)
  section = text.cut_text("Tests that flip between two speeds:\n").1
  expect (section is none) == listed.is_empty()
  if section is some(rest) { expect rest.cut_text("\nTests with").0 == listed }
}

test "a chart's labels have their marks, and only a long note is shortened" {
  results = lines_of("t", steady([(10, 100.0), (10, 150.0), (10, 100.0), (10, 120.0)]))
  note = "<start> {"and so on ".repeat(50)}end"
  pages = pages_of(results, "11,{note},\n")
  expect labels_of("tests", pages).filter(is_mark) is [last, first]
    and last == "new"
    and first.starts_with("known: &lt;start&gt; and so on")
    and first.ends_with("on end, recovered in build 21")
    and first.size < 120
  expect source_of("tests-001.svg", pages).contains("and so on ".repeat(50))
}

test "the summary, the charts and the overview agree on every mark" (seed: u32) {
  var rng = random.new(seed)
  expect_same_marks(random_report(edit rng))
}

test "--known only adds to the summary" (seed: u32) {
  var rng = random.new(seed)
  report = random_report(edit rng)
  added = ["New slowdowns", "Tests to watch", "Known rows"]
  var kept = List<Text>()
  for section in summary.text(report).split_text("\n\n") {
    if added.any(heading => section.starts_with(heading)) { continue }
    lines = section.lines().map(line => {
      if marks_in(line) is some(marks) { "{line.trim_suffix(", {marks}")}" } else { "{line}" }
    })

    kept.push(lines.join("\n"))
  }

  expect kept.join("\n\n") + "\n" == summary.text(Report.new(report.tests))
}

test "--since only removes shifts, and the rest keep their ranges, sizes, labels and marks" (
  seed: u32,
) {
  var rng = random.new(seed)
  whole = random_report(edit rng)
  latest = whole.tests.filter_map(each => each.samples.last()?.build).max() else return
  since = Build(rng.below(latest + 1))
  recent = Report.new(whole.tests, whole.triage?.rows, since)
  kept = shift_lines(whole).filter(line => last_suspect(line) >= since)
  expect shift_lines(recent) == kept and recent.tests.size == whole.tests.size
  expect recent.has_new_slowdowns() == kept.any(line => line.ends_with(", new"))
  expect_same_marks(recent)
}
