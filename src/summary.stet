// The report as plain text.
import printf
import ./group { Finding }
import ./report { Report }
import ./watch { Remarks }
import ./words

pub fn text(report: Report) -> Text {
  var lines: List<Text> = [words.totals(report)]
  if report.triage is some(triage) { lines.append(new_section(triage.new_slowdowns, report)) }
  for index, group in report.groups {
    lines.append(["", "Group {index + 1}: {words.builds(group.builds)}"])
    for member in group.members {
      lines.push(shift_line(member, report, words.marks(report.marks_of(member))))
    }
  }

  flipping = report.tests.filter_map(each => {
    latest = try each.flipping_now()
    "  {each.history.name}, {words.speeds(latest)} ms"
  })

  unfitted = report.tests.filter_map(each => if each.levels.is_empty() {
    "  {each.history.name}"
  } else {
    none
  })

  add_section(edit lines, "Tests that flip between two speeds:", flipping)
  add_section(edit lines, "Tests with too few steady results to judge:", unfitted)
  if report.triage is some(triage) {
    add_section(edit lines, "Tests to watch:", watched(triage.remarks, report))
    unmatched = triage.unmatched.map(row => "  {words.builds(row.builds)}, {row.tests}, {row.note}")
    add_section(edit lines, "Known rows that match no slowdown:", unmatched)
  }

  lines.map(line => printf.replace_control_chars(line) + "\n").join("")
}

fn new_section(slowdowns: [Finding], report: Report) -> List<Text> {
  var lines: List<Text> = ["", "New slowdowns: {slowdowns.size}"]
  for found in slowdowns {
    lines.push(shift_line(found, report, ["group {report.group_of(found) + 1}"]))
  }

  lines
}

fn watched(remarks: [Remarks], report: Report) -> List<Text> {
  ranks = List.filled_by(report.tests.size, rank => rank)
  ranks.sorted_by(rank => report.tests[rank].history.name[..]).filter_map(rank => {
    said = try words.remarks(remarks[rank])
    "  {report.tests[rank].history.name}, {said}"
  })
}

fn shift_line(finding: Finding, report: Report, ending: [Text]) -> Text {
  shift = finding.shift
  var parts: List<Text> = [
    report.tests[finding.rank].history.name,
    words.builds(shift.suspects),
    words.from_and_to(shift),
  ]
  if words.flip_change(shift) is some(note) { parts.push(note) }
  if words.machine_label(finding, report) is some(label) { parts.push(label) }
  parts.extend(ending)
  "{words.change(shift.change).pad_start(8)}  {parts.join(", ")}"
}

fn add_section(edit lines: List<Text>, heading: Str, items: [Text]) {
  if items.is_empty() { return }
  lines.append(["", heading])
  lines.extend(items)
}
