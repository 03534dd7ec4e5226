// Draws one test's card: its name, its plot, and a flag for each shift.
import markup
import ./analysis { Analysis }
import ./axis { BuildAxis }
import ./flags
import ./group { Finding }
import ./plot
import ./report { Report }
import ./svg { Card, px }
import ./words

const plot_height = 150.0

pub fn draw(report: Report, rank: Size, across: BuildAxis) -> Card {
  analysis = report.tests[rank]
  labels = analysis.shifts.map(shift => label(Finding { rank, shift }, report))
  arranged = flags.arrange(labels, across)
  lanes = arranged.map(flag => flag.end_lane).max() else 0
  top = 42.0 + F64(lanes) * flags.lane_height
  bottom = top + plot_height
  remarks = if report.triage is some(triage) { words.remarks(triage.remarks[rank]) } else { none }
  var parts: List<Html> = [
    heading(analysis, rank, remarks, across),
    machine_marks(analysis, across, top, bottom),
  ]
  parts.append(arranged.map(flag => flag.draw_range(across, top, bottom)))
  parts.push(plot.draw(analysis, across, top, bottom))
  parts.append(arranged.map(flag => flag.draw_label(top)))
  Card { height: bottom + 32.0, contents: Html.join(parts) }
}

fn label(finding: Finding, report: Report) -> flags.Label {
  shift = finding.shift
  position = report.group_of(finding)
  companions = report.groups[position].members.size - 1
  var details = "group {position + 1}"
  if companions > 0 {
    details.add(" with {companions.with_noun("other", "others")}")
  }

  if words.flip_change(shift) is some(note) { details.add(", {note}") }
  flags.Label {
    shift,
    details,
    machine_label: words.machine_label(finding, report),
    marks: report.marks_of(finding),
  }
}

// Marks every change to this test's machine, whether or not it made a difference.
fn machine_marks(analysis: Analysis, across: BuildAxis, top: F64, bottom: F64) -> Html {
  var marks = List<Html>()
  for change in analysis.machine_changes {
    if not across.builds.has(change.build) { continue }
    x = px(across.middle_of(change.build))
    line = svg.path("line dashed faint", "M{x} {px(top)}V{px(bottom)}")
    diamond = svg.path("ink", "M{x} {px(bottom - 4.0)}l4 4l-4 4l-4 -4Z")
    marks.push(
      "<g class='machine'><title>build {change.build}: {change.note}</title>{line}{diamond}</g>"
    )
  }

  Html.join(marks)
}

// Explains the marks, in a row that starts at `start`.
pub fn legend(start: F64, y: F64) -> Html {
  entries: List<(Str, Html)> = [
    ("result", svg.path("dots", "M10 0h0")),
    ("stray", svg.path("strays", "M10 -2.5a2.5 2.5 0 1 0 .1 0")),
    ("off the scale", svg.path("strays", "M10 -4l4 7h-8Z")),
    (
      "level and noise band",
      Html.join([svg.path("band", "M0 -6h14v12H0Z"), svg.path("level", "M0 0h14")]),
    ),
    ("suspect builds", svg.path("slower wash", "M4 -6h10v12H4Z")),
    ("machine change", svg.path("machine ink", "M10 -4l4 4l-4 4l-4 -4Z")),
  ]
  var parts = List<Html>(), x = start
  for (name, mark) in entries {
    parts.push(
      "<g transform='translate({px(x)} {px(y - 4.0)})'>{mark}{svg.text(20.0, 4.0, "muted", name)}</g>"
    )
    x += 36.0 + svg.text_width(name)
  }

  Html.join(parts)
}

// `remarks` is none unless the test is watched.
fn heading(analysis: Analysis, rank: Size, remarks: Text?, across: BuildAxis) -> Html {
  name = analysis.history.name
  said = status(analysis, remarks, across)
  (class, room) = if remarks is none {
    ("muted end", 480.0)
  } else {
    // The name gives way to the remarks. Both are in wider type than the usual.
    ("strong end", min((svg.right - svg.left - 1.07 * svg.text_width(said) - 60.0) / 1.4, 480.0))
  }

  title = svg.text(svg.left, 27.0, "name", "{rank + 1}. {svg.shorten(name, room)}")
  "<g id='test-{rank + 1}'><title>{name}</title>{title}</g>{svg.text(svg.right, 27.0, class, said)}"
}

fn status(analysis: Analysis, remarks: Text?, across: BuildAxis) -> Text {
  latest = analysis.levels.last() else return "too few steady results to judge"
  speeds = "{words.speeds(latest)} ms"
  last_member = analysis.samples[latest.ends(analysis.samples).1]
  is_past = remarks is not none or last_member.build < across.builds.first
  lead = if remarks is some(said) { "{said}; " } else { "" }
  now = if remarks is none and not analysis.shifts.is_empty() { "now " } else { "" }
  if analysis.flipping_now() is not none {
    "{lead}{now}flips between two speeds, {speeds}"
  } else if is_past {
    "{lead}was at {speeds}"
  } else {
    "{now}steady at {speeds}"
  }
}
