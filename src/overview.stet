// Draws the groups of shifts: all of them on a timeline, and each on a card.
import markup
import ./axis { BuildAxis }
import ./group { Finding, Group }
import ./marks { Marks }
import ./page_names
import ./report { Report }
import ./svg { Card, px }
import ./tags
import ./times
import ./words

const listed_members = 8
const listed_new = 20
const row_height = 22.0
const tallest_bar = 56.0

// Each group has a bar that goes up for its slowdowns, and down for its speedups.
pub fn timeline(report: Report, across: BuildAxis) -> Card {
  heading = svg.text(svg.left, 27.0, "name", "When tests shifted")
  most = report.groups.map(each => max(slowdowns(each), each.members.size - slowdowns(each))).max()
    else return Card {
      height: 44.0,
      contents: svg.text(svg.left, 27.0, "name", "No lasting shifts were found"),
    }

  middle = 60.0 + tallest_bar
  bottom = middle + tallest_bar + 4.0
  var parts: List<Html> = [
    heading,
    svg.text(svg.right, 27.0, "muted end", "the tallest bar is {most.with_noun("test", "tests")}"),
    svg.build_grid(across, 44.0, bottom),
    svg.path("baseline", "M{px(across.left)} {px(middle)}H{px(across.right)}"),
    svg.text(across.left - 8.0, middle - 20.0, "muted end", "slower"),
    svg.text(across.left - 8.0, middle + 28.0, "muted end", "faster"),
  ]
  var numbered = List<F64>()
  for position, each in report.groups {
    x = across.center(each.builds)
    top = middle - bar_height(slowdowns(each), most)
    foot = middle + bar_height(each.members.size - slowdowns(each), most)
    is_machine = each.members.all(member => words.machine_label(member, report) is not none)
    var marks: List<Html> = [
      svg.box("ink {svg.color(1, is_machine)}", x - 2.5, top, x + 2.5, middle),
      svg.box("ink {svg.color(-1, is_machine)}", x - 2.5, middle, x + 2.5, foot),
    ]

    // Where numbers would collide, the more urgent group keeps its own.
    if numbered.all(other => (other - x).abs() > 24.0) {
      numbered.push(x)
      marks.push(svg.text(x, top - 5.0, "strong middle", "{position + 1}"))
    }

    hint = "Group {position + 1}: {words.builds(each.builds)}, {each.members.size.with_noun("test", "tests")}"
    parts.push(page_names.link_to_group(position, "<title>{hint}</title>{marks}"))
  }

  Card { height: bottom + 32.0, contents: Html.join(parts) }
}

fn slowdowns(each: Group) -> Int { each.members.count(member => member.shift.change > 0) }

// A lone shift stays visible beside a group of hundreds.
fn bar_height(count: Int, most: Int) -> F64 {
  if count == 0 { 0.0 } else { max(tallest_bar * F64(count) / F64(most), 3.0) }
}

pub fn group_card(report: Report, position: Size) -> Card {
  shown = report.groups[position]
  heading = svg.text(svg.left, 27.0, "name", "Group {position + 1}: {words.builds(shown.builds)}")
  counts = "{slowdowns(shown)} slower, {shown.members.size - slowdowns(shown)} faster"
  header = Html.join([
    "<g id='group-{position + 1}'>{heading}</g>",
    svg.text(svg.right, 27.0, "muted end", counts),
  ])
  list_card(header, shown.members, listed_members, report, _ => none)
}

// Lists the largest new slowdowns, each with its group's number.
pub fn new_card(report: Report, new_slowdowns: [Finding]) -> Card {
  title = if new_slowdowns.is_empty() {
    "No new slowdowns"
  } else {
    "New slowdowns: {new_slowdowns.size}"
  }

  list_card(svg.text(svg.left, 27.0, "name", title), new_slowdowns, listed_new, report, found => {
    "group {report.group_of(found) + 1}"
  })
}

// Gives a row to each of the first `most`, and counts the rest.
fn list_card(
  header: Html,
  members: [Finding],
  most: Size,
  report: Report,
  ending: fn(Finding) -> Text?,
) -> Card {
  var parts: List<Html> = [header], y = 30.0
  for member in members.first_items(most) {
    y += row_height
    parts.push(member_row(member, report, ending(member), edit y))
  }

  if members.size > most {
    y += row_height
    rest = "and {members.size - most} more, which the printed summary lists"
    parts.push(svg.text(svg.left, y, "muted", rest))
  }

  Card { height: y + 16.0, contents: Html.join(parts) }
}

// Moves `y` down if the marks need a line of their own.
fn member_row(member: Finding, report: Report, ending: Text?, edit y: F64) -> Html {
  name = report.tests[member.rank].history.name
  shift = member.shift
  machine = words.machine_label(member, report)
  color = svg.color(shift.change, machine is not none)

  // A doubling fills the bar's column.
  length = (120.0 * F64(shift.change.abs()) / F64(times.log_of(2.0))).clamp(1.0, 120.0)
  var details = "{words.builds(shift.suspects)}, {words.from_and_to(shift)}"
  if words.flip_change(shift) is some(note) { details.add(", {note}") }
  if machine is some(label) {
    // The start of the label stays, however little room there is.
    details.add(", {svg.shorten(label, max(svg.right - 580.0 - svg.text_width(details), 220.0))}")
  }

  if ending is some(last) { details.add(", {last}") }
  link = svg.text(svg.left, y, "link", svg.shorten(name, 330.0))
  row = Html.join([
    page_names.link_to_test(member.rank, "<title>{name}</title>{link}"),
    svg.text(430.0, y, "ink strong end {color}", words.change(shift.change)),
    svg.box("ink {color}", 438.0, y - 9.0, 438.0 + length, y),
    svg.text(570.0, y, "muted", details),
  ])

  given = report.marks_of(member)
  if given == Marks {} { return row }
  top = y - 14.0
  if 580.0 + svg.text_width(details) + tags.width(given) > svg.right { y += row_height }
  tint: Html = if given.is_new {
    svg.box("wash slower", svg.left - 6.0, top, svg.right + 6.0, y + 6.0)
  } else {
    ""
  }

  Html.join([tint, row, tags.draw(given, svg.right, y)])
}
