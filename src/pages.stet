// Lays the report out as SVG pages.
import ./report { Report }
import ./shift { Range }
import ./svg { Card }
import ./test_card

const tests_per_page = 8

pub data Page { name: Text, source: Text }

fn file_name(number: Int) -> Text { "tests-{number.zero_pad(3)}.svg" }

// Whether this is a name that `draw` gives to some page.
pub fn is_page_name(name: Str) -> Bool {
  name.strip_prefix("tests-")?.strip_suffix(".svg")?.parse_digits(10) is some(number)
    and number > 0
    and name == file_name(number)
}

pub fn draw(report: Report) -> List<Page> {
  across = svg.build_axis(all_builds(report))
  group_positions = report.group_positions()
  count = report.tests.size.ceil_div(tests_per_page)
  List.filled_by(count, index => {
    first = index * tests_per_page
    cards = List.filled_by(
      min(tests_per_page, report.tests.size - first),
      at => test_card.draw(report, first + at, group_positions, across),
    )
    subtitle = "Milliseconds by build, largest slowdowns first"
    source = svg.page(
      "Tests {first + 1} to {first + cards.size} of {report.tests.size}",
      subtitle,
      test_card.legend(560.0, 70.0),
      cards,
    )
    Page { name: file_name(index + 1), source }
  })
}

// Every chart covers the same builds, so that shifts which happened together line up.
fn all_builds(report: Report) -> Range {
  first = report.tests.filter_map(each => each.samples.first()?.build).min()
  last = report.tests.filter_map(each => each.samples.last()?.build).max()
  Range { first: first else 0, last: last else 0 }
}
