// Lays the report out as SVG pages.
import markup
import ./overview
import ./page_names { Series }
import ./report { Report }
import ./shift { Range }
import ./svg
import ./test_card
import ./words

pub data Page { name: Text, source: Text }

pub fn draw(report: Report) -> List<Page> {
  across = svg.build_axis(shown_builds(report))
  var pages = List<Page>()
  for page, positions in paginate(:overview, report) {
    var cards = List<svg.Card>()
    if page == 0 and report.triage is some(triage) {
      cards.push(overview.new_card(report, triage.new_slowdowns))
    }

    if page == 0 { cards.push(overview.timeline(report, across)) }
    cards.append(positions.map(at => overview.group_card(report, at)))
    source =
      svg.page("Benchmark steps", words.totals(report), navigation(page, :overview, report), cards)
    pages.push(Page { name: Series.overview.file_name(page), source })
  }

  for page, ranks in paginate(:tests, report) {
    cards = ranks.map(rank => test_card.draw(report, rank, across))
    title = "Tests {ranks[0] + 1} to {ranks[0] + ranks.size} of {report.tests.size}"
    extras = Html.join([navigation(page, :tests, report), test_card.legend(560.0, 70.0)])
    source = svg.page(title, "Milliseconds by build, largest slowdowns first", extras, cards)
    pages.push(Page { name: Series.tests.file_name(page), source })
  }

  pages
}

fn item_count(series: Series, report: Report) -> Size {
  match series {
    :overview => report.groups.size
    :tests => report.tests.size
  }
}

// There's an overview even if nothing shifted.
fn page_count(series: Series, report: Report) -> Int {
  full = item_count(series, report).ceil_div(series.per_page)
  if series is :overview { max(full, 1) } else { full }
}

// Returns the positions in the report of each page's groups or tests.
fn paginate(series: Series, report: Report) -> List<List<Size>> {
  // Taken in turn, the pages have each of them once, in the report's order.
  claim result.size == page_count(series, report)
  claim counts_up(result.flat_map(page => page), item_count(series, report))

  count = item_count(series, report)
  var pages = List<List<Size>>()
  for page in 0..page_count(series, report) {
    invariant counts_up(pages.flat_map(each => each), min(page * series.per_page, count))

    first = page * series.per_page
    pages.push(List.filled_by(min(series.per_page, count - first), at => Size(first + at)))
  }

  pages
}

spec fn counts_up(positions: [Size], count: Int) -> Bool {
  positions.size == count and every at, position in positions { position == at }
}

// Links to the neighboring pages, and to the start of the other series.
fn navigation(page: Int, series: Series, report: Report) -> Html {
  (other, other_name) = if series is :overview {
    (Series.tests, "Charts")
  } else {
    (Series.overview, "Overview")
  }

  count = page_count(series, report)
  var links = List<Html>()
  if page_count(other, report) > 0 {
    links.push(other.link(0, svg.text(1176.0, 38.0, "link end", other_name)))
  }

  if count > 1 {
    links.push(svg.text(990.0, 38.0, "muted middle", "page {page + 1} of {count}"))
  }

  if page > 0 {
    links.push(series.link(page - 1, svg.text(930.0, 38.0, "link end", "‹ Previous")))
  }

  if page + 1 < count {
    links.push(series.link(page + 1, svg.text(1050.0, 38.0, "link", "Next ›")))
  }

  Html.join(links)
}

// Every chart covers the same builds, so that shifts which happened together line up.
fn shown_builds(report: Report) -> Range {
  require if report.since is some(start) {
    report.tests.any(each => each.samples.last() is some(last) and last.build >= start)
  }

  first = report.tests.filter_map(each => each.samples.first()?.build).min()
  last = report.tests.filter_map(each => each.samples.last()?.build).max()
  Range { first: max(first else 0, report.since else 0), last: last else 0 }
}
