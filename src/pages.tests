import random
import ./outcomes { report_of }
import ./readback { labels_of, pages_of, source_of }
import ./samples { lines_of, steady }
import ./summary

// A test that gets `percent` slower at `build`.
data Planted { name: Text, build: Int, percent: Int }

fn Planted.lines(self) -> Text {
  // Milliseconds would rank these wrongly. Equal slowdowns have equal times, since each logarithm
  // is rounded to a millionth, which would otherwise break their tie.
  ms = F64(70 - @percent).powi(2)
  lines_of(@name, steady([(@build - 1, ms), (10, ms * F64(100 + @percent) / 100.0)]))
}

// Returns the groups, given the tests with the largest slowdown first.
fn by_build(ranked: [Planted]) -> List<List<Planted>> {
  ranked.group_by(each => each.build).values()
}

fn names_a_finding(label: Str) -> Bool {
  label.contains("t/") or label.contains("%") or label.starts_with("Group")
}

table Ms | text: Str {
  gap    | ""
  tiny   | "5e-324"
  coarse | "1"
  usual  | "100.0"
  near   | "100.4"
  slow   | "130.0"
  huge   | "1.79e308"
}

type Length = Int where 1 <= it <= 12

test "the pages have every test once, with the largest slowdown first" {
  results = List.filled_by(9, at => lines_of("t{at}", steady([(10, 100.0), (10, 110.0 + F64(at))])))
  pages = pages_of(results.join(""))
  expect pages.all(page => page_names.is_page_name(page.name))
  expect source_of("tests-001.svg", pages).count("class='name'") == 8
  expect source_of("tests-001.svg", pages).contains(">1. t8<")
  expect source_of("tests-002.svg", pages).contains(">9. t0<")
}

// There are enough tests and groups to fill several pages of each, and some slowdowns tie.
test "the pages and the summary put any slowdowns in order" (seed: u32) {
  var rng = random.new(seed)
  planted = List.filled_by(rng.between(1, 45), at => {
    Planted { name: "t/{at}", build: rng.between(11, 51), percent: rng.between(5, 60) }
  })

  report = report_of(planted.map(each => each.lines()).join(""))
  pages = draw(report)
  ranked = planted.sorted_by(each => (-each.percent, each.name[..]))
  var charts = List<Text>(), cards = List<Text>(), lines = List<Text>()
  for at, each in ranked {
    charts.append(["{at + 1}. {each.name}", "+{each.percent}.0% in build {each.build}"])
  }

  for at, group in by_build(ranked) {
    heading = "Group {at + 1}: build {group[0].build}"
    cards.push(heading)
    lines.push(heading)
    for each in group {
      cards.append([each.name, "+{each.percent}.0%"])
      lines.push("+{each.percent}.0%  {each.name}")
    }
  }

  expect labels_of("tests", pages).filter(label => names_a_finding(label)) == charts
  expect labels_of("overview", pages).filter(label => names_a_finding(label)) == cards
  expect summary.text(report)
      .lines()
      .filter(names_a_finding)
      .map(line => "{line.trim().cut(',').0}")
    == lines
  for page in pages {
    tops = page.source.split_text("<g transform='translate(0 ")
      .list()[1..]
      .map(rest => rest.cut(')').0.to_float() else panic("a card has a top"))
    for at in 1..tops.size { expect tops[at - 1] < tops[at] }
  }
}

test "every link leads to a page, and to a place on it" {
  results = List.filled_by(25, at => lines_of("t{at}", steady([(10 + at, 100.0), (10, 120.0)])))
  pages = pages_of(results.join(""))
  expect pages.size == 2 + 4
  for page in pages {
    for link in page.source.split_text("href='./").list()[1..] {
      (name, place) = link.cut('\'').0.cut('#')
      target = source_of(name, pages)
      if place is some(id) { expect target.contains("id='{id}'") }
    }
  }
}

// Each stay repeats one time, or alternates two. Builds run up to the largest number allowed.
test "any history can be charted" (stays: List<(Ms, Ms, Length, Bool)>, is_at_the_end: Bool) {
  cells = stays.flat_map(((first, second, length, alternates)) => {
    List.filled_by(length, at => if alternates and at % 2 == 1 { second } else { first })
  })

  var results = ""
  for at, cell in cells {
    results.add("{if is_at_the_end { Int.max_value() - at } else { at }},t,{cell.text}\n")
  }

  var pages = pages_of(results)
  measured = List.filled_by(cells.size, at => at).filter(at => cells[at] is not :gap)
  if measured.get(measured.size / 2) is some(middle) {
    pages.append(
      pages_of(results, since: if is_at_the_end { Int.max_value() - middle } else { middle })
    )
  }

  for page in pages {
    expect not page.source.contains("NaN") and not page.source.contains("inf")
  }
}
