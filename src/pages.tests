import ./analysis
import ./history
import ./samples { noisy, rows, steady }

fn drawn(results: Str) -> List<Page> {
  draw(Report.new(history.read("build,test,ms\n{results}").map(each => analysis.analyze(each))))
}

fn source_of(name: Str, pages: [Page]) -> Text {
  pages.first_where(page => page.name == name)?.source else panic("there's no such page")
}

test "the pages have every test once, with the largest slowdown first" {
  results = List.filled_by(9, at => rows("t{at}", steady([(10, 100.0), (10, 110.0 + F64(at))])))
  pages = drawn(results.join(""))
  expect pages.all(page => is_page_name(page.name))
  expect source_of("tests-001.svg", pages).count("class='name'") == 8
  expect source_of("tests-001.svg", pages).contains(">1. t8<")
  expect source_of("tests-002.svg", pages).contains(">9. t0<")
}

test "every result is drawn, and a wild one doesn't flatten the chart" {
  var speeds = noisy(steady([(40, 100.0)]), 1.0, 1)
  speeds[7] = 5000.0
  source = source_of("tests-001.svg", drawn(rows("t", speeds) + "3,t,100.5\n"))
  expect source.count("h0") + source.count("a2.5") == 40
  expect source.contains("<title>build 7: 5000 ms</title>") and source.contains(">102<")
}

test "a name can't add markup" {
  source = source_of("tests-001.svg", drawn("1,<script>&\u{1},5\n"))
  expect source.contains("&lt;script&gt;&amp;\u{fffd}") and not source.contains("<script")
}

test "only the program's own names are taken for pages" {
  expect not is_page_name(
    each("tests-1.svg", "tests-000.svg", "tests-001.svg.bak", "tests-old.svg", "a.svg")
  )
}
