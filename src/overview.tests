import ./outcomes { report_of }
import ./pages { Page, draw }
import ./readback { height_of, labels_of, pages_of, source_of }
import ./samples { lines_of, new_disk, steady }

test "the overview lists each group, and says when there's none" {
  source = source_of(
    "overview-001.svg",
    pages_of(lines_of("b", steady([(11, 100.0), (21, 110.0)])), machines: new_disk),
  )
  expect source.contains(">Group 1: build 12<") and source.contains(">+10.0%<")
  expect source.contains(">build 12, 100.0 to 110.0 ms, machine change: new disk<")
  expect pages_of("") is [only] and only.source.contains("No lasting shifts were found")
}

test "a row's marks get a line of their own if they don't fit beside its details" {
  results = lines_of("t", steady([(10, 100.0), (10, 150.0), (10, 100.0)]))
  (change, drop) = each(("disk", 0.0), ("a much larger disk, ".repeat(9), 22.0))
  report = report_of(results, "11,bug 12,\n", "11,\"{change}\",\n")
  source = source_of("overview-001.svg", draw(report))
  expect source.contains(">known: bug 12, recovered in build 21</text>")
  expect height_of("known: ", source) == height_of("build 11, ", source) + drop
}

test "the first overview page opens with the twenty largest new slowdowns, and counts the rest" {
  count = each(1, 20, 21, 25)
  results = List.filled_by(count + 1, at => {
    lines_of("t/{at}", steady([(10 + at, 100.0), (10, 190.0 - F64(at))]))
  })

  pages = pages_of(results.join(""), "11,bug 12,\n")
  card = source_of("overview-001.svg", pages).split_text("class='card'").get(1)
    else panic("there's a card")
  var expected: List<Text> = ["New slowdowns: {count}"]
  for at in 1..=min(count, 20) {
    details = "build {11 + at}, 100.0 to {190 - at}.0 ms, group {at + 1}"
    expected.append(["t/{at}", "+{90 - at}.0%", details, "new"])
    chart = "tests-00{at / 8 + 1}.svg"
    expect card.contains("href='./{chart}#test-{at + 1}'><title>t/{at}<")
    expect source_of(chart, pages).contains("id='test-{at + 1}'><title>t/{at}<")
  }

  if count > 20 {
    expected.push("and {count - 20} more, which the printed summary lists")
  }

  expect labels_of("card", [Page { name: "card", source: card }]) == expected
  expect pages.count(page => page.source.contains("ew slowdowns")) == 1
}

test "the overview says if no slowdown is new, but only with a known file" {
  results = lines_of("t", steady([(10, 100.0), (10, 150.0)]))
  expect source_of("overview-001.svg", pages_of(results, "11,bug 12,\n"))
    .contains(">No new slowdowns<")
  expect pages_of(results).all(page => not page.source.contains("new"))
}
