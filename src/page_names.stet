// Names the pages, and links them to each other.
import markup

pub table Series | per_page: Int {
  overview       | 20
  tests          | 8
}

// Pages count from 0, and their files from 1.
pub fn Series.file_name(self, page: Int) -> Text { "{@name}-{(page + 1).zero_pad(3)}.svg" }

// Whether this is a name that the program gives to some page.
pub fn is_page_name(name: Str) -> Bool {
  (prefix, some(rest)) = name.cut('-') else return false
  series = Series.from_name(prefix) else return false
  number = rest.trim_suffix(".svg").parse_digits(10) else return false
  Int.of(number) is some(count) and count > 0 and name == series.file_name(count - 1)
}

pub fn Series.link(self, page: Int, contents: Html) -> Html {
  "<a href='./{@file_name(page)}'>{contents}</a>"
}

pub fn link_to_test(rank: Size, contents: Html) -> Html {
  "<a href='./{Series.tests.file_name(rank / Series.tests.per_page)}#test-{rank + 1}'>{contents}</a>"
}

pub fn link_to_group(position: Size, contents: Html) -> Html {
  file = Series.overview.file_name(position / Series.overview.per_page)
  "<a href='./{file}#group-{position + 1}'>{contents}</a>"
}

test "only the program's own names are taken for pages" {
  expect is_page_name(each("tests-001.svg", "overview-1234.svg"))
  expect not is_page_name(
    each("tests-1.svg", "tests-000.svg", "tests-001.svg.bak", "tests-old.svg", "a.svg", "a-001.svg")
  )
}
