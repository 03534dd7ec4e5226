// The record of slowdowns that the team already knows about.
import ./pattern
import ./sheet { BadRow }
import ./shift { Range }

pub data Row {
  builds: Range,
  note: Text,
  tests: Text,  // This is a shell pattern for their names.
}

// Reads CSV with the columns build and note, and optionally tests.
pub fn read(text: Str) -> List<Row> {
  var rows = List<Row>()
  sheet.each_row(
    text,
    ["build", "note"],
    row => {
      builds = parse_builds(sheet.cell(row, "build"))
      note = sheet.cell(row, "note")
      if note.is_empty() { fail BadRow { problem: "the note is blank" } }
      rows.push(Row { builds, note, tests: pattern.of(row) })
    },
    slips: [pattern.slip],
  )

  rows
}

fn parse_builds(text: Str) -> Range {
  (start, end) = text.cut('-')
  (some(first), some(last)) = (sheet.parse_build(start), sheet.parse_build(end else start))
    else fail BadRow {
      problem: "the build has to be a whole number or a range like 4110-4115, not \"{text}\"",
    }

  if first > last { fail BadRow { problem: "the range {text} runs backward" } }
  Range { first, last }
}

// Whether the row is about a slowdown of this test, with these suspects.
pub fn Row.covers(self, test_name: Str, suspects: Range) -> Bool {
  @builds.first <= suspects.last
    and suspects.first <= @builds.last
    and pattern.matches(@tests, test_name)
}
