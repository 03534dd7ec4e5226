// The record of changes to the machines that run the tests.
import ./pattern
import ./sheet { BadRow, Build }

pub data Change {
  build: Build,  // This is the first build that ran on the changed machine.
  note: Text,
  tests: Text,  // This is a shell pattern for their names, in which * also matches slashes.
}

// Reads CSV with the columns build and change, and optionally tests.
pub fn read(text: Str) -> List<Change> {
  var changes = List<Change>()
  sheet.each_row(
    text,
    ["build", "change"],
    row => {
      build = sheet.build_of(row)
      note = sheet.cell(row, "change")
      if note.is_empty() { fail BadRow { problem: "the change has no description" } }
      changes.push(Change { build, note, tests: pattern.of(row) })
    },
    slips: [pattern.slip],
  )

  changes
}

pub fn Change.affects(self, test_name: Str) -> Bool { pattern.matches(@tests, test_name) }
