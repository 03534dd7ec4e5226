// The record of changes to the machines that run the tests.
import glob
import ./sheet { BadRow, Build, Slip }

pub data Change {
  build: Build,  // This is the first build that ran on the changed machine.
  note: Text,
  tests: Text,  // This is a shell pattern for their names, in which * also matches slashes.
}

// Reads CSV with the columns build and change, and optionally tests.
pub fn read(text: Str) -> List<Change> {
  var changes = List<Change>()
  sheet.each_row(
    text,
    ["build", "change"],
    row => {
      build = sheet.build_of(row)
      note = sheet.cell(row, "change")
      if note.is_empty() { fail BadRow { problem: "the change has no description" } }
      pattern = (row.get("tests") else "").trim()
      tests = if pattern.is_empty() { "*" } else { pattern }
      _ = glob.fnmatch(tests, "", glob.Options {}) catch e {
        fail BadRow { problem: "the tests pattern is invalid: {e.kind.message}" }
      }

      changes.push(Change { build, note, tests })
    },
    slips: [Slip { wrong: "test", right: "tests" }],
  )

  changes
}

pub fn Change.affects(self, test_name: Str) -> Bool {
  glob.fnmatch(@tests, test_name, glob.Options {}) catch _ { panic("the pattern was checked") }
}
