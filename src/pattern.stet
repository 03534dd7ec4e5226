// The optional column named tests, whose shell pattern says which tests a row is about.
import csv
import glob
import ./sheet { BadRow, Slip }

pub const slip = Slip { wrong: "test", right: "tests" }

// A row with no pattern is about every test.
pub fn of(row: csv.Reader) -> Text {
  written = (row.get("tests") else "").trim()
  tests = if written.is_empty() { "*" } else { written }
  _ = glob.fnmatch(tests, "", glob.Options {}) catch e {
    fail BadRow { problem: "the tests pattern is invalid: {e.kind.message}" }
  }

  tests
}

// A * also matches slashes.
pub fn matches(tests: Str, test_name: Str) -> Bool {
  glob.fnmatch(tests, test_name, glob.Options {}) catch _ { panic("the pattern was checked") }
}
