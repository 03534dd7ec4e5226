// Reads the CSV files that the program is given.
import csv

// A mistake in an input file.
pub data Invalid { line: Int, problem: Text }

// A mistake in the row that's being read.
pub data BadRow { problem: Text }

pub type Build = Int where it >= 0

// A likely wrong name for an optional column. It's only ignored if the right one is there too.
pub data Slip { wrong: Text, right: Text }

// Passes each row to `handle`. The header has to name all of `columns`, in any order and any case.
pub fn each_row(
  text: Str,
  columns: [Str],
  handle: fn(csv.Reader) fails BadRow,
  slips: [Slip] = [],
) {
  {
    var reader = csv.named_reader(text, ',')
    reader.rename_columns(name => name.trim().lower_ascii())
    for slip in slips {
      if reader.names.has(slip.wrong) and not reader.names.has(slip.right) {
        fail Invalid { line: 1, problem: "the column {slip.wrong} has to be named {slip.right}" }
      }
    }

    for column in columns {
      if not reader.names.any(name => name == column) {
        fail Invalid { line: 1, problem: "the header has no column named {column}" }
      }
    }

    while reader.next() {
      handle(reader) catch e { fail Invalid { line: reader.line, problem: e.problem } }
    }
  } catch csv.ParseError(e) {
    fail Invalid { line: e.line, problem: "{e.kind.message()}" }
  }
}

// Returns a cell of a column that was named to `each_row`.
pub fn cell(row: csv.Reader, column: Str) -> Str {
  from row

  (row.get(column) else panic("the header was checked")).trim()
}

pub fn build_of(row: csv.Reader) -> Build {
  digits = cell(row, "build")
  parse_build(digits)
    else fail BadRow { problem: "the build has to be a whole number from 0 up, not \"{digits}\"" }
}

pub fn parse_build(digits: Str) -> Build? { Build.of(try digits.parse_digits(10)) }
