import random
import ./samples { one_of }

test "a change affects the tests that match its pattern, or all if it has none" {
  changes = read("build,change,tests\n5,new disk,linux/*\n9,new rack,\n")
  expect changes[0].affects("linux/json/parse") and not changes[0].affects("mac/json/parse")
  expect changes[1].affects(each("mac/json/parse", ".hidden"))
  expect read("build,change\n5,new disk\n")[0].affects("a/b")
}

test "a mistake is reported with its line" {
  row = each("soon,new disk,", "5,,", "5,new disk,[[:nothing:]]")
  expect read("build,change,tests\n{row}\n") fails sheet.Invalid { line: 2, .. }
}

// Each has a column's name, and its cell.
fn file_of(columns: [(Text, Text)], row_count: Int) -> Text {
  row = columns.map(column => column.1).join(",") + "\n"
  columns.map(column => column.0).join(",") + "\n" + row.repeat(row_count)
}

test "a file's pattern is obeyed or refused, however its header is written" (seed: u32) {
  var rng = random.new(seed), columns: List<(Text, Text)> = [("build", "5"), ("change", "new Mac")]
  (has_test, has_tests, row_count) = (rng.chance(0.5), rng.chance(0.5), rng.below(3))
  if has_test {
    columns.push((one_of(["test", "TEST", " Test ", "\"tEsT\""], edit rng), "win/*"))
  }

  if has_tests {
    columns.push((one_of(["tests", "TESTS", " Tests "], edit rng), "mac/*"))
  }

  for other in ["ticket", "tester", "latest"] {
    if rng.chance(0.3) { columns.push((other, "77")) }
  }

  rng.shuffle(edit columns)
  text = file_of(columns, row_count)
  if has_test and not has_tests {
    expect read(text) fails sheet.Invalid { line: 1, .. }
    return
  }

  changes = read(text)
  expect changes.size == row_count
  for change in changes {
    expect change.affects("mac/parse") and change.affects("linux/parse") == (not has_tests)
  }
}
