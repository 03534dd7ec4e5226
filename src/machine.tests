test "a change affects the tests that match its pattern, or all if it has none" {
  changes = read("build,change,tests\n5,new disk,linux/*\n9,new rack,\n")
  expect changes[0].affects("linux/json/parse") and not changes[0].affects("mac/json/parse")
  expect changes[1].affects(each("mac/json/parse", ".hidden"))
  expect read("build,change\n5,new disk\n")[0].affects("a/b")
}

test "a mistake is reported with its line" {
  row = each("soon,new disk,", "5,,", "5,new disk,[[:nothing:]]")
  expect read("build,change,tests\n{row}\n") fails sheet.Invalid { line: 2, .. }
}
