test "a row has one build or a range, and is about every test unless it has a pattern" {
  expect read("Note,BUILD,tests,owner\n bug 12 , 11 ,mac/*,ann\n\"a, b\",4110-4115,,\nc,7-7,,\n")
    == [
      Row { builds: Range { first: 11, last: 11 }, note: "bug 12", tests: "mac/*" },
      Row { builds: Range { first: 4110, last: 4115 }, note: "a, b", tests: "*" },
      Row { builds: Range { first: 7, last: 7 }, note: "c", tests: "*" },
    ]
}

expect read("build,note\n").is_empty()

test "a build that's neither a number nor a forward range is a mistake" {
  build = each("", "soon", "-5", "5-", "-", "1-2-3", "5--6", "1.5", "6-5", "1-9223372036854775808")
  expect read("build,note\n1,fine\n{build},bug 12\n") fails sheet.Invalid { line: 3, .. }
}

test "a blank note or an invalid pattern is a mistake" {
  row = each("5,,", "5,  ,", "5,bug 12,[[:nothing:]]")
  expect read("build,note,tests\n{row}\n") fails sheet.Invalid { line: 2, .. }
}

test "the header needs build and note, and can't have test in place of tests" {
  header = each("", "build\n", "note\n", "build,change\n", "build,note,Test\n")
  expect read(header) fails sheet.Invalid { line: 1, .. }
  expect read("build,note,test,tests\n5,bug 12,passed,mac/*\n")[0].tests == "mac/*"
}
