import ./times

fn builds_and_ms(points: [Point]) -> List<(Int, F64)> {
  points.map(point => (Int(point.build), times.value_of(point.time).round()))
}

test "rows and columns may come in any order" {
  histories = read("MS, Test ,bot,build\n30,b,x,7\n 20 ,a,x,9\n10,a,x,2\n")
  expect histories.map(history => history.name) == ["a", "b"]
  expect builds_and_ms(histories[0].points) == [(2, 10.0), (9, 20.0)]
}

test "a blank, 0 or NaN is a gap, and a test with only gaps is kept" {
  histories = read("build,test,ms\n1,a,\n2,a,0\n3,a,NaN\n4,a,5\n1,b,\n")
  expect builds_and_ms(histories[0].points) == [(4, 5.0)]
  expect histories[1].points.is_empty()
}

test "NaN is a gap with one sign or none, in any letter case" {
  ms = "{each("", "-", "+", " -")}{each("n", "N")}{each("a", "A")}{each("n", "N")}"
  expect builds_and_ms(read("build,test,ms\n1,a,{ms}\n2,a,5\n")[0].points) == [(2, 5.0)]
}

test "a sign makes a gap of nothing else" {
  ms = "{each("", "-", "+")}{each("inf", "INF", "Infinity", "-5", "-", "--nan", "+-nan", "nan1")}"
  expect read("build,test,ms\n1,a,{ms}\n") fails sheet.Invalid { line: 2, .. }
}

test "a build that was run several times counts once, by its median" {
  history = read("build,test,ms\n1,a,900\n2,a,12\n1,a,10\n1,a,11\n")[0]
  expect history.results.size == 4
  expect builds_and_ms(history.points) == [(1, 11.0), (2, 12.0)]
}

test "the timer's tick comes from the digits that were written" {
  expect tick_of("12.30") == log_of(12.31 / 12.30)
  expect tick_of("1.5e3") == log_of(1600.0 / 1500.0)
  expect tick_of("0.004") == log_of(1.25)
}

test "a mistake is reported with its line" {
  row = each(
    "-1,a,5",
    "1.5,a,5",
    ",a,5",
    "9223372036854775808,a,5",
    "1,,5",
    "1,a,-5",
    "1,a,fast",
    "1,a,1e999",
    "1,a",
    "1,\"a,5",
  )
  expect read("build,test,ms\n1,a,5\n{row}\n") fails sheet.Invalid { line: 3, .. }
}

test "the header has to name the columns" {
  expect read(each("", "build,test\n1,a\n", "1,a,5\n")) fails sheet.Invalid { line: 1, .. }
}
