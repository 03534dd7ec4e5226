// What the command prints, and how it exits, with --known.
import server/scenarios { CommandResult, read_file, run_command, write_file }
import ./main { expect_triage, with_results }
import ./samples { alternating, lines_of, no_line, steady }

fn three_slowdowns() -> Text {
  [
    lines_of("parse", steady([(10, 100.0), (30, 150.0)])),
    lines_of("splay", steady([(10, 200.0), (10, 240.0), (2, no_line), (18, 200.0)])),
    lines_of("regexp", steady([(30, 100.0), (10, 108.0)])),
  ].join("")
}

test "a mistake in the known file exits with 1, and no page is saved or removed" with scenarios {
  (rows_text, problem) = each(
    ("build,note\n11,bug 12\n15-12,bug 13\n", "3: the range 15-12 runs backward"),
    ("build,note,test\n11,bug 12,parse\n", "1: the column test has to be named tests"),
  )
  with_results(three_slowdowns(), () => {
    write_file("known.csv", rows_text)
    write_file("out/tests-002.svg", "old")
    expect run_command("in.csv out --known known.csv")
      == CommandResult { exit_code: 1, stderr: "benchsteps: known.csv:{problem}\n" }
    expect read_file("out/tests-002.svg") == "old" and read_file("out/overview-001.svg") is none
  })
}

test "a missing known file exits with 2" with scenarios {
  with_results(three_slowdowns(), () => {
    expect run_command("in.csv out --known x")
      == CommandResult { exit_code: 2, stderr: "benchsteps: x: no such file or folder\n" }
  })
}

test "a slowdown's line ends with its marks, after any machine label" with scenarios {
  with_results(three_slowdowns(), () => {
    write_file("known.csv", "build,note,tests\n11,bug 12,splay\n")
    write_file("machines.csv", "build,change\n11,new disk\n")
    stdout = run_command("in.csv out --known known.csv --machines machines.csv").stdout
    expect stdout.contains("to 150.0 ms, machine change: new disk\n")
    expect stdout.contains(
      " ms, machine change: new disk, known: bug 12, recovered in builds 21-23\n"
    )
    expect stdout.contains("to 108.0 ms, new\n") and stdout.contains("240.0 to 200.0 ms\n")
  })
}

test "a new slowdown is listed first, and the run exits with 4" with scenarios {
  rows_text = "build,note,tests\n11,bug 12,parse\n"
  stdout = """
    3 tests, 3 slowdowns, 1 speedup, 3 groups

    New slowdowns: 1
       +8.0%  regexp, build 31, 100.0 to 108.0 ms, group 2

    Group 1: build 11
      +50.0%  parse, build 11, 100.0 to 150.0 ms, known: bug 12
      +20.0%  splay, build 11, 200.0 to 240.0 ms, recovered in builds 21-23

    Group 2: build 31
       +8.0%  regexp, build 31, 100.0 to 108.0 ms, new

    Group 3: builds 21-23
      -16.7%  splay, builds 21-23, 240.0 to 200.0 ms

    """
  expect_triage(three_slowdowns(), rows_text, CommandResult { exit_code: 4, stdout })
}

test "a slowdown has recovered only if little enough of it is left" with scenarios {
  results = [
    lines_of("a", steady([(12, 100.0), (12, 150.0), (24, 101.5)])),
    lines_of("b", steady([(12, 100.0), (12, 160.0), (24, 103.0)])),
    lines_of("c", steady([(12, 100.0), (12, 105.0), (24, 101.5)])),
    lines_of("d", steady([(12, 100.0), (12, 170.0), (12, 120.0), (12, 90.0)])),
    lines_of("e", steady([(12, 100.0), (12, 130.0), (12, 100.0), (12, 140.0)])),
  ].join("")
  rows_text = "build,note\n"
  stdout = """
    5 tests, 6 slowdowns, 6 speedups, 3 groups

    New slowdowns: 3
      +60.0%  b, build 13, 100.0 to 160.0 ms, group 1
      +40.0%  e, build 37, 100.0 to 140.0 ms, group 2
       +5.0%  c, build 13, 100.0 to 105.0 ms, group 1

    Group 1: build 13
      +70.0%  d, build 13, 100.0 to 170.0 ms, recovered in build 37
      +60.0%  b, build 13, 100.0 to 160.0 ms, new
      +50.0%  a, build 13, 100.0 to 150.0 ms, recovered in build 25
      +30.0%  e, build 13, 100.0 to 130.0 ms, recovered in build 25
       +5.0%  c, build 13, 100.0 to 105.0 ms, new

    Group 2: build 37
      +40.0%  e, build 37, 100.0 to 140.0 ms, new
      -25.0%  d, build 37, 120.0 to 90.00 ms

    Group 3: build 25
      -35.6%  b, build 25, 160.0 to 103.0 ms
      -32.3%  a, build 25, 150.0 to 101.5 ms
      -29.4%  d, build 25, 170.0 to 120.0 ms
      -23.1%  e, build 25, 130.0 to 100.0 ms
       -3.3%  c, build 25, 105.0 to 101.5 ms

    """
  expect_triage(results, rows_text, CommandResult { exit_code: 4, stdout })
}

test "a faster machine mends no slowdown" with scenarios {
  results = [
    lines_of("mac/parse", steady([(12, 100.0), (12, 150.0), (24, 90.0)])),
    lines_of("mac/splay", steady([(12, 100.0), (12, 125.0), (12, 150.0), (12, 120.0)])),
    lines_of("linux/parse", steady([(12, 100.0), (12, 140.0), (24, 100.0)])),
  ].join("")
  rows_text = "build,note\n"
  stdout = """
    3 tests, 4 slowdowns, 3 speedups, 3 groups

    New slowdowns: 1
      +50.0%  mac/parse, build 13, 100.0 to 150.0 ms, group 1

    Group 1: build 13
      +50.0%  mac/parse, build 13, 100.0 to 150.0 ms, new
      +40.0%  linux/parse, build 13, 100.0 to 140.0 ms, recovered in build 25
      +25.0%  mac/splay, build 13, 100.0 to 125.0 ms, recovered in build 37

    Group 2: build 25
      +20.0%  mac/splay, build 25, 125.0 to 150.0 ms, machine change: Mac replaced, recovered in build 37
      -40.0%  mac/parse, build 25, 150.0 to 90.00 ms, machine change: Mac replaced
      -28.6%  linux/parse, build 25, 140.0 to 100.0 ms

    Group 3: build 37
      -20.0%  mac/splay, build 37, 150.0 to 120.0 ms

    """
  expect_triage(
    results,
    rows_text,
    CommandResult { exit_code: 4, stdout },
    machines: "build,change,tests\n25,Mac replaced,mac/*\n",
  )
}

test "with no new slowdown the list is empty, and the run exits with 0" with scenarios {
  stdout = "0 tests, 0 slowdowns, 0 speedups, 0 groups\n\nNew slowdowns: 0\n"
  expect_triage("", "build,note\n", CommandResult { stdout })
}

test "a failure keeps its code, even if a slowdown is new" with scenarios {
  with_results(three_slowdowns(), () => {
    write_file("known.csv", "build,note\n")
    outcome = run_command("in.csv in.csv --known known.csv")
    expect outcome.exit_code == 3 and outcome.stdout == ""
  })
}

test "known slowdowns aren't new, and rows that match no slowdown are listed" with scenarios {
  rows_text = "build,note,tests\n9-11,bug 12,\n11,accepted,parse\n11,bug 12,p*\n31-35,bug 14,regexp\n5-6,bug 9,mac/*\n23,a speedup,\n"
  stdout = """
    3 tests, 3 slowdowns, 1 speedup, 3 groups

    New slowdowns: 0

    Group 1: build 11
      +50.0%  parse, build 11, 100.0 to 150.0 ms, known: bug 12; accepted
      +20.0%  splay, build 11, 200.0 to 240.0 ms, known: bug 12, recovered in builds 21-23

    Group 2: build 31
       +8.0%  regexp, build 31, 100.0 to 108.0 ms, known: bug 14

    Group 3: builds 21-23
      -16.7%  splay, builds 21-23, 240.0 to 200.0 ms

    Known rows that match no slowdown:
      builds 5-6, mac/*, bug 9
      build 23, *, a speedup

    """
  expect_triage(three_slowdowns(), rows_text, CommandResult { exit_code: 0, stdout })
}

test "a known row has to share a build with the suspect range" with scenarios {
  results = [
    lines_of("parse", steady([(10, 100.0), (3, no_line), (10, 150.0)])),
    lines_of("splay", steady([(10, 100.0), (3, no_line), (10, 150.0)])),
    lines_of("json", steady([(10, 100.0), (3, no_line), (10, 150.0)])),
    lines_of("regexp", steady([(10, 100.0), (3, no_line), (10, 120.0)])),
  ].join("")
  rows_text = "build,note,tests\n10,too early,parse\n15-20,too late,json\n12,bug 3,regexp\n"
  stdout = """
    4 tests, 4 slowdowns, 0 speedups, 1 group

    New slowdowns: 3
      +50.0%  json, builds 11-14, 100.0 to 150.0 ms, group 1
      +50.0%  parse, builds 11-14, 100.0 to 150.0 ms, group 1
      +50.0%  splay, builds 11-14, 100.0 to 150.0 ms, group 1

    Group 1: builds 11-14
      +50.0%  json, builds 11-14, 100.0 to 150.0 ms, new
      +50.0%  parse, builds 11-14, 100.0 to 150.0 ms, new
      +50.0%  splay, builds 11-14, 100.0 to 150.0 ms, new
      +20.0%  regexp, builds 11-14, 100.0 to 120.0 ms, known: bug 3

    Known rows that match no slowdown:
      build 10, parse, too early
      builds 15-20, json, too late

    """
  expect_triage(results, rows_text, CommandResult { exit_code: 4, stdout })
}

test "tests that end in slow strays or have stopped reporting are watched" with scenarios {
  results = [
    lines_of("parse", steady([(38, 100.0), (1, 200.0), (1, 260.0)])),
    lines_of("regexp", steady([(39, 100.0), (1, 200.0)])),
    lines_of("splay", steady([(30, 100.0)])),
    lines_of("crypto", steady([(31, 100.0)])),
    lines_of("nightly", steady([(8, 100.0), (12, no_line), (8, 100.0)])),
    lines_of("deltablue", steady([(18, 100.0), (1, 180.0), (1, 250.0)])),
    lines_of("json", steady([(38, 100.0), (1, 50.0), (1, 40.0)])),
  ].join("")
  rows_text = "build,note\n"
  stdout = """
    7 tests, 0 slowdowns, 0 speedups, 0 groups

    New slowdowns: 0

    Tests to watch:
      deltablue, slow since build 19, no result since build 20
      parse, slow since build 39
      splay, no result since build 30

    """
  expect_triage(results, rows_text, CommandResult { exit_code: 0, stdout })
}

test "the summary ends with the watched tests, by name, and then the unmatched known rows"
    with scenarios {
  results = [
    lines_of("a", alternating([1; 30], 100.0, 130.0)),
    lines_of("a b", steady([(10, 100.0), (30, 150.0), (1, 300.0), (1, 400.0)])),
    lines_of("c", [5.0], places: 0),
  ].join("")
  stdout = """
    3 tests, 1 slowdown, 0 speedups, 1 group

    New slowdowns: 0

    Group 1: build 11
      +50.0%  a b, build 11, 100.0 to 150.0 ms, known: two\u{fffd}lines

    Tests that flip between two speeds:
      a, 100.0/130.0 ms

    Tests with too few steady results to judge:
      c

    Tests to watch:
      a, no result since build 30
      a b, slow since build 41

    Known rows that match no slowdown:
      build 5, *, bug 9

    """
  expect_triage(results, "build,note\n11,\"two\nlines\"\n5-5,bug 9\n", CommandResult { stdout })
}

test "a pattern matches brackets in a name if they have backslashes" with scenarios {
  results = lines_of("sort[1000]", steady([(10, 100.0), (10, 150.0)]), places: 1)
    + lines_of("sort1", steady([(10, 100.0), (10, 120.0)]), places: 1)
  rows_text = "build,note,tests\n11,bug 12,sort\\[1000\\]\n"
  stdout = """
    2 tests, 2 slowdowns, 0 speedups, 1 group

    New slowdowns: 1
      +20.0%  sort1, build 11, 100.0 to 120.0 ms, group 1

    Group 1: build 11
      +50.0%  sort[1000], build 11, 100.0 to 150.0 ms, known: bug 12
      +20.0%  sort1, build 11, 100.0 to 120.0 ms, new

    """
  expect_triage(results, rows_text, CommandResult { exit_code: 4, stdout })
}
