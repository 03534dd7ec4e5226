// What the command prints, and how it exits, with --since.
import server/scenarios { CommandResult, read_file, run_command, write_file }
import ./main { with_results }
import ./samples { header, lines_of, no_line, steady }

fn slower_at_11() -> Text { lines_of("parse", steady([(10, 100.0), (20, 150.0)])) }

test "--since counts, groups and ranks by the shifts that remain" with scenarios {
  results = [
    lines_of("parse", steady([(10, 100.0), (30, 200.0), (10, 220.0)])),
    lines_of("regexp", steady([(30, 50.0), (20, 60.0)])),
    lines_of("splay", steady([(10, 80.0), (40, 40.0)]), places: 1),
  ].join("")
  with_results(results, () => {
    expect run_command("in.csv out --since 21") == CommandResult {
      stdout: """
        3 tests, 2 slowdowns, 0 speedups, 2 groups, since build 21

        Group 1: build 31
          +20.0%  regexp, build 31, 50.00 to 60.00 ms

        Group 2: build 41
          +10.0%  parse, build 41, 200.0 to 220.0 ms

        """,
    }

    expect read_file("out/overview-001.svg") is some(overview)
      and overview.contains(">3 tests, 2 slowdowns, 0 speedups, 2 groups, since build 21<")
    expect read_file("out/tests-001.svg") is some(charts) and charts.contains(">1. regexp<")
  })
}

test "--since keeps a shift that's at its build, or however soon after it" with scenarios {
  since = each(0, 9, 10, 11)
  with_results(slower_at_11(), () => {
    expect run_command("in.csv out --since {since}") == CommandResult {
      stdout: """
        1 test, 1 slowdown, 0 speedups, 1 group, since build {since}

        Group 1: build 11
          +50.0%  parse, build 11, 100.0 to 150.0 ms

        """,
    }
  })
}

test "--since leaves out a shift that's before its build, however little" with scenarios {
  since = each(12, 30)
  with_results(slower_at_11(), () => {
    stdout = "1 test, 0 slowdowns, 0 speedups, 0 groups, since build {since}\n"
    expect run_command("in.csv out --since {since}") == CommandResult { stdout }
  })
}

test "a shift whose suspects straddle --since keeps its whole range and its machine label"
    with scenarios {
  since = each(12, 14)
  with_results(lines_of("parse", steady([(10, 100.0), (3, no_line), (10, 150.0)])), () => {
    write_file("machines.csv", "build,change\n11,new disk\n")
    expect run_command("in.csv out --since {since} --machines machines.csv") == CommandResult {
      stdout: """
        1 test, 1 slowdown, 0 speedups, 1 group, since build {since}

        Group 1: builds 11-14
          +50.0%  parse, builds 11-14, 100.0 to 150.0 ms, machine change: new disk

        """,
    }
  })
}

test "a wrong --since exits with 2, and no page is saved or removed" with scenarios {
  since = each("31", "10-20", "-1", "+5", "1.5", "1e1", "0x10", "last", "", "9223372036854775808")
  with_results(slower_at_11() + "31,parse,NaN\n", () => {
    write_file("out/tests-002.svg", "old")
    outcome = run_command("in.csv out --since {since}")
    expect outcome.exit_code == 2 and outcome.stdout == "" and outcome.stderr.contains("--since")
    expect read_file("out/tests-002.svg") == "old" and read_file("out/overview-001.svg") is none
  })
}

test "even --since 0 needs a result" with scenarios {
  with_results(each("", "1,a,\n"), () => {
    stderr = "benchsteps: --since: no test has a result at or after build 0\n"
    expect run_command("in.csv out --since 0") == CommandResult { exit_code: 2, stderr }
  })
}

test "a mistake in any file is refused, even if it's before --since" with scenarios {
  (name, text) = each(
    ("in.csv", header + slower_at_11().replace("\n2,parse,100.000", "\n2,parse,fast")),
    ("machines.csv", "build,change\n1,new disk\n2,\n"),
    ("known.csv", "build,note\n1,bug 7\n2,\n"),
  )
  since = each(20, 99)
  with_results(slower_at_11(), () => {
    write_file("machines.csv", "build,change\n")
    write_file("known.csv", "build,note\n")
    write_file(name, text)
    outcome = run_command("in.csv out --since {since} --machines machines.csv --known known.csv")
    expect outcome.exit_code == 1 and outcome.stdout == "" and outcome.stderr.contains("{name}:3")
  })
}

test "a slowdown before --since isn't new, and a known row that ends before it isn't listed"
    with scenarios {
  with_results(slower_at_11(), () => {
    write_file("known.csv", "build,note\n3-5,bug 7\n")
    stdout = "1 test, 0 slowdowns, 0 speedups, 0 groups, since build 20\n\nNew slowdowns: 0\n"
    expect run_command("in.csv out --since 20 --known known.csv") == CommandResult { stdout }
  })
}

test "a known row that reaches --since is still matched by a slowdown from before it"
    with scenarios {
  with_results(slower_at_11(), () => {
    write_file("known.csv", "build,note\n11-20,bug 7\n12-20,bug 8\n")
    expect run_command("in.csv out --since 20 --known known.csv").stdout
      .ends_with("\nKnown rows that match no slowdown:\n  builds 12-20, *, bug 8\n")
  })
}

test "a slowdown whose suspects straddle --since is new, unless any of them is known"
    with scenarios {
  (build, exit_code) = each((10, 4), (11, 0))
  with_results(lines_of("parse", steady([(10, 100.0), (3, no_line), (10, 150.0)])), () => {
    write_file("known.csv", "build,note\n{build},bug 7\n")
    outcome = run_command("in.csv out --since 13 --known known.csv")
    expect Int(outcome.exit_code) == exit_code and not outcome.stdout.contains("Known rows")
  })
}

test "the marks, the new slowdowns and the exit code go by the shifts since a build"
    with scenarios {
  results = [
    lines_of("parse", steady([(10, 100.0), (9, 200.0), (3, no_line), (18, 200.0), (10, 220.0)])),
    lines_of("regexp", steady([(19, 50.0), (3, no_line), (10, 50.0), (2, no_line), (16, 60.0)])),
    lines_of(
      "splay",
      steady([(10, 80.0), (9, 40.0), (3, no_line), (18, 40.0), (10, 52.0)]),
      places: 1,
    ),
  ].join("")
  stdout = """
    3 tests, 3 slowdowns, 0 speedups, 2 groups, since build 21

    New slowdowns: 1
      +10.0%  parse, build 41, 200.0 to 220.0 ms, group 1

    Group 1: build 41
      +30.0%  splay, build 41, 40.00 to 52.00 ms, machine change: new kernel
      +10.0%  parse, build 41, 200.0 to 220.0 ms, new

    Group 2: builds 33-35
      +20.0%  regexp, builds 33-35, 50.00 to 60.00 ms, known: bug 12

    Known rows that match no slowdown:
      build 21, *, bug 9

    """
  rows_text = "build,note,tests\n11,bug 3,parse\n18-20,bug 8,\n21,bug 9,\n34,bug 12,regexp\n"
  with_results(results, () => {
    write_file("machines.csv", "build,change,tests\n11,new disk,splay\n41,new kernel,splay\n")
    write_file("known.csv", rows_text)
    expect run_command("in.csv out --since 21 --machines machines.csv --known known.csv")
      == CommandResult { exit_code: 4, stdout }
  })
}

test "a range that reaches --since keeps its marks, and one that ends just before is left out"
    with scenarios {
  results = [
    lines_of("parse", steady([(10, 100.0), (3, no_line), (10, 150.0)]), places: 1),
    lines_of("splay", steady([(10, 100.0), (3, no_line), (10, 120.0)]), places: 1),
    lines_of("regexp", steady([(10, 100.0), (1, no_line), (12, 200.0)]), places: 1),
  ].join("")
  stdout = """
    3 tests, 2 slowdowns, 0 speedups, 1 group, since build 13

    New slowdowns: 1
      +20.0%  splay, builds 11-14, 100.0 to 120.0 ms, group 1

    Group 1: builds 11-14
      +50.0%  parse, builds 11-14, 100.0 to 150.0 ms, machine change: new disk
      +20.0%  splay, builds 11-14, 100.0 to 120.0 ms, new

    """
  with_results(results, () => {
    write_file("machines.csv", "build,change,tests\n11,new disk,parse\n")
    write_file("known.csv", "build,note\n")
    expect run_command("in.csv out --machines machines.csv --known known.csv --since 13")
      == CommandResult { exit_code: 4, stdout }
  })
}
