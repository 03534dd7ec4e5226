import server/scenarios { CommandResult, run_command, write_file }
import ./main { expect_summary, with_results }
import ./samples { alternating, lines_of, no_line, steady, with_flips }

const stopped_flipping: List<F64> = alternating([1; 40], 100.0, 130.0) + steady([(60, 100.0)])

test "the summary lists each group of shifts, and the tests that flip or have too few results"
    with scenarios {
  results = [
    "1,new\u{1b}[2J,5\n",
    lines_of("parse", steady([(9, 50.0), (2, 0.0), (19, 60.0)])),
    lines_of("sort", steady([(10, 8.0), (10, 6.0), (10, 9.0)])),
    lines_of("splay", with_flips(steady([(30, 100.0)]), 1.3, 1.0, 0)),
  ]
  with_results(results.join(""), () => {
    write_file("machines.csv", "build,change,tests\n11,new kernel,p*\n")
    expect run_command("in.csv out --machines machines.csv") == CommandResult {
      stdout: """
        4 tests, 2 slowdowns, 1 speedup, 2 groups

        Group 1: build 21
          +50.0%  sort, build 21, 6.000 to 9.000 ms

        Group 2: build 11
          +20.0%  parse, builds 10-12, 50.00 to 60.00 ms, machine change: new kernel
          -25.0%  sort, build 11, 8.000 to 6.000 ms

        Tests that flip between two speeds:
          splay, 100.0/130.0 ms

        Tests with too few steady results to judge:
          new\u{fffd}[2J

        """,
    }
  })
}

test "a test that stopped flipping isn't listed as flipping" with scenarios {
  expect_summary(lines_of("parse", stopped_flipping), """
    1 test, 0 slowdowns, 1 speedup, 1 group

    Group 1: build 41
      -12.3%  parse, build 41, 100.0/130.0 to 100.0 ms, stops flipping

    """)
}

test "a test that still flips is listed, beside one that stopped" with scenarios {
  results =
    lines_of("parse", stopped_flipping) + lines_of("splay", alternating([1; 100], 200.0, 260.0))
  with_results(results, () => {
    expect run_command("in.csv out") == CommandResult {
      stdout: """
        2 tests, 0 slowdowns, 1 speedup, 1 group

        Group 1: build 41
          -12.3%  parse, build 41, 100.0/130.0 to 100.0 ms, stops flipping

        Tests that flip between two speeds:
          splay, 200.0/260.0 ms

        """,
    }
  })
}

test "a huge slowdown is given as a factor, and a tiny one with two decimals" with scenarios {
  results = [
    lines_of("parse", steady([(15, 10.0), (15, 250.0)]), places: 2),
    lines_of("splay", steady([(15, 1000.0), (15, 1008.0)]), places: 2),
    lines_of("regexp", [5.0, 5.0], places: 1),
    "1,json,\n2,json,0\n3,json,NaN\n",
  ].join("")
  stdout = """
    4 tests, 2 slowdowns, 0 speedups, 1 group

    Group 1: build 16
      ×25.00  parse, build 16, 10.00 to 250.0 ms
      +0.80%  splay, build 16, 1000 to 1008 ms

    Tests with too few steady results to judge:
      json
      regexp

    """
  expect_summary(results, stdout)
}

test "the build that's in the most suspect ranges makes its group first" with scenarios {
  results = [
    lines_of("a", steady([(10, 100.0), (4, no_line), (20, 150.0)]), places: 1),
    lines_of("b", steady([(14, 100.0), (4, no_line), (16, 140.0)]), places: 1),
    lines_of("c", steady([(18, 100.0), (3, no_line), (13, 130.0)]), places: 1),
    lines_of("d", steady([(18, 100.0), (16, 120.0)]), places: 1),
  ].join("")
  stdout = """
    4 tests, 4 slowdowns, 0 speedups, 2 groups

    Group 1: builds 11-15
      +50.0%  a, builds 11-15, 100.0 to 150.0 ms

    Group 2: build 19
      +40.0%  b, builds 15-19, 100.0 to 140.0 ms
      +30.0%  c, builds 19-22, 100.0 to 130.0 ms
      +20.0%  d, build 19, 100.0 to 120.0 ms

    """
  expect_summary(results, stdout)
}
