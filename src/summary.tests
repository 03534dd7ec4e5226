import server/scenarios { CommandResult, run_command, write_file }
import ./main { expect_summary, with_results }
import ./samples { alternating, lines_of, steady, with_flips }

const stopped_flipping: List<F64> = alternating([1; 40], 100.0, 130.0) + steady([(60, 100.0)])

test "the summary lists each group of shifts, and the tests that flip or have too few results"
    with scenarios {
  results = [
    "1,new\u{1b}[2J,5\n",
    lines_of("parse", steady([(9, 50.0), (2, 0.0), (19, 60.0)])),
    lines_of("sort", steady([(10, 8.0), (10, 6.0), (10, 9.0)])),
    lines_of("splay", with_flips(steady([(30, 100.0)]), 1.3, 1.0, 0)),
  ]
  with_results(results.join(""), () => {
    write_file("machines.csv", "build,change,tests\n11,new kernel,p*\n")
    expect run_command("in.csv out --machines machines.csv") == CommandResult {
      stdout: """
        4 tests, 2 slowdowns, 1 speedup, 2 groups

        Group 1: build 21
          +50.0%  sort, build 21, 6.000 to 9.000 ms

        Group 2: build 11
          +20.0%  parse, builds 10-12, 50.00 to 60.00 ms, machine change: new kernel
          -25.0%  sort, build 11, 8.000 to 6.000 ms

        Tests that flip between two speeds:
          splay, 100.0/130.0 ms

        Tests with too few steady results to judge:
          new\u{fffd}[2J

        """,
    }
  })
}

test "a test that stopped flipping isn't listed as flipping" with scenarios {
  expect_summary(stopped_flipping, """
    1 test, 0 slowdowns, 1 speedup, 1 group

    Group 1: build 41
      -12.3%  parse, build 41, 100.0/130.0 to 100.0 ms, stops flipping

    """)
}

test "a test that still flips is listed, beside one that stopped" with scenarios {
  results =
    lines_of("parse", stopped_flipping) + lines_of("splay", alternating([1; 100], 200.0, 260.0))
  with_results(results, () => {
    expect run_command("in.csv out") == CommandResult {
      stdout: """
        2 tests, 0 slowdowns, 1 speedup, 1 group

        Group 1: build 41
          -12.3%  parse, build 41, 100.0/130.0 to 100.0 ms, stops flipping

        Tests that flip between two speeds:
          splay, 200.0/260.0 ms

        """,
    }
  })
}
