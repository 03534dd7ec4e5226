// These tests run the real main on a simulated machine, as do all others that use its helpers.
import server/scenarios { CommandResult, read_file, run_command, write_file }
import ./samples { alternating, header, lines_of, no_line, steady, with_flips, written }

// `results` is the lines of in.csv, without its header.
pub fn with_results(results: Str, scene: fn()) {
  scenarios.run(main, autostart: false, () => {
    write_file("in.csv", header + results)
    scene()
  })
}

// Runs the command on a test named parse.
pub fn expect_summary(speeds: [F64], stdout: Str, machines: Str = "") {
  with_results(lines_of("parse", speeds), () => {
    write_file("machines.csv", "build,change\n{machines}")
    expect run_command("in.csv out --machines machines.csv") == CommandResult { stdout }
  })
}

const forty_quiet = """
  120.05 119.92 120.01 119.93 120.04 119.95 120.37 119.88 120.19 120.10 119.87 120.43 120.13
  119.83 120.26 119.85 119.57 119.67 119.74 120.33 120.54 119.63 119.81 120.12 119.71 120.15
  120.17 119.76 119.46 120.29 120.21 119.79 119.90 120.24 120.02 120.08 119.96 119.99 120.07
  119.98
  """

const eighty_quiet = """
  119.97 120.04 120.00 119.97 120.02 120.03 120.27 120.09 119.94 119.50 120.13 120.15 120.22
  119.90 119.72 119.81 119.77 119.92 120.07 119.90 120.06 119.79 120.50 120.12 119.82 119.89
  119.91 119.76 120.08 120.14 120.60 119.94 119.40 120.34 119.59 119.84 119.75 120.38 119.88
  120.17 119.78 119.64 119.86 119.70 119.80 120.18 120.41 120.36 120.19 119.62 120.16 120.10
  120.24 119.85 120.45 120.20 120.23 119.68 120.32 120.05 119.87 119.93 120.21 120.10 120.30
  119.73 120.11 119.83 120.26 119.95 119.67 120.28 120.06 119.55 120.01 119.96 119.98 120.00
  120.03 119.99
  """

const stopped_flipping: List<F64> = alternating([1; 40], 100.0, 130.0) + steady([(60, 100.0)])

// Runs the command with --known, and with --machines if there are any. Both files need a header.
pub fn expect_triage(results: Str, known_rows: Str, expected: CommandResult, machines: Str = "") {
  with_results(results, () => {
    write_file("known.csv", known_rows)
    write_file("machines.csv", machines)
    option = if machines.is_empty() { "" } else { " --machines machines.csv" }
    expect run_command("in.csv out --known known.csv{option}") == expected
    expect read_file("out/overview-001.svg") is not none
  })
}

// Expects that a test named parse has just one shift, which is a new slowdown.
pub fn expect_new_slowdown(results: Str, size: Str, build: Int, speeds: Str) {
  line = "{size}  parse, build {build}, {speeds}"
  stdout = """
    1 test, 1 slowdown, 0 speedups, 1 group

    New slowdowns: 1
      {line}, group 1

    Group 1: build {build}
      {line}, new

    """
  expect_triage(results, "build,note\n", CommandResult { exit_code: 4, stdout })
}

test "the summary lists each group of shifts, and the tests that flip or have too few results"
    with scenarios {
  results = [
    "1,new\u{1b}[2J,5\n",
    lines_of("parse", steady([(9, 50.0), (2, 0.0), (19, 60.0)])),
    lines_of("sort", steady([(10, 8.0), (10, 6.0), (10, 9.0)])),
    lines_of("splay", with_flips(steady([(30, 100.0)]), 1.3, 1.0, 0)),
  ]
  with_results(results.join(""), () => {
    write_file("machines.csv", "build,change,tests\n11,new kernel,p*\n")
    expect run_command("in.csv out --machines machines.csv") == CommandResult {
      stdout: """
        4 tests, 2 slowdowns, 1 speedup, 2 groups

        Group 1: build 21
          +50.0%  sort, build 21, 6.000 to 9.000 ms

        Group 2: build 11
          +20.0%  parse, builds 10-12, 50.00 to 60.00 ms, machine change: new kernel
          -25.0%  sort, build 11, 8.000 to 6.000 ms

        Tests that flip between two speeds:
          splay, 100.0/130.0 ms

        Tests with too few steady results to judge:
          new\u{fffd}[2J

        """,
    }
  })
}

test "a mistake exits with 1, and a missing file with 2" with scenarios {
  with_results("1,a,fast\n", () => {
    expect run_command("in.csv out") == CommandResult {
      exit_code: 1,
      stderr: "benchsteps: in.csv:2: ms has to be a number from 0 up, not \"fast\"\n",
    }

    expect run_command("x out")
      == CommandResult { exit_code: 2, stderr: "benchsteps: x: no such file or folder\n" }
  })
}

test "pages from a longer report are removed, and other files are left alone" with scenarios {
  with_results("1,a,5\n", () => {
    for name in ["tests-001.svg", "tests-002.svg", "notes.svg"] { write_file("out/{name}", "old") }
    expect run_command("in.csv out").exit_code == 0
    expect read_file("out/tests-001.svg") is some(page) and page.starts_with("<svg")
    expect read_file("out/tests-002.svg") is none and read_file("out/notes.svg") == "old"
  })
}

test "results that have a page's name aren't removed" with scenarios {
  with_results("", () => {
    write_file("out/tests-009.svg", header + "1,a,5\n")
    _ = run_command("out/tests-009.svg out")
    expect read_file("out/tests-009.svg") == header + "1,a,5\n"
  })
}

test "no input is lost, wherever it is, and only one that's in a page's place is refused"
    with scenarios {
  (path, exit_code) = each(
    ("out/tests-001.svg", 3),
    ("out/overview-001.svg", 3),
    ("./out/overview-002.svg", 3),
    ("out/input.csv", 0),
    ("tests-001.svg", 0),
  )
  command = each("{path} out", "in.csv out --machines {path}", "in.csv out --known {path}")
  either_input = "build,test,ms,change,note,tests\n1,a,5,new disk,bug 12,*\n"
  with_results("", () => {
    write_file("in.csv", either_input)
    write_file(path, either_input)
    outcome = run_command(command)
    expect read_file(path) == either_input
    expect Int(outcome.exit_code) == exit_code
  })
}

test "a folder that can't be made exits with 3" with scenarios {
  with_results("1,a,5\n", () => {
    expect run_command("in.csv in.csv").exit_code == 3
    expect read_file("in.csv") == header + "1,a,5\n"
  })
}

test "a slowdown is found when the test gets noisier with it" with scenarios {
  times = """
    182.5 172.4 195.8 169.4 191.3 187.9 175.1 165.5 159.0 203.7 185.1 177.6 180.0
    """
  expect_summary(written(forty_quiet) + written(times), """
    1 test, 1 slowdown, 0 speedups, 1 group

    Group 1: build 41
      +50.0%  parse, build 41, 120.0 to 180.0 ms

    """)
}

test "a noisier level has its range and machine label, despite gaps" with scenarios {
  times = """
    120.05 119.92 120.01 119.93 120.04 119.95 120.37 119.88 120.19 120.10 119.87 120.43 120.13
    119.83 120.26 119.85 119.57 119.67 119.74 120.33 700.0 120.54 119.63 119.81 120.12 119.71
    120.15 120.17 119.76 119.46 120.29 120.21 119.79 119.90 120.24 120.02 120.08 119.96 119.99
    120.07 119.98
    """
  later = [180.0, 194.9, 174.8, 166.2, no_line, 185.4, 171.5, 177.5, 188.9, 182.6]
  expect_summary(
    written(times) + [no_line, F64.nan()] + later,
    """
      1 test, 1 slowdown, 0 speedups, 1 group

      Group 1: builds 42-44
        +50.0%  parse, builds 42-44, 120.0 to 180.0 ms, machine change: moved to a shared host

      """,
    machines: "43,moved to a shared host\n",
  )
}

test "a noisier level is found in the middle of a history" with scenarios {
  times = """
    175.1 187.9 203.7 165.5 159.0 191.3 195.8 169.4 172.4 185.1 182.5 180.0 177.6 120.07 119.92
    120.02 119.96 120.05 119.95 120.12 119.88 119.57 119.83 119.81 119.46 119.87 120.24 119.85
    120.43 120.15 120.37 119.63 119.90 120.54 120.17 119.76 120.26 120.19 119.74 119.79 119.67
    120.21 120.13 120.33 119.71 120.10 120.29 119.93 119.98 120.04 120.08 119.99 120.01
    """
  expect_summary(written(forty_quiet) + written(times), """
    1 test, 1 slowdown, 1 speedup, 2 groups

    Group 1: build 41
      +50.0%  parse, build 41, 120.0 to 180.0 ms

    Group 2: build 54
      -33.3%  parse, build 54, 180.0 to 120.0 ms

    """)
}

test "a noisier level is found at the start of a history" with scenarios {
  times = """
    118.6 122.9 130.6 113.6 110.3 117.2 124.6 126.8 115.6 121.4 120.0 180.05 180.08 180.01 180.07
    179.96 179.95 179.71 179.80 179.61 180.11 180.25 180.13 180.57 179.87 179.89 180.41 179.82
    179.84 180.36 180.34 180.31 180.16 180.71 179.75 179.52 180.18 180.86 179.44 180.22 180.52
    180.15 179.77 179.59 180.29 180.20 180.62 180.27 179.30 179.38 179.56 180.45 179.14 179.73
    179.85 180.48 179.78 180.23 179.64 180.10 179.48 179.66 179.69 179.90 180.39 180.02 179.92
    180.04 179.99 179.93 179.98
    """
  expect_summary(written(times), """
    1 test, 1 slowdown, 0 speedups, 1 group

    Group 1: build 12
      +50.0%  parse, build 12, 120.0 to 180.0 ms

    """)
}

test "brief bursts of wild results make no step" with scenarios {
  times = """
    171.0 203.0 158.0 186.0 120.07 119.92 120.02 119.96 120.05 119.95 120.12 119.88 119.57 119.83
    119.81 119.46 119.87 120.24 119.85 120.43 120.15 120.37 119.63 119.90 120.54 120.17 119.76
    120.26 120.19 119.74 119.79 119.67 120.21 120.13 120.33 119.71 120.10 120.29 119.93 119.98
    120.04 120.08 119.99 120.01 190.0 165.0
    """
  expect_summary(written(forty_quiet) + written(times), """
    1 test, 0 slowdowns, 0 speedups, 0 groups

    """)
}

test "a noisier level's scatter makes no further shifts" with scenarios {
  times = """
    179.5 179.1 180.5 189.5 183.5 180.0 173.1 182.9 181.9 184.9 176.6 174.3 180.9 185.9 182.4
    177.7 175.9 171.0 184.2 177.1 178.2 187.1 175.2 178.6 181.4
    """
  expect_summary(written(eighty_quiet) + written(times), """
    1 test, 1 slowdown, 0 speedups, 1 group

    Group 1: build 81
      +50.0%  parse, build 81, 120.0 to 180.0 ms

    """)
}

test "more scatter around the same speed is no shift" with scenarios {
  times = """
    118.5 122.6 119.5 121.3 117.0 125.0 121.9 115.2 122.2 120.0 117.4 116.3 121.6 120.5 117.8
    118.2 120.7 119.8 119.0 123.8 123.1 118.7 119.3 121.0 120.2
    """
  expect_summary(written(eighty_quiet) + written(times), """
    1 test, 0 slowdowns, 0 speedups, 0 groups

    """)
}

test "a test flips even if one of its speeds is noisier" with scenarios {
  times = """
    120.22 119.98 120.22 119.78 119.78 120.02 180.0 182.0 178.1 179.2 181.6 175.7 182.2 178.0
    179.6 178.7 174.3 180.4 177.8 185.9 181.9 180.8 178.5 184.5 181.3 120.95 119.60 119.05 120.60
    120.00 120.45 119.55 119.40 120.33 120.40 119.67 181.6 172.9 178.4 180.0 187.3 120.96 120.35
    119.72 119.09 120.12 120.91 119.88 120.27 120.28 119.47 119.04 120.53 119.65 119.73 183.2
    176.5 180.5 177.6 175.1 180.9 179.0 179.1 176.8 178.6 179.7 178.3 181.0 181.8 180.3 182.4
    183.6 174.7 185.4 181.4 185.0 179.5 120.28 119.80 119.72 119.97 120.20 120.06 120.03 119.94
    178.5 179.1 181.5 180.9 179.4 180.0 180.6 120.18 119.39 120.06 120.61 119.94 120.00 119.80
    120.20 119.66 119.88 119.82 120.34 120.12 180.5 179.9 181.8 179.1 175.7 179.5 178.2 178.9
    184.5 181.1 180.1 175.2 179.6 177.8 184.9 180.9 182.3 180.4 119.51 120.49 120.00 119.64 120.36
    184.6 184.6 175.6 176.9 175.5 183.1 120.53 120.38 120.22 119.78 120.25 119.62 119.70 120.23
    120.04 119.47 119.78 120.41 119.59 120.30 119.96 119.75 178.2 175.2 172.9 187.3 183.8 181.7
    180.0 175.9 185.0 181.9 176.3 177.9 178.1 178.3 184.2 181.8 182.2 182.9 182.6 177.1 177.4
    120.09 119.55 120.45 119.91 119.82 120.18 120.00 181.0 179.1 178.5 181.5 120.66 119.62 120.64
    119.87 120.23 120.13 119.77 119.37 120.38 119.35 180.1 180.9 176.8 181.8 178.2 180.1 180.0
    178.0 182.0 172.9 179.9 179.9 187.3 179.1 183.3 119.85 119.95 120.15 120.96 120.05 119.04
    """
  expect_summary(written(times), """
    1 test, 0 slowdowns, 0 speedups, 0 groups

    Tests that flip between two speeds:
      parse, 120.0/180.0 ms

    """)
}

test "a wild result in a row of eight doesn't put it ahead of a larger slowdown" with scenarios {
  parse = """
    98.5 97.9 100.7 99.4 98.9 100.7 100.2 100.0 101.1 99.8 99.2 100.4 99.2 99.5 100.2 100.5 100.4
    100.4 99.0 98.3 100.9 100.6 101.4 98.7 101.1 100.1 100.2 99.5 101.2 98.6 99.6 99.2 101.0 101.2
    100.6 100.6 99.8 98.0 100.1 100.3 112.6 110.5 106.7 110.5 195.1 108.4 111.1 106.9
    """
  splay = steady([(20, 200.0), (28, 226.0)])
  with_results(lines_of("parse", written(parse)) + lines_of("splay", splay), () => {
    expect run_command("in.csv out") == CommandResult {
      stdout: """
        2 tests, 2 slowdowns, 0 speedups, 2 groups

        Group 1: build 21
          +13.0%  splay, build 21, 200.0 to 226.0 ms

        Group 2: build 41
           +9.6%  parse, build 41, 99.92 to 109.5 ms

        """,
    }

    expect read_file("out/tests-001.svg") is some(page)
      and page.contains("<title>build 45: 195.1 ms</title>")
  })
}

test "a wild result is in neither shift of a row in the middle of a history" with scenarios {
  times = """
    100.1 99.4 101.3 100.6 100.2 99.6 99.3 99.7 98.6 99.3 99.9 100.3 99.9 100.0 100.2 100.5 100.2
    99.6 99.7 99.3 107.6 108.1 195.2 109.0 111.5 111.0 112.2 108.1 99.6 100.8 98.3 100.2 99.8
    102.5 99.3 99.6 100.8 99.6 100.5 99.5 99.3 101.2 100.7 97.9 99.4 100.2 98.1 100.3
    """
  expect_summary(written(times), """
    1 test, 1 slowdown, 1 speedup, 2 groups

    Group 1: build 21
       +9.8%  parse, build 21, 99.88 to 109.6 ms

    Group 2: build 29
       -8.9%  parse, build 29, 109.6 to 99.87 ms

    """)
}

test "a machines column named test is a mistake, and no page is saved or removed" with scenarios {
  with_results(lines_of("linux/parse", steady([(10, 100.0), (10, 150.0)])), () => {
    write_file("machines.csv", "build,change,test\n11,Mac replaced,mac/*\n")
    for name in ["tests-001.svg", "tests-002.svg"] { write_file("out/{name}", "old") }
    expect run_command("in.csv out --machines machines.csv") == CommandResult {
      exit_code: 1,
      stderr: "benchsteps: machines.csv:1: the column test has to be named tests\n",
    }

    expect read_file("out/tests-001.svg") == "old" and read_file("out/tests-002.svg") == "old"
    expect read_file("out/overview-001.svg") is none
  })
}

test "a machines column named test is ignored beside tests" with scenarios {
  (linux, mac) = (steady([(10, 100.0), (10, 150.0)]), steady([(10, 100.0), (10, 120.0)]))
  with_results(lines_of("linux/parse", linux) + lines_of("mac/parse", mac), () => {
    write_file("machines.csv", "build,change,test,tests,ticket\n11,Mac replaced,passed,mac/*,77\n")
    expect run_command("in.csv out --machines machines.csv") == CommandResult {
      stdout: """
        2 tests, 2 slowdowns, 0 speedups, 1 group

        Group 1: build 11
          +50.0%  linux/parse, build 11, 100.0 to 150.0 ms
          +20.0%  mac/parse, build 11, 100.0 to 120.0 ms, machine change: Mac replaced

        """,
    }
  })
}

test "a test that stopped flipping isn't listed as flipping" with scenarios {
  expect_summary(stopped_flipping, """
    1 test, 0 slowdowns, 1 speedup, 1 group

    Group 1: build 41
      -12.3%  parse, build 41, 100.0/130.0 to 100.0 ms, stops flipping

    """)
}

test "a test that still flips is listed, beside one that stopped" with scenarios {
  results =
    lines_of("parse", stopped_flipping) + lines_of("splay", alternating([1; 100], 200.0, 260.0))
  with_results(results, () => {
    expect run_command("in.csv out") == CommandResult {
      stdout: """
        2 tests, 0 slowdowns, 1 speedup, 1 group

        Group 1: build 41
          -12.3%  parse, build 41, 100.0/130.0 to 100.0 ms, stops flipping

        Tests that flip between two speeds:
          splay, 200.0/260.0 ms

        """,
    }
  })
}

test "NaN with a sign is a gap" with scenarios {
  measured = lines_of("parse", steady([(10, 100.0), (2, no_line), (10, 150.0)]))
  stdout = """
    1 test, 1 slowdown, 0 speedups, 1 group

    Group 1: builds 11-13
      +50.0%  parse, builds 11-13, 100.0 to 150.0 ms

    """
  with_results(measured + "11,parse,-nan\n12,parse,+NaN\n", () => {
    expect run_command("in.csv out") == CommandResult { stdout }
  })
}

test "results at a speed that didn't shift clear no build, so a machine change is labeled"
    with scenarios {
  speeds = alternating([2; 50], 100.0, 130.0) + alternating([2; 50], 100.0, 200.0)
  results = lines_of("parse", speeds, places: 0)
  stdout = """
    1 test, 1 slowdown, 0 speedups, 1 group

    New slowdowns: 0

    Group 1: builds 101-103
      +24.0%  parse, builds 101-103, 100.0/130.0 to 100.0/200.0 ms, machine change: New disk

    Tests that flip between two speeds:
      parse, 100.0/200.0 ms

    """
  expect_triage(results, "build,note\n", CommandResult { stdout }, "build,change\n101,New disk\n")
}
