// These tests run the real main on a simulated machine, as do all others that use its helpers.
import server/scenarios { CommandResult, read_file, run_command, write_file }
import ./samples { alternating, header, lines_of, no_line, steady }

// `results` is the lines of in.csv, without its header.
pub fn with_results(results: Str, scene: fn()) {
  scenarios.run(main, autostart: false, () => {
    write_file("in.csv", header + results)
    scene()
  })
}

// Runs the command, with these lines in the machines file.
pub fn expect_summary(results: Str, stdout: Str, machines: Str = "") {
  with_results(results, () => {
    write_file("machines.csv", "build,change\n{machines}")
    expect run_command("in.csv out --machines machines.csv") == CommandResult { stdout }
  })
}

// Runs the command with --known, and with --machines if there are any. Both files need a header.
pub fn expect_triage(results: Str, known_rows: Str, expected: CommandResult, machines: Str = "") {
  with_results(results, () => {
    write_file("known.csv", known_rows)
    write_file("machines.csv", machines)
    option = if machines.is_empty() { "" } else { " --machines machines.csv" }
    expect run_command("in.csv out --known known.csv{option}") == expected
    expect read_file("out/overview-001.svg") is not none
  })
}

// Expects that a test named parse has just one shift, which is a new slowdown.
pub fn expect_new_slowdown(results: Str, size: Str, build: Int, speeds: Str) {
  line = "{size}  parse, build {build}, {speeds}"
  stdout = """
    1 test, 1 slowdown, 0 speedups, 1 group

    New slowdowns: 1
      {line}, group 1

    Group 1: build {build}
      {line}, new

    """
  expect_triage(results, "build,note\n", CommandResult { exit_code: 4, stdout })
}

test "a mistake exits with 1, and a missing file with 2" with scenarios {
  with_results("1,a,fast\n", () => {
    expect run_command("in.csv out") == CommandResult {
      exit_code: 1,
      stderr: "benchsteps: in.csv:2: ms has to be a number from 0 up, not \"fast\"\n",
    }

    expect run_command("x out")
      == CommandResult { exit_code: 2, stderr: "benchsteps: x: no such file or folder\n" }
  })
}

test "pages from a longer report are removed, and other files are left alone" with scenarios {
  with_results("1,a,5\n", () => {
    for name in ["tests-001.svg", "tests-002.svg", "notes.svg"] { write_file("out/{name}", "old") }
    expect run_command("in.csv out").exit_code == 0
    expect read_file("out/tests-001.svg") is some(page) and page.starts_with("<svg")
    expect read_file("out/tests-002.svg") is none and read_file("out/notes.svg") == "old"
  })
}

test "results that have a page's name aren't removed" with scenarios {
  with_results("", () => {
    write_file("out/tests-009.svg", header + "1,a,5\n")
    _ = run_command("out/tests-009.svg out")
    expect read_file("out/tests-009.svg") == header + "1,a,5\n"
  })
}

test "no input is lost, wherever it is, and only one that's in a page's place is refused"
    with scenarios {
  (path, exit_code) = each(
    ("out/tests-001.svg", 3),
    ("out/overview-001.svg", 3),
    ("./out/overview-002.svg", 3),
    ("out/input.csv", 0),
    ("tests-001.svg", 0),
  )
  command = each("{path} out", "in.csv out --machines {path}", "in.csv out --known {path}")
  either_input = "build,test,ms,change,note,tests\n1,a,5,new disk,bug 12,*\n"
  with_results("", () => {
    write_file("in.csv", either_input)
    write_file(path, either_input)
    outcome = run_command(command)
    expect read_file(path) == either_input
    expect Int(outcome.exit_code) == exit_code
  })
}

test "a folder that can't be made exits with 3" with scenarios {
  with_results("1,a,5\n", () => {
    expect run_command("in.csv in.csv").exit_code == 3
    expect read_file("in.csv") == header + "1,a,5\n"
  })
}

test "a machines column named test is a mistake, and no page is saved or removed" with scenarios {
  with_results(lines_of("linux/parse", steady([(10, 100.0), (10, 150.0)])), () => {
    write_file("machines.csv", "build,change,test\n11,Mac replaced,mac/*\n")
    for name in ["tests-001.svg", "tests-002.svg"] { write_file("out/{name}", "old") }
    expect run_command("in.csv out --machines machines.csv") == CommandResult {
      exit_code: 1,
      stderr: "benchsteps: machines.csv:1: the column test has to be named tests\n",
    }

    expect read_file("out/tests-001.svg") == "old" and read_file("out/tests-002.svg") == "old"
    expect read_file("out/overview-001.svg") is none
  })
}

test "a machines column named test is ignored beside tests" with scenarios {
  (linux, mac) = (steady([(10, 100.0), (10, 150.0)]), steady([(10, 100.0), (10, 120.0)]))
  with_results(lines_of("linux/parse", linux) + lines_of("mac/parse", mac), () => {
    write_file("machines.csv", "build,change,test,tests,ticket\n11,Mac replaced,passed,mac/*,77\n")
    expect run_command("in.csv out --machines machines.csv") == CommandResult {
      stdout: """
        2 tests, 2 slowdowns, 0 speedups, 1 group

        Group 1: build 11
          +50.0%  linux/parse, build 11, 100.0 to 150.0 ms
          +20.0%  mac/parse, build 11, 100.0 to 120.0 ms, machine change: Mac replaced

        """,
    }
  })
}

test "NaN with a sign is a gap" with scenarios {
  measured = lines_of("parse", steady([(10, 100.0), (2, no_line), (10, 150.0)]))
  stdout = """
    1 test, 1 slowdown, 0 speedups, 1 group

    Group 1: builds 11-13
      +50.0%  parse, builds 11-13, 100.0 to 150.0 ms

    """
  with_results(measured + "11,parse,-nan\n12,parse,+NaN\n", () => {
    expect run_command("in.csv out") == CommandResult { stdout }
  })
}

test "results at a speed that didn't shift clear no build, so a machine change is labeled"
    with scenarios {
  speeds = alternating([2; 50], 100.0, 130.0) + alternating([2; 50], 100.0, 200.0)
  results = lines_of("parse", speeds, places: 0)
  stdout = """
    1 test, 1 slowdown, 0 speedups, 1 group

    New slowdowns: 0

    Group 1: builds 101-103
      +24.0%  parse, builds 101-103, 100.0/130.0 to 100.0/200.0 ms, machine change: New disk

    Tests that flip between two speeds:
      parse, 100.0/200.0 ms

    """
  expect_triage(results, "build,note\n", CommandResult { stdout }, "build,change\n101,New disk\n")
}

test "lines and columns may come in any order, and several runs count by their median"
    with scenarios {
  var results = "ms,test,build\n"
  for build in reverse 1..25 {
    runs = if build > 12 { ["120.0", "30.0", "125.0"] } else { ["900.0", "99.0", "100.0"] }
    for ms in runs { results.add("{ms},parse,{build}\n") }
    for ms in ["150.0", "100.0"] { results.add("{ms},splay,{build}\n") }
  }

  stdout = """
    2 tests, 1 slowdown, 0 speedups, 1 group

    Group 1: build 13
      +20.0%  parse, build 13, 100.0 to 120.0 ms

    """
  with_results("", () => {
    write_file("in.csv", results)
    expect run_command("in.csv out") == CommandResult { stdout }
  })
}
