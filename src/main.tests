// These tests run the real main on a simulated machine.
import server/scenarios { CommandResult, read_file, run_command, write_file }
import ./samples { rows, steady, with_flips }

fn with_results(results: Str, scene: fn()) {
  scenarios.run(main, autostart: false, () => {
    write_file("in.csv", results)
    scene()
  })
}

test "the summary lists each group of shifts, and the tests that flip or have too few results"
    with scenarios {
  results = [
    "build,test,ms\n1,new\u{1b}[2J,5\n",
    rows("parse", steady([(9, 50.0), (2, 0.0), (19, 60.0)])),
    rows("sort", steady([(10, 8.0), (10, 6.0), (10, 9.0)])),
    rows("splay", with_flips(steady([(30, 100.0)]), 1.3, 1.0, 0)),
  ]
  with_results(results.join(""), () => {
    write_file("machines.csv", "build,change,tests\n10,new kernel,p*\n")
    expect run_command("in.csv out --machines machines.csv") == CommandResult {
      stdout: """
        4 tests, 2 slowdowns, 1 speedup, 2 groups

        Group 1: build 20
          +50.0%  sort, build 20, 6.000 to 9.000 ms

        Group 2: build 10
          +20.0%  parse, builds 9-11, 50.00 to 60.00 ms, machine change: new kernel
          -25.0%  sort, build 10, 8.000 to 6.000 ms

        Tests that flip between two speeds:
          splay, 100.0/130.0 ms

        Tests with too few steady results to judge:
          new\u{fffd}[2J

        """,
    }
  })
}

test "a mistake exits with 1, and a missing file with 2" with scenarios {
  with_results("build,test,ms\n1,a,fast\n", () => {
    expect run_command("in.csv out") == CommandResult {
      exit_code: 1,
      stderr: "benchsteps: in.csv:2: ms has to be a number from 0 up, not \"fast\"\n",
    }

    expect run_command("x out")
      == CommandResult { exit_code: 2, stderr: "benchsteps: x: no such file or folder\n" }
  })
}

test "pages from a longer report are removed, and other files are left alone" with scenarios {
  with_results("build,test,ms\n1,a,5\n", () => {
    for name in ["tests-001.svg", "tests-002.svg", "notes.svg"] { write_file("out/{name}", "old") }
    expect run_command("in.csv out").exit_code == 0
    expect read_file("out/tests-001.svg") is some(page) and page.starts_with("<svg")
    expect read_file("out/tests-002.svg") is none and read_file("out/notes.svg") == "old"
  })
}

test "a folder that can't be made exits with 3" with scenarios {
  with_results("build,test,ms\n1,a,5\n", () => {
    expect run_command("in.csv in.csv").exit_code == 3
    expect read_file("in.csv") == "build,test,ms\n1,a,5\n"
  })
}
