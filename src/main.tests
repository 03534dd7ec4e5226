// These tests run the real main on a simulated machine.
import server/scenarios { CommandResult, run_command, write_file }
import ./samples { rows, steady }

fn with_results(results: Str, scene: fn()) {
  scenarios.run(main, autostart: false, () => {
    write_file("in.csv", results)
    scene()
  })
}

test "each shift is listed with its suspects" with scenarios {
  with_results("build,test,ms\n{rows("a", steady([(9, 50.0), (2, 0.0), (9, 60.0)]))}", () => {
    expect run_command("in.csv")
      == CommandResult { stdout: "  +20.0%  a, builds 9-11, 50.00 to 60.00 ms\n" }
    write_file("machines.csv", "build,change\n10,new kernel\n")
    expect run_command("in.csv --machines machines.csv").stdout
      .ends_with("ms, machine change: new kernel\n")
  })
}

test "a mistake exits with 1, and a missing file with 2" with scenarios {
  with_results("build,test,ms\n1,a,fast\n", () => {
    expect run_command("in.csv") == CommandResult {
      exit_code: 1,
      stderr: "benchsteps: in.csv:2: ms has to be a number from 0 up, not \"fast\"\n",
    }

    expect run_command("x")
      == CommandResult { exit_code: 2, stderr: "benchsteps: x: no such file or folder\n" }
  })
}
