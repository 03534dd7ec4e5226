// These tests run the real main on a simulated machine.
import server/scenarios { CommandResult, run_command, write_file }

fn with_results(results: Str, scene: fn()) {
  scenarios.run(main, autostart: false, () => {
    write_file("in.csv", results)
    scene()
  })
}

test "each test is listed" with scenarios {
  with_results("build,test,ms\n1,b,5\n1,a,5\n2,a,6\n", () => {
    expect run_command("in.csv") == CommandResult { stdout: "a: 2 builds\nb: 1 build\n" }
  })
}

test "a mistake exits with 1, and a missing file with 2" with scenarios {
  with_results("build,test,ms\n1,a,fast\n", () => {
    expect run_command("in.csv") == CommandResult {
      exit_code: 1,
      stderr: "benchsteps: in.csv:2: ms has to be a number from 0 up, not \"fast\"\n",
    }

    expect run_command("x")
      == CommandResult { exit_code: 2, stderr: "benchsteps: x: no such file or folder\n" }
  })
}
