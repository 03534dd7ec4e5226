// The command: it reads the files and prints the report. No other module uses a port.
import cli
import io
import printf
import system
import ./history
import ./sheet

// Finds the lasting shifts in noisy benchmark histories.
data Options {
  results: cli.File,  // CSV with the columns build, test and ms
}

Options is cli.Cli { results as "RESULTS" }

// Each holds the message for the user.
type Failure = invalid_input(Text) | read_failed(Text) | write_failed(Text)

fn load<T: Owned>(file: cli.File, parse: fn(Str) -> T fails sheet.Invalid) -> T {
  text = io.read_text(file.path()) catch e { fail Failure.read_failed(e.unquoted()) }
  parse(text) catch e {
    fail Failure.invalid_input("{file.text()}:{e.line}: {e.problem}")
  }
}

fn run(options: Options) {
  for each in load(options.results, history.read) {
    Console.print(
      "{printf.replace_control_chars(each.name)}: {each.points.size.with_noun("build", "builds")}"
    )
  }
}

fn report_error(exit_code: u8, message: Str) -> u8 {
  io.report(exit_code, "benchsteps: {system.unquoted_line(message)}")
}

fn main() -> u8 {
  options = cli.read<Options>("benchsteps") catch e { return cli.report(e) }
  run(options) catch failure {
    return match failure {
      :invalid_input(message) => report_error(1, message)
      :read_failed(message) => report_error(2, message)
      :write_failed(message) => report_error(3, message)
    }
  }

  0
}
