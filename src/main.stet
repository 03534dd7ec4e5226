// The command: it reads the files, saves the pages and prints the summary.
import cli
import io
import parallel
import system
import ./analysis
import ./history { History }
import ./known
import ./machine
import ./page_names
import ./pages
import ./report { Report }
import ./sheet { Build }
import ./summary

// Charts the lasting shifts in noisy benchmark histories.
data Options {
  results: cli.File,    // CSV with the columns build, test and ms
  folder: cli.File,     // where to save the SVG pages
  machines: cli.File?,  // CSV of machine changes, with the columns build, change and maybe tests
  known: cli.File?,     // CSV of known slowdowns, with the columns build, note and maybe tests
  since: Text?,         // report on just the builds from this one on
}

Options is cli.Cli {
  results as "RESULTS", folder as "FOLDER", since as "--since BUILD"
}

// Each holds the message for the user.
type Failure = invalid_input(Text) | wrong_option(Text) | read_failed(Text) | write_failed(Text)

fn load<T: Owned>(file: cli.File, parse: fn(Str) -> T fails sheet.Invalid) -> T {
  text = io.read_text(file.path()) catch e { fail Failure.read_failed(e.unquoted()) }
  parse(text) catch e {
    fail Failure.invalid_input("{file.text()}:{e.line}: {e.problem}")
  }
}

// It's written as a build is in the files, so it has no sign.
fn parse_since(digits: Str) -> Build {
  sheet.parse_build(digits)
    else fail Failure.wrong_option("--since has to be a whole number from 0 up, not \"{digits}\"")
}

fn check_since(since: Build, histories: [History]) {
  if not histories.any(each => each.points.any(point => point.build >= since)) {
    fail Failure.wrong_option("--since: no test has a result at or after build {since}")
  }
}

// Also removes the pages that are left over from a longer report, which would pass for this one's.
fn save_pages(folder: Path, drawn: [pages.Page], inputs: [cli.File]) {
  io.make_folders(folder)
  old_names = io.list_names(folder).filter(name => page_names.is_page_name(name))
  for input in inputs {
    if old_names.any(name => leads_to(input, "{folder}/{name}")) {
      fail Failure.write_failed("{input.text()}: saving the pages would replace or remove it")
    }
  }

  for page in drawn { io.save("{folder}/{page.name}", page.source, durable: false) }
  for name in old_names {
    if not drawn.any(page => page.name == name) { io.remove("{folder}/{name}", durable: false) }
  }
}

fn leads_to(input: cli.File, page: Path) -> Bool {
  // A link out of the folder is denied, and saving or removing the page won't follow it either.
  io.is_same_file(input.path(), page) catch io.Error { reason: :denied, .. } { false }
}

spec fn starts_as_asked(report: Report, options: Options) -> Bool {
  digits = options.since else return report.since is none
  report.since is some(build)
    and digits.parse_digits(10) == build
    and report.has_nothing_before(build)
}

// Returns the exit code of a run that doesn't fail.
fn run(options: Options) -> u8 {
  // It's 4 just if the report that was drawn and printed has a new slowdown.
  claim if succeeds {
    any summary.text(printed) returned _ {
      result == if printed.triage is some(given) and given.new_slowdowns.size > 0 { 4 } else { 0 }
    }
  }

  // That report has no shift from before --since.
  claim before summary.text(printed) { starts_as_asked(printed, options) }
  claim before pages.draw(drawn) { starts_as_asked(drawn, options) }

  claim if succeeds { save_pages returned _ and io.with_stdout returned _ }

  since = options.since.map(digits => parse_since(digits))
  histories = load(options.results, history.read)
  recorded = if options.machines is some(file) { load(file, machine.read) } else { [] }
  known_rows = options.known.map(file => load(file, known.read))
  if since is some(build) { check_since(build, histories) }

  // All of a history is fitted, or a shift soon after --since would have no old level.
  tests = parallel.map(histories, each => analysis.analyze(each, recorded))
  report = Report.new(tests, known_rows, since)
  var inputs: List<cli.File> = [options.results]
  if options.machines is some(file) { inputs.push(file) }
  if options.known is some(file) { inputs.push(file) }
  save_pages(options.folder.path(), pages.draw(report), inputs) catch io.Error(e) {
    fail Failure.write_failed(e.unquoted())
  }

  io.with_stdout(print => print(summary.text(report))) catch e {
    fail Failure.write_failed("the summary is incomplete: {e.unquoted()}")
  }

  if report.has_new_slowdowns() { 4 } else { 0 }
}

fn report_error(exit_code: u8, message: Str) -> u8 {
  io.report(exit_code, "benchsteps: {system.unquoted_line(message)}")
}

fn main() -> u8 {
  options = cli.read<Options>("benchsteps") catch e { return cli.report(e) }
  run(options) catch failure {
    match failure {
      :invalid_input(message) => report_error(1, message)
      :wrong_option(message) | :read_failed(message) => report_error(2, message)
      :write_failed(message) => report_error(3, message)
    }
  }
}
