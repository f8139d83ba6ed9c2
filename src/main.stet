import cli
import io
import ./comparison
import ./json_output
import ./old_reader { OldReader }
import ./report
import ./text_output
import ./tracker
import ./verdicts

// Splits a test report into a transcript for each test, even if the tests ran in parallel.
data Options {
  report: cli.FileOrDash?,  // the report, or standard input if there's none
  json: Bool,               // print JSON
  compare: Bool,            // list where the old Go reader disagrees, and exit with 1 if it does
} where not (json and compare), "--compare has no JSON form"

Options is cli.Cli { report as "REPORT" }

fn run(options: Options) -> u8 {
  input = io.reader_or_stdin(options.report?.path()).read_all()
  lines = report.parse(input)
  history = tracker.track(lines)
  if options.compare {
    differences = comparison.differences(OldReader.read(input), history)
    io.with_stdout(add => add(comparison.describe(differences)))
    return if differences.is_empty() { 0 } else { 1 }
  }

  tests = verdicts.judge(history.attempts)
  io.with_stdout(add => if options.json {
    add(json_output.encode(lines, history, tests))
    add("\n")
  } else {
    text_output.write(lines, history, tests, add)
  })

  verdicts.status(tests, not history.crashes.is_empty()).exit_code
}

fn main() -> u8 {
  options = cli.read<Options>("untangle") catch e { return cli.report(e) }
  run(options) catch e { io.report(2, "untangle: {e}") }
}
