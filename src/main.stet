import cli
import io
import system
import ./analysis { Analysis }
import ./comparison
import ./excerpt { Choice }
import ./json_output
import ./old_reader { OldReader }
import ./report { Name }
import ./text_output

// Splits a test report into a transcript for each test, even if the tests ran in parallel.
data Options {
  report: cli.FileOrDash?,   // the report, or standard input if there's none
  json: Bool,                // print JSON
  compare: Bool,             // list where the old Go reader disagrees, and exit with 1 if it does
  failures: Bool,            // print an excerpt with the attempts that failed or were interrupted
  tests: List<cli.AnyText>,  // print an excerpt with this test and its subtests
  known: List<cli.AnyText>,  // exit with 3 in place of 1 if this test or its subtests fail
}
  where not (json and compare), "--compare has no JSON form",
    not failures or not (json or compare), "--failures doesn't go with --json or --compare",
    tests.is_empty() or not (json or compare), "--test doesn't go with --json or --compare",
    known.is_empty() or not compare, "--known doesn't go with --compare"

Options is cli.Cli {
  report as "REPORT", tests as "--test NAME", known as "--known NAME"
}

// Returns what to show, if an excerpt was asked for.
fn Options.choice(self) -> Choice? {
  if not @failures and @tests.is_empty() { return none }
  Choice { failures: @failures, names: name_set(@tests) }
}

fn name_set(arguments: [cli.AnyText]) -> Set<Name> {
  Set.of(arguments.map(name => system.raw_name_bytes(name.text())))
}

type NoSuchTest { name: Name }

NoSuchTest is Shown {
  fn text(self) -> LogLine {
    "no such test: {system.unquoted_line(system.decode_file_name(@name))}"
  }
}

fn run(options: Options) -> u8 {
  claim io.Reader.read_all.calls.size <= 1
  claim if succeeds and not options.compare {
    any io.Reader.read_all(_, _) returned input {
      result == analysis.analyze(input, name_set(options.known)).status.exit_code
    }
  }

  claim if succeeds and options.json {
    any io.Reader.read_all(_, _) returned input {
      found = analysis.analyze(input, name_set(options.known))
      io.printed() is some(out)
        and out.strip_suffix("\n") is some(text)
        and json_output.is_json_of(text, found.lines, found.history, found.tests)
    }
  }

  claim if succeeds and not options.json and not options.compare and options.choice() is none {
    any io.Reader.read_all(_, _) returned input {
      found = analysis.analyze(input, name_set(options.known))
      io.printed() is some(text)
        and text_output.shows_each_line_once(text, found.lines, found.history)
    }
  }

  claim if succeeds and options.choice() is some(choice) {
    any io.Reader.read_all(_, _) returned input {
      found = analysis.analyze(input, name_set(options.known))
      io.printed() is some(text)
        and text_output.shows_what_was_chosen(text, choice, found.lines, found.history)
    }
  }

  input = io.reader_or_stdin(options.report?.path()).read_all()
  known = name_set(options.known)
  Analysis { lines, history, tests, status } = analysis.analyze(input, known)
  if options.compare {
    differences = comparison.differences(OldReader.read(input), history)
    io.with_stdout(add => add(comparison.describe(differences)))
    return if differences.is_empty() { 0 } else { 1 }
  }

  if options.json {
    io.with_stdout(add => {
      add(json_output.encode(lines, history, tests))
      add("\n")
    })
  } else if options.choice() is some(choice) {
    if choice.name_without_a_test(history.attempts) is some(name) { fail NoSuchTest { name } }
    text_output.print_excerpt(choice, lines, history, tests, known)
  } else {
    text_output.print(lines, history, tests, known)
  }

  status.exit_code
}

fn main() -> u8 {
  // The exit code is the report's, or 2 if it couldn't be read or printed, or lacks a named test.
  claim every run(_) returned code { result == code }
  claim if run failed _ { result == 2 }

  options = cli.read<Options>("untangle") catch e { return cli.report(e) }
  run(options) catch e { io.report(2, "untangle: {e}") }
}
