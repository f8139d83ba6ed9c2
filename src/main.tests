// These tests run the real main on a simulated machine. They cover reading a report, the exit codes
// and --compare, and end_to_end/ has a file for each other topic.
import json
import server/scenarios { CommandResult, run_command }

pub const sample: Str = embed "../samples/parallel.txt"
const expected_text: Str = embed "../samples/parallel.expected.txt"

// Runs one command on a new machine, whose disk has just these files.
pub fn untangle(arguments: Str, input: Str = "", files: [(Str, [u8])] = []) -> CommandResult {
  var answer = CommandResult {}
  scenarios.run(main, autostart: false, files: files, () => {
    answer = run_command(arguments, input: input)
  })

  answer
}

test "the sample is read from a file or from standard input" with scenarios {
  expected = CommandResult { exit_code: 1, stdout: expected_text }
  expect untangle("sample", files: [("sample", sample)]) == expected
  expect untangle("", sample) == expected
  expect untangle("-", sample) == expected
}

test "a missing file is named in the error" with scenarios {
  stderr = "untangle: \"absent.txt\": no such file or folder\n"
  expect untangle("absent.txt") == CommandResult { exit_code: 2, stderr }
}

test "a file keeps its CR LF endings, and its last line gets a newline" with scenarios {
  input = """
    [w1] === RUN   Cart\r
    [w1]     want 5, got 6\r
    [w1] --- FAIL: Cart (0.02s)\r
    [w2] === RETRY Cart\r
    [w2] --- PASS: Cart (0.01s)
    """
  stdout = """
    1 test: 1 passed on retry
      passed on retry  Cart (failed, then passed)

    == Cart (started on w1 at line 1): failed
    1 | [w1] === RUN   Cart\r
    2 | [w1]     want 5, got 6\r
    3 | [w1] --- FAIL: Cart (0.02s)\r

    == Cart (retried on w2 at line 4): passed
    4 | [w2] === RETRY Cart\r
    5 | [w2] --- PASS: Cart (0.01s)

    """
  expect untangle("run.txt", files: [("run.txt", input)]) == CommandResult { exit_code: 3, stdout }
}

test "a byte order mark doesn't hide the first test" with scenarios {
  input = """
    \u{feff}=== RUN   A
    === RUN   B
    --- PASS: B (0.01s)

    """
  stdout = """
    2 tests: 1 passed, 1 interrupted
      interrupted      A
      passed           B

    == A (started at line 1): interrupted, with no finishing marker of its own
    1 | \u{feff}=== RUN   A

    == B (started at line 2): passed
    2 | === RUN   B
    3 | --- PASS: B (0.01s)

    """
  expect untangle("", input) == CommandResult { exit_code: 1, stdout }
}

test "a byte order mark doesn't hide a tag, and a logged message may quote a marker"
    with scenarios {
  input = """
    \u{feff}[w1] === RUN   A
    [w1]     want --- FAIL: A (0.01s)
    --- expected
    [w1] --- PASS: A (0.01s)

    """
  stdout = """
    1 test: 1 passed
      passed           A

    == A (started on w1 at line 1): passed
    1 | \u{feff}[w1] === RUN   A
    2 | [w1]     want --- FAIL: A (0.01s)
    3 | --- expected
    4 | [w1] --- PASS: A (0.01s)

    """
  expect untangle("", input) == CommandResult { exit_code: 0, stdout }
}

test "each exit code" with scenarios {
  passing = "=== RUN   A\n--- PASS: A (0.0s)\n"
  flaky = "=== RUN   A\n--- FAIL: A (0.0s)\n=== RETRY A\n--- PASS: A (0.0s)\n"
  expect untangle("", passing).exit_code == 0
  expect untangle("", passing + "[w1] !!! CRASH: idle\n").exit_code == 1
  expect untangle("", flaky).exit_code == 3
  expect untangle("", "[w2] === RUN   B\n=== RETRY A\n--- PASS: A (0.0s)\n").exit_code == 1
  late = "[w1] === RUN   A\n[w2] === RETRY A\n[w2] --- PASS: A (0.0s)\n[w1] --- FAIL: A (0.0s)\n"
  expect untangle("", late).exit_code == 1
  expect untangle("") == CommandResult { exit_code: 1, stdout: "No tests\n" }
  expect untangle("x")
    == CommandResult { exit_code: 2, stderr: "untangle: \"x\": no such file or folder\n" }
}

test "--json has the same exit code, and doesn't go with --compare" with scenarios {
  result = untangle("--json sample", files: [("sample", sample)])
  expect result.exit_code == 1
  expect json.parse(result.stdout).at("tests").item(0).at("verdict").text() == "passed_on_retry"
  expect untangle("--json --compare sample", files: [("sample", sample)]).exit_code == 2
}

test "--compare says whether the old reader agrees" with scenarios {
  expect untangle("--compare", "=== RUN   A\n--- FAIL: A (0.0s)\n")
    == CommandResult { stdout: "The readers agree.\n" }
  parallel = untangle("--compare sample", files: [("sample", sample)])
  expect parallel.exit_code == 1 and parallel.stdout.starts_with("The readers disagree")
}

test "--compare lists each attempt that the readers differ on" with scenarios {
  input = """
    [w1] === RUN   A
    [w2] === RUN   B
    shared
    [w1] --- PASS: A (0.01s)
    [w2] --- FAIL: B (0.01s)

    """
  stdout = """
    The readers disagree about 3 attempts.

    From line 1
      old: A; interrupted; line 1
      new: A; passed; lines 1, 4; perhaps line 3

    From line 2
      old: B; failed; lines 2-3, 5
      new: B; failed; lines 2, 5; perhaps line 3

    From line 4
      old: A; passed; line 4
      new: no attempt

    """
  expect untangle("--compare", input) == CommandResult { exit_code: 1, stdout }
}
