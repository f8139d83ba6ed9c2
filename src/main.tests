// These tests run the real main on a simulated machine.
import json
import server/scenarios { CommandResult, run_command }

const sample: Str = embed "../samples/parallel.txt"
const expected_text: Str = embed "../samples/parallel.expected.txt"

fn with_tool(scene: fn()) {
  scenarios.run(main, autostart: false, files: [("sample", sample)], scene)
}

test "the sample is read from a file or from standard input" with scenarios {
  with_tool(() => {
    expected = CommandResult { exit_code: 1, stdout: expected_text }
    expect run_command("sample") == expected
    expect run_command("", input: sample) == expected
    expect run_command("-", input: sample) == expected
  })
}

test "each exit code" with scenarios {
  with_tool(() => {
    passing = "=== RUN   A\n--- PASS: A (0.0s)\n"
    flaky = "=== RUN   A\n--- FAIL: A (0.0s)\n=== RETRY A\n--- PASS: A (0.0s)\n"
    expect run_command("", input: passing).exit_code == 0
    expect run_command("", input: passing + "[w1] !!! CRASH: idle\n").exit_code == 1
    expect run_command("", input: flaky).exit_code == 3
    expect run_command("", input: "[w2] === RUN   B\n=== RETRY A\n--- PASS: A (0.0s)\n").exit_code
      == 1
    late = "[w1] === RUN   A\n[w2] === RETRY A\n[w2] --- PASS: A (0.0s)\n[w1] --- FAIL: A (0.0s)\n"
    expect run_command("", input: late).exit_code == 1
    expect run_command("") == CommandResult { exit_code: 1, stdout: "No tests\n" }
    expect run_command("x")
      == CommandResult { exit_code: 2, stderr: "untangle: \"x\": no such file or folder\n" }
  })
}

test "--compare says whether the old reader agrees" with scenarios {
  with_tool(() => {
    expect run_command("--compare", input: "=== RUN   A\n--- FAIL: A (0.0s)\n")
      == CommandResult { stdout: "The readers agree.\n" }
    parallel = run_command("--compare sample")
    expect parallel.exit_code == 1 and parallel.stdout.starts_with("The readers disagree")
  })
}

test "--json has the same exit code, and doesn't go with --compare" with scenarios {
  with_tool(() => {
    result = run_command("--json sample")
    expect result.exit_code == 1
    expect json.parse(result.stdout).at("tests").item(0).at("verdict").text() == "passed_on_retry"
    expect run_command("--json --compare sample").exit_code == 2
  })
}

test "a byte order mark doesn't hide the first test" with scenarios {
  input = """
    \u{feff}=== RUN   A
    === RUN   B
    --- PASS: B (0.01s)

    """
  stdout = """
    2 tests: 1 passed, 1 interrupted
      interrupted      A
      passed           B

    == A (started at line 1): interrupted, with no finishing marker of its own
    1 | \u{feff}=== RUN   A

    == B (started at line 2): passed
    2 | === RUN   B
    3 | --- PASS: B (0.01s)

    """
  with_tool(() => {
    expect run_command("", input: input) == CommandResult { exit_code: 1, stdout }
  })
}

test "a byte order mark doesn't hide a tag, and a logged message may quote a marker"
    with scenarios {
  input = """
    \u{feff}[w1] === RUN   A
    [w1]     want --- FAIL: A (0.01s)
    --- expected
    [w1] --- PASS: A (0.01s)

    """
  stdout = """
    1 test: 1 passed
      passed           A

    == A (started on w1 at line 1): passed
    1 | \u{feff}[w1] === RUN   A
    2 | [w1]     want --- FAIL: A (0.01s)
    3 | --- expected
    4 | [w1] --- PASS: A (0.01s)

    """
  with_tool(() => {
    expect run_command("", input: input) == CommandResult { exit_code: 0, stdout }
  })
}

test "a crash that follows output with no newline is pointed out" with scenarios {
  input = """
    [w1] === RUN   A
    dots...[w2] === RUN   B
    [w1] --- PASS: A (0.01s)
    bye[w2] !!! CRASH: killed

    """
  stdout = """
    1 test: 1 passed
      passed           A

    A marker may be hidden in lines 2, 4.

    == A (started on w1 at line 1): passed
    1 | [w1] === RUN   A
    2 | dots...[w2] === RUN   B
    3 | [w1] --- PASS: A (0.01s)

    == Outside any test
    4 | bye[w2] !!! CRASH: killed

    """
  with_tool(() => {
    expect run_command("", input: input) == CommandResult { exit_code: 4, stdout }
    expect run_command("--json", input: input).exit_code == 4
    expect run_command("--compare", input: input).exit_code == 0
  })
}

test "a marker after a color code, or cut short, is pointed out in a run with a retry"
    with scenarios {
  input = """
    === RUN   A
        want --- PASS: B (0.01s)
    --- FAIL: A (0.01s)
    === RETRY A
    --- PASS: A (0.01s)
    \x1b[0m=== RUN   B
    --- FAIL: B (0.
    """
  stdout = """
    1 test: 1 passed on retry
      passed on retry  A (failed, then passed)

    A marker may be hidden in lines 6-7.

    == A (started at line 1): failed
    1 | === RUN   A
    2 |     want --- PASS: B (0.01s)
    3 | --- FAIL: A (0.01s)

    == A (retried at line 4): passed
    4 | === RETRY A
    5 | --- PASS: A (0.01s)

    == Outside any test
    6 | \x1b[0m=== RUN   B
    7 | --- FAIL: B (0.

    """
  with_tool(() => {
    expect run_command("", input: input) == CommandResult { exit_code: 4, stdout }
  })
}
