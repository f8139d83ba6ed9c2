// These tests run the real main on a simulated machine.
import json
import server/scenarios { CommandResult, run_command }

pub const sample: Str = embed "../samples/parallel.txt"
const expected_text: Str = embed "../samples/parallel.expected.txt"

// Runs one command on a new machine, whose disk has just these files.
pub fn untangle(arguments: Str, input: Str = "", files: [(Str, [u8])] = []) -> CommandResult {
  var answer = CommandResult {}
  scenarios.run(main, autostart: false, files: files, () => {
    answer = run_command(arguments, input: input)
  })

  answer
}

test "the sample is read from a file or from standard input" with scenarios {
  expected = CommandResult { exit_code: 1, stdout: expected_text }
  expect untangle("sample", files: [("sample", sample)]) == expected
  expect untangle("", sample) == expected
  expect untangle("-", sample) == expected
}

test "each exit code" with scenarios {
  passing = "=== RUN   A\n--- PASS: A (0.0s)\n"
  flaky = "=== RUN   A\n--- FAIL: A (0.0s)\n=== RETRY A\n--- PASS: A (0.0s)\n"
  expect untangle("", passing).exit_code == 0
  expect untangle("", passing + "[w1] !!! CRASH: idle\n").exit_code == 1
  expect untangle("", flaky).exit_code == 3
  expect untangle("", "[w2] === RUN   B\n=== RETRY A\n--- PASS: A (0.0s)\n").exit_code == 1
  late = "[w1] === RUN   A\n[w2] === RETRY A\n[w2] --- PASS: A (0.0s)\n[w1] --- FAIL: A (0.0s)\n"
  expect untangle("", late).exit_code == 1
  expect untangle("") == CommandResult { exit_code: 1, stdout: "No tests\n" }
  expect untangle("x")
    == CommandResult { exit_code: 2, stderr: "untangle: \"x\": no such file or folder\n" }
}

test "--compare says whether the old reader agrees" with scenarios {
  expect untangle("--compare", "=== RUN   A\n--- FAIL: A (0.0s)\n")
    == CommandResult { stdout: "The readers agree.\n" }
  parallel = untangle("--compare sample", files: [("sample", sample)])
  expect parallel.exit_code == 1 and parallel.stdout.starts_with("The readers disagree")
}

test "--json has the same exit code, and doesn't go with --compare" with scenarios {
  result = untangle("--json sample", files: [("sample", sample)])
  expect result.exit_code == 1
  expect json.parse(result.stdout).at("tests").item(0).at("verdict").text() == "passed_on_retry"
  expect untangle("--json --compare sample", files: [("sample", sample)]).exit_code == 2
}

test "a byte order mark doesn't hide the first test" with scenarios {
  input = """
    \u{feff}=== RUN   A
    === RUN   B
    --- PASS: B (0.01s)

    """
  stdout = """
    2 tests: 1 passed, 1 interrupted
      interrupted      A
      passed           B

    == A (started at line 1): interrupted, with no finishing marker of its own
    1 | \u{feff}=== RUN   A

    == B (started at line 2): passed
    2 | === RUN   B
    3 | --- PASS: B (0.01s)

    """
  expect untangle("", input) == CommandResult { exit_code: 1, stdout }
}

test "a byte order mark doesn't hide a tag, and a logged message may quote a marker"
    with scenarios {
  input = """
    \u{feff}[w1] === RUN   A
    [w1]     want --- FAIL: A (0.01s)
    --- expected
    [w1] --- PASS: A (0.01s)

    """
  stdout = """
    1 test: 1 passed
      passed           A

    == A (started on w1 at line 1): passed
    1 | \u{feff}[w1] === RUN   A
    2 | [w1]     want --- FAIL: A (0.01s)
    3 | --- expected
    4 | [w1] --- PASS: A (0.01s)

    """
  expect untangle("", input) == CommandResult { exit_code: 0, stdout }
}

test "a crash that follows output with no newline is pointed out" with scenarios {
  input = """
    [w1] === RUN   A
    dots...[w2] === RUN   B
    [w1] --- PASS: A (0.01s)
    bye[w2] !!! CRASH: killed

    """
  stdout = """
    1 test: 1 passed
      passed           A

    A marker may be hidden in lines 2, 4.

    == A (started on w1 at line 1): passed
    1 | [w1] === RUN   A
    2 | dots...[w2] === RUN   B
    3 | [w1] --- PASS: A (0.01s)

    == Outside any test
    4 | bye[w2] !!! CRASH: killed

    """
  expect untangle("", input) == CommandResult { exit_code: 4, stdout }
  expect untangle("--json", input).exit_code == 4
  expect untangle("--compare", input).exit_code == 0
}

test "a marker after a color code, or cut short, is pointed out in a run with a retry"
    with scenarios {
  input = """
    === RUN   A
        want --- PASS: B (0.01s)
    --- FAIL: A (0.01s)
    === RETRY A
    --- PASS: A (0.01s)
    \x1b[0m=== RUN   B
    --- FAIL: B (0.
    """
  stdout = """
    1 test: 1 passed on retry
      passed on retry  A (failed, then passed)

    A marker may be hidden in lines 6-7.

    == A (started at line 1): failed
    1 | === RUN   A
    2 |     want --- PASS: B (0.01s)
    3 | --- FAIL: A (0.01s)

    == A (retried at line 4): passed
    4 | === RETRY A
    5 | --- PASS: A (0.01s)

    == Outside any test
    6 | \x1b[0m=== RUN   B
    7 | --- FAIL: B (0.

    """
  expect untangle("", input) == CommandResult { exit_code: 4, stdout }
}

test "a silent test doesn't spoil its worker's next transcript" with scenarios {
  input = """
    [w1] === RUN   A
    progress...[w1] --- FAIL: A (0.10s)
    [w1] === RUN   B
    [w1]     hi
    [w1] --- PASS: B (0.01s)

    """
  stdout = """
    2 tests: 1 passed, 1 interrupted
      interrupted      A
      passed           B

    A marker may be hidden in line 2.

    == A (started on w1 at line 1): interrupted when its worker moved on at line 3
    1 | [w1] === RUN   A
    2 | progress...[w1] --- FAIL: A (0.10s)

    == B (started on w1 at line 3): passed
    3 | [w1] === RUN   B
    4 | [w1]     hi
    5 | [w1] --- PASS: B (0.01s)

    """
  expect untangle("", input) == CommandResult { exit_code: 1, stdout }
  expect untangle("--compare", input) == CommandResult { stdout: "The readers agree.\n" }
}

test "a retry can make up for a test that its worker moved on from" with scenarios {
  input = """
    [w1] === RUN   A
    [w1]     === RUN   A/x
    [w1] === RUN   B
    [w2] === RETRY A
    [w1]     saw !!! CRASH: no
    [w2] --- PASS: A (0.01s)
    [w1] --- PASS: B (0.01s)

    """
  stdout = [
    `{"tests":[{"name":"A","verdict":"passed_on_retry","attempts":[0,3]},`,
    `{"name":"A/x","verdict":"interrupted","attempts":[1]},`,
    `{"name":"B","verdict":"passed","attempts":[2]}],"attempts":[{"name":"A","worker":"w1",`,
    `"start":"run","outcome":"interrupted","interrupted_by":"moved_on","ended_at":3,`,
    `"lines":[1],"uncertain_lines":[]},{"name":"A/x","worker":"w1","start":"run",`,
    `"outcome":"interrupted","interrupted_by":"moved_on","ended_at":3,"lines":[2],`,
    `"uncertain_lines":[]},{"name":"B","worker":"w1","start":"run","outcome":"passed",`,
    `"ended_at":7,"lines":[3,5,7],"uncertain_lines":[]},`,
    `{"name":"A","worker":"w2","start":"retry","outcome":"passed","ended_at":6,"lines":[4,6],`,
    `"uncertain_lines":[]}],"crashes":[],"hidden_markers":[],"missing_starts":[],`,
    `"lines":[{"number":1,`,
    `"owners":[0],"text":"[w1] === RUN   A\n"},`,
    `{"number":2,"owners":[1],"text":"[w1]     === RUN   A/x\n"},`,
    `{"number":3,"owners":[2],"text":"[w1] === RUN   B\n"},`,
    `{"number":4,"owners":[3],"text":"[w2] === RETRY A\n"},`,
    `{"number":5,"owners":[2],"text":"[w1]     saw !!! CRASH: no\n"},`,
    `{"number":6,"owners":[3],"text":"[w2] --- PASS: A (0.01s)\n"},`,
    `{"number":7,"owners":[2],"text":"[w1] --- PASS: B (0.01s)\n"}]}`,
    "\n",
  ].join("")
  expect untangle("--json", input) == CommandResult { exit_code: 1, stdout }
}

test "a test that its worker moved on from gets no late result, and no later crash" with scenarios {
  input = """
    === RUN   A
    [w1] === RUN   B
    [w2] === RUN   C
    [w1] === RUN   D
    [w1] --- PASS: B (0.01s)
    [w1] !!! CRASH: killed
    x[w2] --- SKIP: C (0.00s)

    """
  stdout = """
    4 tests: 4 interrupted
      interrupted      A
      interrupted      B (interrupted, then passed)
      interrupted      C
      interrupted      D

    Worker w1 crashed at line 6
      unfinished: D (started on w1 at line 4)
      unfinished, worker unknown: A (started at line 1)

    A marker may be hidden in line 7.

    A start may be missing before line 5.

    == A (started at line 1): interrupted, with no finishing marker of its own
    1 | === RUN   A
    It may also have written lines 6-7.

    == B (started on w1 at line 2): interrupted when its worker moved on at line 4
    2 | [w1] === RUN   B

    == C (started on w2 at line 3): interrupted, with no finishing marker of its own
    3 | [w2] === RUN   C
    It may also have written line 7.

    == D (started on w1 at line 4): interrupted by the crash at line 6
    4 | [w1] === RUN   D
    It may also have written lines 6-7.

    == B (unmatched marker on w1 at line 5): passed
    5 | [w1] --- PASS: B (0.01s)

    == Uncertain: A (started at line 1) or D (started on w1 at line 4)
    6 | [w1] !!! CRASH: killed

    == Uncertain: A (started at line 1) or C (started on w2 at line 3) or D (started on w1 at line 4)
    7 | x[w2] --- SKIP: C (0.00s)

    """
  expect untangle("", input) == CommandResult { exit_code: 1, stdout }
}

test "a report that lost its top exits with 4, and --failures shows why" with scenarios {
  input = """
    [w1] --- PASS: Cart (0.01s)
    [w2]     === RUN   Sync/upload
    [w2]         sent
    [w2]     --- PASS: Sync/upload (0.01s)

    """
  stdout = """
    2 tests: 2 passed

    A start may be missing before lines 1-2.

    == Other lines
    1 | [w1] --- PASS: Cart (0.01s)
    2 | [w2]     === RUN   Sync/upload
    Line 1 may be from Cart (unmatched marker on w1 at line 1).
    Line 2 may be from Sync/upload (started on w2 at line 2).

    Lines shown: 2 of 4

    """
  expect untangle("--failures", input) == CommandResult { exit_code: 4, stdout }
}

test "a missing start is noted after the hidden markers" with scenarios {
  input = """
    === RUN   A
    dots    === RUN   A/x
            === RUN   A/x/y
            --- PASS: A/x/y (0.01s)
        --- PASS: A/x (0.01s)
    --- PASS: A (0.01s)

    """
  stdout = """
    3 tests: 3 passed
      passed           A
      passed           A/x/y
      passed           A/x

    A marker may be hidden in line 2.

    A start may be missing before lines 3, 5.

    == A (started at line 1): passed
    1 | === RUN   A
    2 | dots    === RUN   A/x
    6 | --- PASS: A (0.01s)

    == A/x/y (started at line 3): passed
    3 |         === RUN   A/x/y
    4 |         --- PASS: A/x/y (0.01s)

    == A/x (unmatched marker at line 5): passed
    5 |     --- PASS: A/x (0.01s)

    """
  expect untangle("", input) == CommandResult { exit_code: 4, stdout }
}

test "--json lists the lines that lack a start, and --known doesn't let them through"
    with scenarios {
  input = """
    [w1] === RUN   A
    [w2]     === RUN   A/x
    [w2]     --- PASS: A/x (0.01s)
    [w1] --- PASS: A (0.01s)
    [w3] --- FAIL: Tax (0.02s)

    """
  stdout = [
    `{"tests":[{"name":"A","verdict":"passed","attempts":[0]},{"name":"A/x","verdict":"passed",`,
    `"attempts":[1]},{"name":"Tax","verdict":"failed","attempts":[2]}],"attempts":[{"name":"A",`,
    `"worker":"w1","start":"run","outcome":"passed","ended_at":4,"lines":[1,4],`,
    `"uncertain_lines":[]},{"name":"A/x","worker":"w2","start":"run","outcome":"passed",`,
    `"ended_at":3,"lines":[2,3],"uncertain_lines":[]},{"name":"Tax","worker":"w3",`,
    `"start":"missing","outcome":"failed","ended_at":5,"lines":[5],"uncertain_lines":[]}],`,
    `"crashes":[],"hidden_markers":[],"missing_starts":[2,5],"lines":[{"number":1,"owners":[0],`,
    `"text":"[w1] === RUN   A\n"},{"number":2,"owners":[1],"text":"[w2]     === RUN   A/x\n"},`,
    `{"number":3,"owners":[1],"text":"[w2]     --- PASS: A/x (0.01s)\n"},{"number":4,`,
    `"owners":[0],"text":"[w1] --- PASS: A (0.01s)\n"},{"number":5,"owners":[2],`,
    `"text":"[w3] --- FAIL: Tax (0.02s)\n"}]}`,
    "\n",
  ].join("")
  expect untangle("--json --known Tax", input) == CommandResult { exit_code: 4, stdout }
}

test "a dead worker's stack trace is shown with the test that it was running" with scenarios {
  input = """
    [w1] === RUN   A
    [w2] === RUN   B
    [w2] !!! CRASH: panic
    goroutine 1 [running]:
    [w1] --- PASS: A (0.01s)

    """
  stdout = """
    2 tests: 1 passed, 1 interrupted
      interrupted      B

    Worker w2 crashed at line 3
      unfinished: B (started on w2 at line 2)

    == B (started on w2 at line 2): interrupted by the crash at line 3
    2 | [w2] === RUN   B
    3 | [w2] !!! CRASH: panic
    4 ? goroutine 1 [running]:
    Line 4 may be from A (started on w1 at line 1).

    Lines shown: 3 of 5

    """
  expect untangle("--failures", input) == CommandResult { exit_code: 1, stdout }
  expect untangle("--test B", input) == CommandResult { exit_code: 1, stdout }
}

test "a trace may be from any crash since the last start or finishing marker" with scenarios {
  input = """
    [w1] === RUN   A
    [w2] === RUN   B
    [w2]     === RUN   B/x
    [w3] === RUN   C
    [w2] !!! CRASH: panic
    trace one
    [w1]     still here
    [w3] !!! CRASH: panic
    trace two
    [w2] === RUN   D
    later
    [w2] --- PASS: D (0.01s)
    [w1] --- PASS: A (0.01s)

    """
  stdout = """
    5 tests: 2 passed, 3 interrupted
      passed           A
      interrupted      B
      interrupted      B/x
      interrupted      C
      passed           D

    Worker w2 crashed at line 5
      unfinished: B (started on w2 at line 2)
      unfinished: B/x (started on w2 at line 3)

    Worker w3 crashed at line 8
      unfinished: C (started on w3 at line 4)

    == A (started on w1 at line 1): passed
     1 | [w1] === RUN   A
     7 | [w1]     still here
    13 | [w1] --- PASS: A (0.01s)
    It may also have written lines 6, 9, 11.

    == B (started on w2 at line 2): interrupted by the crash at line 5
     2 | [w2] === RUN   B

    == B/x (started on w2 at line 3): interrupted by the crash at line 5
     3 | [w2]     === RUN   B/x
     5 | [w2] !!! CRASH: panic
    It may also have written lines 6, 9.

    == C (started on w3 at line 4): interrupted by the crash at line 8
     4 | [w3] === RUN   C
     8 | [w3] !!! CRASH: panic
    It may also have written lines 6, 9.

    == D (started on w2 at line 10): passed
    10 | [w2] === RUN   D
    12 | [w2] --- PASS: D (0.01s)
    It may also have written line 11.

    == Uncertain: A (started on w1 at line 1) or B/x (started on w2 at line 3) or C (started on w3 at line 4)
     6 | trace one
     9 | trace two

    == Uncertain: A (started on w1 at line 1) or D (started on w2 at line 10)
    11 | later

    """
  expect untangle("", input) == CommandResult { exit_code: 1, stdout }
}

test "a trace stays outside any test if none is open" with scenarios {
  input = """
    [w2] --- PASS: A (0.01s)
    [w2] === RUN   B
    [w2] !!! CRASH: panic
    goroutine 1 [running]:

    """
  stdout = """
    2 tests: 1 passed, 1 interrupted
      interrupted      B

    Worker w2 crashed at line 3
      unfinished: B (started on w2 at line 2)

    A start may be missing before line 1.

    == B (started on w2 at line 2): interrupted by the crash at line 3
    2 | [w2] === RUN   B
    3 | [w2] !!! CRASH: panic

    == Other lines
    1 | [w2] --- PASS: A (0.01s)
    4 | goroutine 1 [running]:
    Line 1 may be from A (unmatched marker on w2 at line 1).

    Lines shown: 4 of 4

    """
  expect untangle("--failures", input) == CommandResult { exit_code: 1, stdout }
}

test "a file keeps its CR LF endings, and its last line gets a newline" with scenarios {
  input = """
    [w1] === RUN   Cart\r
    [w1]     want 5, got 6\r
    [w1] --- FAIL: Cart (0.02s)\r
    [w2] === RETRY Cart\r
    [w2] --- PASS: Cart (0.01s)
    """
  stdout = """
    1 test: 1 passed on retry
      passed on retry  Cart (failed, then passed)

    == Cart (started on w1 at line 1): failed
    1 | [w1] === RUN   Cart\r
    2 | [w1]     want 5, got 6\r
    3 | [w1] --- FAIL: Cart (0.02s)\r

    == Cart (retried on w2 at line 4): passed
    4 | [w2] === RETRY Cart\r
    5 | [w2] --- PASS: Cart (0.01s)

    """
  expect untangle("run.txt", files: [("run.txt", input)]) == CommandResult { exit_code: 3, stdout }
}

test "--compare lists each attempt that the readers differ on" with scenarios {
  input = """
    [w1] === RUN   A
    [w2] === RUN   B
    shared
    [w1] --- PASS: A (0.01s)
    [w2] --- FAIL: B (0.01s)

    """
  stdout = """
    The readers disagree about 3 attempts.

    From line 1
      old: A; interrupted; line 1
      new: A; passed; lines 1, 4; perhaps line 3

    From line 2
      old: B; failed; lines 2-3, 5
      new: B; failed; lines 2, 5; perhaps line 3

    From line 4
      old: A; passed; line 4
      new: no attempt

    """
  expect untangle("--compare", input) == CommandResult { exit_code: 1, stdout }
}

test "--json gives a crash's suspects, and a subtest within a retry" with scenarios {
  input = """
    [w1] === RUN   A
    === RUN   B
    [w1] !!! CRASH: killed
    [w1] === RETRY A
        === RUN   A/x
    [w1] --- PASS: A (0.01s)

    """
  stdout = [
    `{"tests":[{"name":"A","verdict":"passed_on_retry","attempts":[0,2]},{"name":"B",`,
    `"verdict":"interrupted","attempts":[1]},{"name":"A/x","verdict":"interrupted",`,
    `"attempts":[3]}],"attempts":[{"name":"A","worker":"w1","start":"run",`,
    `"outcome":"interrupted","interrupted_by":"crash","ended_at":3,"lines":[1],`,
    `"uncertain_lines":[3]},{"name":"B","start":"run","outcome":"interrupted",`,
    `"interrupted_by":"end_of_report","lines":[2],"uncertain_lines":[3]},{"name":"A",`,
    `"worker":"w1","start":"retry","outcome":"passed","ended_at":6,"lines":[4,6],`,
    `"uncertain_lines":[]},{"name":"A/x","worker":"w1","start":"within_retry",`,
    `"outcome":"interrupted","interrupted_by":"parent_ended","ended_at":6,"lines":[5],`,
    `"uncertain_lines":[]}],"crashes":[{"line":3,"worker":"w1","victims":[0],"suspects":[1]}],`,
    `"hidden_markers":[],"missing_starts":[],"lines":[{"number":1,"owners":[0],`,
    `"text":"[w1] === RUN   A\n"},{"number":2,"owners":[1],"text":"=== RUN   B\n"},{"number":3,`,
    `"owners":[0,1],"text":"[w1] !!! CRASH: killed\n"},{"number":4,"owners":[2],`,
    `"text":"[w1] === RETRY A\n"},{"number":5,"owners":[3],"text":"    === RUN   A/x\n"},`,
    `{"number":6,"owners":[2],"text":"[w1] --- PASS: A (0.01s)\n"}]}`,
    "\n",
  ].join("")
  expect untangle("--json", input) == CommandResult { exit_code: 1, stdout }
}

test "a crashed worker's result doesn't pass a test that began before the crash" with scenarios {
  input = """
    === RUN   A
    [w1] !!! CRASH: killed
    [w1] --- PASS: A (0.01s)

    """
  stdout = """
    1 test: 1 interrupted
      interrupted      A (interrupted, then passed)

    Worker w1 crashed at line 2
      unfinished, worker unknown: A (started at line 1)

    == A (started at line 1): interrupted, with no finishing marker of its own
    1 | === RUN   A
    2 | [w1] !!! CRASH: killed
    It may also have written line 3.

    == Uncertain: A (started at line 1) or A (unmatched marker on w1 at line 3)
    3 | [w1] --- PASS: A (0.01s)

    """
  expect untangle("", input) == CommandResult { exit_code: 1, stdout }
}

test "a subtest that's retried without its parent lacks a start" with scenarios {
  input = """
    === RUN   A
        === RUN   A/x
        --- FAIL: A/x (0.01s)
    --- PASS: A (0.01s)
        === RETRY A/x
        --- PASS: A/x (0.01s)

    """
  stdout = """
    2 tests: 1 passed, 1 passed on retry
      passed on retry  A/x (failed, then passed)

    A start may be missing before line 5.

    == A/x (started at line 2): failed
    2 |     === RUN   A/x
    3 |     --- FAIL: A/x (0.01s)

    == Other lines
    5 |     === RETRY A/x
    Line 5 may be from A/x (retried at line 5).

    Lines shown: 3 of 6

    """
  expect untangle("--failures", input) == CommandResult { exit_code: 4, stdout }
}

test "a missing file is named in the error" with scenarios {
  stderr = "untangle: \"absent.txt\": no such file or folder\n"
  expect untangle("absent.txt") == CommandResult { exit_code: 2, stderr }
}
