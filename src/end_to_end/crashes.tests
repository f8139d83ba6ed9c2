// Reports with a crash, and the stack trace that may follow it.
import server/scenarios { CommandResult }
import ../main { untangle }

test "a crashed worker's result doesn't pass a test that began before the crash" with scenarios {
  input = """
    === RUN   A
    [w1] !!! CRASH: killed
    [w1] --- PASS: A (0.01s)

    """
  stdout = """
    1 test: 1 interrupted
      interrupted      A (interrupted, then passed)

    Worker w1 crashed at line 2
      unfinished, worker unknown: A (started at line 1)

    == A (started at line 1): interrupted, with no finishing marker of its own
    1 | === RUN   A
    2 | [w1] !!! CRASH: killed
    It may also have written line 3.

    == Uncertain: A (started at line 1) or A (unmatched marker on w1 at line 3)
    3 | [w1] --- PASS: A (0.01s)

    """
  expect untangle("", input) == CommandResult { exit_code: 1, stdout }
}

test "--json gives a crash's suspects, and a subtest within a retry" with scenarios {
  input = """
    [w1] === RUN   A
    === RUN   B
    [w1] !!! CRASH: killed
    [w1] === RETRY A
        === RUN   A/x
    [w1] --- PASS: A (0.01s)

    """
  stdout = [
    `{"tests":[{"name":"A","verdict":"passed_on_retry","attempts":[0,2]},{"name":"B",`,
    `"verdict":"interrupted","attempts":[1]},{"name":"A/x","verdict":"interrupted",`,
    `"attempts":[3]}],"attempts":[{"name":"A","worker":"w1","start":"run",`,
    `"outcome":"interrupted","interrupted_by":"crash","ended_at":3,"lines":[1],`,
    `"uncertain_lines":[3]},{"name":"B","start":"run","outcome":"interrupted",`,
    `"interrupted_by":"end_of_report","lines":[2],"uncertain_lines":[3]},{"name":"A",`,
    `"worker":"w1","start":"retry","outcome":"passed","ended_at":6,"lines":[4,6],`,
    `"uncertain_lines":[]},{"name":"A/x","worker":"w1","start":"within_retry",`,
    `"outcome":"interrupted","interrupted_by":"parent_ended","ended_at":6,"lines":[5],`,
    `"uncertain_lines":[]}],"crashes":[{"line":3,"worker":"w1","victims":[0],"suspects":[1]}],`,
    `"hidden_markers":[],"missing_starts":[],"lines":[{"number":1,"owners":[0],`,
    `"text":"[w1] === RUN   A\n"},{"number":2,"owners":[1],"text":"=== RUN   B\n"},{"number":3,`,
    `"owners":[0,1],"text":"[w1] !!! CRASH: killed\n"},{"number":4,"owners":[2],`,
    `"text":"[w1] === RETRY A\n"},{"number":5,"owners":[3],"text":"    === RUN   A/x\n"},`,
    `{"number":6,"owners":[2],"text":"[w1] --- PASS: A (0.01s)\n"}]}`,
    "\n",
  ].join("")
  expect untangle("--json", input) == CommandResult { exit_code: 1, stdout }
}

test "a dead worker's stack trace is shown with the test that it was running" with scenarios {
  input = """
    [w1] === RUN   A
    [w2] === RUN   B
    [w2] !!! CRASH: panic
    goroutine 1 [running]:
    [w1] --- PASS: A (0.01s)

    """
  stdout = """
    2 tests: 1 passed, 1 interrupted
      interrupted      B

    Worker w2 crashed at line 3
      unfinished: B (started on w2 at line 2)

    == B (started on w2 at line 2): interrupted by the crash at line 3
    2 | [w2] === RUN   B
    3 | [w2] !!! CRASH: panic
    4 ? goroutine 1 [running]:
    Line 4 may be from A (started on w1 at line 1).

    Lines shown: 3 of 5

    """
  expect untangle("--failures", input) == CommandResult { exit_code: 1, stdout }
  expect untangle("--test B", input) == CommandResult { exit_code: 1, stdout }
}

test "a trace may be from any crash since the last start or finishing marker" with scenarios {
  input = """
    [w1] === RUN   A
    [w2] === RUN   B
    [w2]     === RUN   B/x
    [w3] === RUN   C
    [w2] !!! CRASH: panic
    trace one
    [w1]     still here
    [w3] !!! CRASH: panic
    trace two
    [w2] === RUN   D
    later
    [w2] --- PASS: D (0.01s)
    [w1] --- PASS: A (0.01s)

    """
  stdout = """
    5 tests: 2 passed, 3 interrupted
      passed           A
      interrupted      B
      interrupted      B/x
      interrupted      C
      passed           D

    Worker w2 crashed at line 5
      unfinished: B (started on w2 at line 2)
      unfinished: B/x (started on w2 at line 3)

    Worker w3 crashed at line 8
      unfinished: C (started on w3 at line 4)

    == A (started on w1 at line 1): passed
     1 | [w1] === RUN   A
     7 | [w1]     still here
    13 | [w1] --- PASS: A (0.01s)
    It may also have written lines 6, 9, 11.

    == B (started on w2 at line 2): interrupted by the crash at line 5
     2 | [w2] === RUN   B

    == B/x (started on w2 at line 3): interrupted by the crash at line 5
     3 | [w2]     === RUN   B/x
     5 | [w2] !!! CRASH: panic
    It may also have written lines 6, 9.

    == C (started on w3 at line 4): interrupted by the crash at line 8
     4 | [w3] === RUN   C
     8 | [w3] !!! CRASH: panic
    It may also have written lines 6, 9.

    == D (started on w2 at line 10): passed
    10 | [w2] === RUN   D
    12 | [w2] --- PASS: D (0.01s)
    It may also have written line 11.

    == Uncertain: A (started on w1 at line 1) or B/x (started on w2 at line 3) or C (started on w3 at line 4)
     6 | trace one
     9 | trace two

    == Uncertain: A (started on w1 at line 1) or D (started on w2 at line 10)
    11 | later

    """
  expect untangle("", input) == CommandResult { exit_code: 1, stdout }
}

test "a trace stays outside any test if none is open" with scenarios {
  input = """
    [w2] --- PASS: A (0.01s)
    [w2] === RUN   B
    [w2] !!! CRASH: panic
    goroutine 1 [running]:

    """
  stdout = """
    2 tests: 1 passed, 1 interrupted
      interrupted      B

    Worker w2 crashed at line 3
      unfinished: B (started on w2 at line 2)

    A start may be missing before line 1.

    == B (started on w2 at line 2): interrupted by the crash at line 3
    2 | [w2] === RUN   B
    3 | [w2] !!! CRASH: panic

    == Other lines
    1 | [w2] --- PASS: A (0.01s)
    4 | goroutine 1 [running]:
    Line 1 may be from A (unmatched marker on w2 at line 1).

    Lines shown: 4 of 4

    """
  expect untangle("--failures", input) == CommandResult { exit_code: 1, stdout }
}
