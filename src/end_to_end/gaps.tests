// Reports in which a marker may be hidden, or a line lacks a start.
import server/scenarios { CommandResult }
import ../main { untangle }

test "a crash that follows output with no newline is pointed out" with scenarios {
  input = """
    [w1] === RUN   A
    dots...[w2] === RUN   B
    [w1] --- PASS: A (0.01s)
    bye[w2] !!! CRASH: killed

    """
  stdout = """
    1 test: 1 passed
      passed           A

    A marker may be hidden in lines 2, 4.

    == A (started on w1 at line 1): passed
    1 | [w1] === RUN   A
    2 | dots...[w2] === RUN   B
    3 | [w1] --- PASS: A (0.01s)

    == Outside any test
    4 | bye[w2] !!! CRASH: killed

    """
  expect untangle("", input) == CommandResult { exit_code: 4, stdout }
  expect untangle("--json", input).exit_code == 4
  expect untangle("--compare", input).exit_code == 0
}

test "a marker after a color code, or cut short, is pointed out in a run with a retry"
    with scenarios {
  input = """
    === RUN   A
        want --- PASS: B (0.01s)
    --- FAIL: A (0.01s)
    === RETRY A
    --- PASS: A (0.01s)
    \x1b[0m=== RUN   B
    --- FAIL: B (0.
    """
  stdout = """
    1 test: 1 passed on retry
      passed on retry  A (failed, then passed)

    A marker may be hidden in lines 6-7.

    == A (started at line 1): failed
    1 | === RUN   A
    2 |     want --- PASS: B (0.01s)
    3 | --- FAIL: A (0.01s)

    == A (retried at line 4): passed
    4 | === RETRY A
    5 | --- PASS: A (0.01s)

    == Outside any test
    6 | \x1b[0m=== RUN   B
    7 | --- FAIL: B (0.

    """
  expect untangle("", input) == CommandResult { exit_code: 4, stdout }
}

test "a report that lost its top exits with 4, and --failures shows why" with scenarios {
  input = """
    [w1] --- PASS: Cart (0.01s)
    [w2]     === RUN   Sync/upload
    [w2]         sent
    [w2]     --- PASS: Sync/upload (0.01s)

    """
  stdout = """
    2 tests: 2 passed

    A start may be missing before lines 1-2.

    == Other lines
    1 | [w1] --- PASS: Cart (0.01s)
    2 | [w2]     === RUN   Sync/upload
    Line 1 may be from Cart (unmatched marker on w1 at line 1).
    Line 2 may be from Sync/upload (started on w2 at line 2).

    Lines shown: 2 of 4

    """
  expect untangle("--failures", input) == CommandResult { exit_code: 4, stdout }
}

test "a subtest that's retried without its parent lacks a start" with scenarios {
  input = """
    === RUN   A
        === RUN   A/x
        --- FAIL: A/x (0.01s)
    --- PASS: A (0.01s)
        === RETRY A/x
        --- PASS: A/x (0.01s)

    """
  stdout = """
    2 tests: 1 passed, 1 passed on retry
      passed on retry  A/x (failed, then passed)

    A start may be missing before line 5.

    == A/x (started at line 2): failed
    2 |     === RUN   A/x
    3 |     --- FAIL: A/x (0.01s)

    == Other lines
    5 |     === RETRY A/x
    Line 5 may be from A/x (retried at line 5).

    Lines shown: 3 of 6

    """
  expect untangle("--failures", input) == CommandResult { exit_code: 4, stdout }
}

test "a missing start is noted after the hidden markers" with scenarios {
  input = """
    === RUN   A
    dots    === RUN   A/x
            === RUN   A/x/y
            --- PASS: A/x/y (0.01s)
        --- PASS: A/x (0.01s)
    --- PASS: A (0.01s)

    """
  stdout = """
    3 tests: 3 passed
      passed           A
      passed           A/x/y
      passed           A/x

    A marker may be hidden in line 2.

    A start may be missing before lines 3, 5.

    == A (started at line 1): passed
    1 | === RUN   A
    2 | dots    === RUN   A/x
    6 | --- PASS: A (0.01s)

    == A/x/y (started at line 3): passed
    3 |         === RUN   A/x/y
    4 |         --- PASS: A/x/y (0.01s)

    == A/x (unmatched marker at line 5): passed
    5 |     --- PASS: A/x (0.01s)

    """
  expect untangle("", input) == CommandResult { exit_code: 4, stdout }
}

test "--json lists the lines that lack a start, and --known doesn't let them through"
    with scenarios {
  input = """
    [w1] === RUN   A
    [w2]     === RUN   A/x
    [w2]     --- PASS: A/x (0.01s)
    [w1] --- PASS: A (0.01s)
    [w3] --- FAIL: Tax (0.02s)

    """
  stdout = [
    `{"tests":[{"name":"A","verdict":"passed","attempts":[0]},{"name":"A/x","verdict":"passed",`,
    `"attempts":[1]},{"name":"Tax","verdict":"failed","attempts":[2]}],"attempts":[{"name":"A",`,
    `"worker":"w1","start":"run","outcome":"passed","ended_at":4,"lines":[1,4],`,
    `"uncertain_lines":[]},{"name":"A/x","worker":"w2","start":"run","outcome":"passed",`,
    `"ended_at":3,"lines":[2,3],"uncertain_lines":[]},{"name":"Tax","worker":"w3",`,
    `"start":"missing","outcome":"failed","ended_at":5,"lines":[5],"uncertain_lines":[]}],`,
    `"crashes":[],"hidden_markers":[],"missing_starts":[2,5],"lines":[{"number":1,"owners":[0],`,
    `"text":"[w1] === RUN   A\n"},{"number":2,"owners":[1],"text":"[w2]     === RUN   A/x\n"},`,
    `{"number":3,"owners":[1],"text":"[w2]     --- PASS: A/x (0.01s)\n"},{"number":4,`,
    `"owners":[0],"text":"[w1] --- PASS: A (0.01s)\n"},{"number":5,"owners":[2],`,
    `"text":"[w3] --- FAIL: Tax (0.02s)\n"}]}`,
    "\n",
  ].join("")
  expect untangle("--json --known Tax", input) == CommandResult { exit_code: 4, stdout }
}
