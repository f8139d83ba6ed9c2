// Reports in which a worker starts another test, and leaves one unfinished.
import server/scenarios { CommandResult }
import ../main { untangle }

test "a silent test doesn't spoil its worker's next transcript" with scenarios {
  input = """
    [w1] === RUN   A
    progress...[w1] --- FAIL: A (0.10s)
    [w1] === RUN   B
    [w1]     hi
    [w1] --- PASS: B (0.01s)

    """
  stdout = """
    2 tests: 1 passed, 1 interrupted
      interrupted      A
      passed           B

    A marker may be hidden in line 2.

    == A (started on w1 at line 1): interrupted when its worker moved on at line 3
    1 | [w1] === RUN   A
    2 | progress...[w1] --- FAIL: A (0.10s)

    == B (started on w1 at line 3): passed
    3 | [w1] === RUN   B
    4 | [w1]     hi
    5 | [w1] --- PASS: B (0.01s)

    """
  expect untangle("", input) == CommandResult { exit_code: 1, stdout }
  expect untangle("--compare", input) == CommandResult { stdout: "The readers agree.\n" }
}

test "a retry can make up for a test that its worker moved on from" with scenarios {
  input = """
    [w1] === RUN   A
    [w1]     === RUN   A/x
    [w1] === RUN   B
    [w2] === RETRY A
    [w1]     saw !!! CRASH: no
    [w2] --- PASS: A (0.01s)
    [w1] --- PASS: B (0.01s)

    """
  stdout = [
    `{"tests":[{"name":"A","verdict":"passed_on_retry","attempts":[0,3]},`,
    `{"name":"A/x","verdict":"interrupted","attempts":[1]},`,
    `{"name":"B","verdict":"passed","attempts":[2]}],"attempts":[{"name":"A","worker":"w1",`,
    `"start":"run","outcome":"interrupted","interrupted_by":"moved_on","ended_at":3,`,
    `"lines":[1],"uncertain_lines":[]},{"name":"A/x","worker":"w1","start":"run",`,
    `"outcome":"interrupted","interrupted_by":"moved_on","ended_at":3,"lines":[2],`,
    `"uncertain_lines":[]},{"name":"B","worker":"w1","start":"run","outcome":"passed",`,
    `"ended_at":7,"lines":[3,5,7],"uncertain_lines":[]},`,
    `{"name":"A","worker":"w2","start":"retry","outcome":"passed","ended_at":6,"lines":[4,6],`,
    `"uncertain_lines":[]}],"crashes":[],"hidden_markers":[],"missing_starts":[],`,
    `"lines":[{"number":1,`,
    `"owners":[0],"text":"[w1] === RUN   A\n"},`,
    `{"number":2,"owners":[1],"text":"[w1]     === RUN   A/x\n"},`,
    `{"number":3,"owners":[2],"text":"[w1] === RUN   B\n"},`,
    `{"number":4,"owners":[3],"text":"[w2] === RETRY A\n"},`,
    `{"number":5,"owners":[2],"text":"[w1]     saw !!! CRASH: no\n"},`,
    `{"number":6,"owners":[3],"text":"[w2] --- PASS: A (0.01s)\n"},`,
    `{"number":7,"owners":[2],"text":"[w1] --- PASS: B (0.01s)\n"}]}`,
    "\n",
  ].join("")
  expect untangle("--json", input) == CommandResult { exit_code: 1, stdout }
}

test "a test that its worker moved on from gets no late result, and no later crash" with scenarios {
  input = """
    === RUN   A
    [w1] === RUN   B
    [w2] === RUN   C
    [w1] === RUN   D
    [w1] --- PASS: B (0.01s)
    [w1] !!! CRASH: killed
    x[w2] --- SKIP: C (0.00s)

    """
  stdout = """
    4 tests: 4 interrupted
      interrupted      A
      interrupted      B (interrupted, then passed)
      interrupted      C
      interrupted      D

    Worker w1 crashed at line 6
      unfinished: D (started on w1 at line 4)
      unfinished, worker unknown: A (started at line 1)

    A marker may be hidden in line 7.

    A start may be missing before line 5.

    == A (started at line 1): interrupted, with no finishing marker of its own
    1 | === RUN   A
    It may also have written lines 6-7.

    == B (started on w1 at line 2): interrupted when its worker moved on at line 4
    2 | [w1] === RUN   B

    == C (started on w2 at line 3): interrupted, with no finishing marker of its own
    3 | [w2] === RUN   C
    It may also have written line 7.

    == D (started on w1 at line 4): interrupted by the crash at line 6
    4 | [w1] === RUN   D
    It may also have written lines 6-7.

    == B (unmatched marker on w1 at line 5): passed
    5 | [w1] --- PASS: B (0.01s)

    == Uncertain: A (started at line 1) or D (started on w1 at line 4)
    6 | [w1] !!! CRASH: killed

    == Uncertain: A (started at line 1) or C (started on w2 at line 3) or D (started on w1 at line 4)
    7 | x[w2] --- SKIP: C (0.00s)

    """
  expect untangle("", input) == CommandResult { exit_code: 1, stdout }
}
