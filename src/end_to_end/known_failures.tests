// What --known lets through, and what it prints.
import server/scenarios { CommandResult }
import ../main { untangle }

const tax_fails = """
  [w1] === RUN   Cart
  [w2] === RUN   Tax
  [w2]     want 5, got 6
  [w2] --- FAIL: Tax (0.02s)
  [w1] --- PASS: Cart (0.03s)

  """

test "a known failure is marked in the summary, and is still reported as failed" with scenarios {
  stdout = """
    2 tests: 1 passed, 1 failed
      passed           Cart
      failed           Tax [known]

    == Cart (started on w1 at line 1): passed
    1 | [w1] === RUN   Cart
    5 | [w1] --- PASS: Cart (0.03s)

    == Tax (started on w2 at line 2): failed
    2 | [w2] === RUN   Tax
    3 | [w2]     want 5, got 6
    4 | [w2] --- FAIL: Tax (0.02s)

    """
  expect untangle("--known Tax", tax_fails) == CommandResult { exit_code: 3, stdout }
}

test "a known NAME covers its subtests, and --failures still shows them" with scenarios {
  input = """
    [w1] === RUN   Sync
    [w2] === RUN   Cart
    [w1]     === RUN   Sync/upload
    connection reset
    [w1]     --- FAIL: Sync/upload (0.01s)
    [w1] --- FAIL: Sync (0.01s)
    [w2] --- PASS: Cart (0.03s)
    [w1] === RETRY Sync
    [w1]     no server
    [w1] --- FAIL: Sync (0.01s)

    """
  stdout = """
    3 tests: 1 passed, 2 failed
      failed           Sync (failed, then failed) [known]
      failed           Sync/upload [known]

    == Sync (started on w1 at line 1): failed
     1 | [w1] === RUN   Sync
     6 | [w1] --- FAIL: Sync (0.01s)

    == Sync/upload (started on w1 at line 3): failed
     3 | [w1]     === RUN   Sync/upload
     4 ? connection reset
     5 | [w1]     --- FAIL: Sync/upload (0.01s)
    Line 4 may be from Cart (started on w2 at line 2).

    == Sync (retried on w1 at line 8): failed
     8 | [w1] === RETRY Sync
     9 | [w1]     no server
    10 | [w1] --- FAIL: Sync (0.01s)

    Lines shown: 8 of 10

    """
  expect untangle("--failures --known Sync", input) == CommandResult { exit_code: 3, stdout }
}

test "a known NAME covers neither a longer name nor its parent" with scenarios {
  input = """
    === RUN   Tax
    --- FAIL: Tax (0.02s)
    === RUN   TaxRate
    --- FAIL: TaxRate (0.01s)
    === RUN   Sync
        === RUN   Sync/upload
        --- FAIL: Sync/upload (0.01s)
    --- FAIL: Sync (0.01s)

    """
  stdout = """
    4 tests: 4 failed
      failed           Tax [known]
      failed           TaxRate
      failed           Sync
      failed           Sync/upload [known]

    == Tax (started at line 1): failed
    1 | === RUN   Tax
    2 | --- FAIL: Tax (0.02s)

    == TaxRate (started at line 3): failed
    3 | === RUN   TaxRate
    4 | --- FAIL: TaxRate (0.01s)

    == Sync (started at line 5): failed
    5 | === RUN   Sync
    8 | --- FAIL: Sync (0.01s)

    == Sync/upload (started at line 6): failed
    6 |     === RUN   Sync/upload
    7 |     --- FAIL: Sync/upload (0.01s)

    """
  expect untangle("--known Tax --known Sync/upload", input)
    == CommandResult { exit_code: 1, stdout }
}

test "a known NAME that's only like a failed test's changes nothing" with scenarios {
  name = each("Ta", "tax", "Tax/", "Tax/x", "", "--json", "Cart")
  result = untangle("--known '{name}'", tax_fails)
  expect result.exit_code == 1 and result == untangle("", tax_fails)
}

test "a known test may pass, and a known NAME may cover nothing" with scenarios {
  input = "=== RUN   Tax\n--- PASS: Tax (0.02s)\n"
  stdout = """
    1 test: 1 passed
      passed           Tax

    == Tax (started at line 1): passed
    1 | === RUN   Tax
    2 | --- PASS: Tax (0.02s)

    """
  expect untangle("--known Tax --known Gone", input) == CommandResult { exit_code: 0, stdout }
}

test "an interrupted test is never a known failure" with scenarios {
  input = """
    === RUN   Tax
    --- FAIL: Tax (0.02s)
    === RUN   Sync
        waiting

    """
  stdout = """
    2 tests: 1 failed, 1 interrupted
      failed           Tax [known]
      interrupted      Sync

    == Tax (started at line 1): failed
    1 | === RUN   Tax
    2 | --- FAIL: Tax (0.02s)

    == Sync (started at line 3): interrupted, with no finishing marker of its own
    3 | === RUN   Sync
    4 |     waiting

    """
  expect untangle("--known Tax --known Sync", input) == CommandResult { exit_code: 1, stdout }
}

test "a crash makes the run red, even in a known failure" with scenarios {
  input = """
    [w1] === RUN   Tax
    [w1] !!! CRASH: signal: killed
    [w2] === RETRY Tax
    [w2] --- FAIL: Tax (0.02s)

    """
  stdout = """
    1 test: 1 failed
      failed           Tax (interrupted, then failed) [known]

    Worker w1 crashed at line 2
      unfinished: Tax (started on w1 at line 1)

    == Tax (started on w1 at line 1): interrupted by the crash at line 2
    1 | [w1] === RUN   Tax
    2 | [w1] !!! CRASH: signal: killed

    == Tax (retried on w2 at line 3): failed
    3 | [w2] === RETRY Tax
    4 | [w2] --- FAIL: Tax (0.02s)

    """
  expect untangle("--known Tax", input) == CommandResult { exit_code: 1, stdout }
}

test "--known doesn't let through a run that ends with an attempt open" with scenarios {
  input = """
    [w1] === RUN   Tax
    [w2] === RUN   Tax
    [w2] --- FAIL: Tax (0.01s)

    """
  stdout = """
    1 test: 1 failed
      failed           Tax (interrupted, then failed) [known]

    == Tax (started on w1 at line 1): interrupted, with no finishing marker of its own
    1 | [w1] === RUN   Tax

    == Tax (started on w2 at line 2): failed
    2 | [w2] === RUN   Tax
    3 | [w2] --- FAIL: Tax (0.01s)

    """
  expect untangle("--known Tax", input) == CommandResult { exit_code: 1, stdout }
}

test "a known failure may have an attempt that was interrupted earlier" with scenarios {
  input = """
    === RUN   Tax
    === RETRY Tax
    --- FAIL: Tax (0.01s)

    """
  stdout = """
    1 test: 1 failed
      failed           Tax (interrupted, then failed) [known]

    == Tax (started at line 1): interrupted, and started again at line 2
    1 | === RUN   Tax

    == Tax (retried at line 2): failed
    2 | === RETRY Tax
    3 | --- FAIL: Tax (0.01s)

    """
  expect untangle("--known Tax", input) == CommandResult { exit_code: 3, stdout }
}

test "--test marks a known failure that it doesn't choose" with scenarios {
  stdout = """
    2 tests: 1 passed, 1 failed
      passed           Cart
      failed           Tax [known]

    == Cart (started on w1 at line 1): passed
    1 | [w1] === RUN   Cart
    5 | [w1] --- PASS: Cart (0.03s)

    Lines shown: 2 of 5

    """
  expect untangle("--test Cart --known Tax", tax_fails) == CommandResult { exit_code: 3, stdout }
  expect untangle("--test Gone --known Gone", tax_fails)
    == CommandResult { exit_code: 2, stderr: "untangle: no such test: Gone\n" }
}

test "--known changes only the exit code of --json" with scenarios {
  input = "=== RUN   Tax\n--- FAIL: Tax (0.02s)\n"
  stdout = [
    `{"tests":[{"name":"Tax","verdict":"failed","attempts":[0]}],"attempts":[{"name":"Tax",`,
    `"start":"run","outcome":"failed","ended_at":2,"lines":[1,2],"uncertain_lines":[]}],`,
    `"crashes":[],"hidden_markers":[],"missing_starts":[],"lines":[{"number":1,"owners":[0],`,
    `"text":"=== RUN   Tax\n"},{"number":2,"owners":[0],"text":"--- FAIL: Tax (0.02s)\n"}]}`,
    "\n",
  ].join("")
  expect untangle("--json --known Tax", input) == CommandResult { exit_code: 3, stdout }
  expect untangle("--json", input) == CommandResult { exit_code: 1, stdout }
}

test "--known doesn't go with --compare" with scenarios {
  result = untangle("--known Tax --compare", tax_fails)
  expect result.exit_code == 2 and result.stdout == ""
  expect result.stderr.contains("--known doesn't go with --compare")
}
