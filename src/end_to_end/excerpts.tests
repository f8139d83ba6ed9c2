// What --failures and --test print.
import server/scenarios { CommandResult }
import ../main { sample, untangle }

const expected_failures: Str = embed "../../samples/parallel.failures.txt"

test "--failures shows what went wrong in the sample, even if a retry made up for it"
    with scenarios {
  expect untangle("--failures sample", files: [("sample", sample)])
    == CommandResult { exit_code: 1, stdout: expected_failures }
}

test "--failures shows a subtest that its parent's retry didn't run again" with scenarios {
  input = """
    === RUN   A
        === RUN   A/flaky
        --- FAIL: A/flaky (0.01s)
        === RUN   A/dropped
        --- FAIL: A/dropped (0.01s)
    --- FAIL: A (0.02s)
    === RETRY A
        === RUN   A/flaky
        --- PASS: A/flaky (0.01s)
    --- PASS: A (0.01s)

    """
  stdout = """
    3 tests: 2 passed on retry, 1 failed
      passed on retry  A (failed, then passed)
      passed on retry  A/flaky (failed, then passed)
      failed           A/dropped

    == A (started at line 1): failed
     1 | === RUN   A
     6 | --- FAIL: A (0.02s)

    == A/flaky (started at line 2): failed
     2 |     === RUN   A/flaky
     3 |     --- FAIL: A/flaky (0.01s)

    == A/dropped (started at line 4): failed
     4 |     === RUN   A/dropped
     5 |     --- FAIL: A/dropped (0.01s)

    Lines shown: 6 of 10

    """
  expect untangle("--failures", input) == CommandResult { exit_code: 1, stdout }
}

test "--failures shows no line of a run that passed" with scenarios {
  input = """
    [w1] === RUN   A
    [w2] === RUN   B
    hello
    [w1] --- PASS: A (0.01s)
    [w2] --- SKIP: B (0.00s)

    """
  stdout = """
    2 tests: 1 passed, 1 skipped

    Lines shown: 0 of 5

    """
  expect untangle("--failures", input) == CommandResult { exit_code: 0, stdout }
}

test "--failures shows a line that may hide a marker, with its owners" with scenarios {
  input = """
    [w1] === RUN   A
    [w1] --- FAIL: A (0.01s)
    [w1] === RETRY A
    [w2] === RUN   B
    hello
    bye[w3] !!! CRASH: killed
    [w1] --- PASS: A (0.01s)
    [w2] --- PASS: B (0.01s)
    done

    """
  stdout = """
    2 tests: 1 passed, 1 passed on retry
      passed on retry  A (failed, then passed)

    A marker may be hidden in line 6.

    == A (started on w1 at line 1): failed
    1 | [w1] === RUN   A
    2 | [w1] --- FAIL: A (0.01s)

    == Other lines
    6 ? bye[w3] !!! CRASH: killed
    9 | done
    Line 6 may be from A (retried on w1 at line 3).
    Line 6 may be from B (started on w2 at line 4).

    Lines shown: 4 of 9

    """
  expect untangle("--failures", input) == CommandResult { exit_code: 4, stdout }
}

test "--failures shows a build error" with scenarios {
  input = """
    cart.go:7: undefined: tax
    !!! CRASH: build failed

    """
  stdout = """
    No tests

    The runner crashed at line 2

    == Other lines
    1 | cart.go:7: undefined: tax
    2 | !!! CRASH: build failed

    Lines shown: 2 of 2

    """
  expect untangle("--failures", input) == CommandResult { exit_code: 1, stdout }
}

test "--failures counts the lines of an empty report" with scenarios {
  expect untangle("--failures")
    == CommandResult { exit_code: 1, stdout: "No tests\n\nLines shown: 0 of 0\n" }
}

test "--test shows a test and its subtests, with the whole report's exit code" with scenarios {
  input = """
    starting
    [w1] === RUN   Cart
    [w2] === RUN   Cartel
    one
    two
    [w1]     === RUN   Cart/coupon
    three
    [w1]     --- SKIP: Cart/coupon (0.00s)
    [w2] --- FAIL: Cartel (0.01s)
    four
    [w1] --- PASS: Cart (0.02s)
    [w2] === RUN   Tax
    [w2] --- PASS: Tax (0.01s)

    """
  stdout = """
    4 tests: 2 passed, 1 failed, 1 skipped
      passed           Cart
      failed           Cartel
      skipped          Cart/coupon

    == Cart (started on w1 at line 2): passed
     2 | [w1] === RUN   Cart
     4 ? one
     5 ? two
    10 | four
    11 | [w1] --- PASS: Cart (0.02s)
    Lines 4-5 may be from Cartel (started on w2 at line 3).

    == Cart/coupon (started on w1 at line 6): skipped
     6 | [w1]     === RUN   Cart/coupon
     7 ? three
     8 | [w1]     --- SKIP: Cart/coupon (0.00s)
    Line 7 may be from Cartel (started on w2 at line 3).

    Lines shown: 8 of 13

    """
  expected = CommandResult { exit_code: 1, stdout }
  expect untangle("--test Cart", input) == expected
  expect untangle("--test Cart/coupon --test Cart --test Cart", input) == expected
}

test "--test names the other owners in the order that they began" with scenarios {
  input = """
    [w1] === RUN   A
    [w1]     === RUN   A/x
    [w1]     === RUN   A/y
    [w1]         from y
    [w1]     --- PASS: A/y (0.01s)
    [w1]     from A
    [w1] --- PASS: A (0.02s)

    """
  stdout = """
    3 tests: 2 passed, 1 interrupted
      interrupted      A/x

    == A/x (started on w1 at line 2): interrupted when its parent ended at line 7
    2 | [w1]     === RUN   A/x
    4 ? [w1]         from y
    6 ? [w1]     from A
    Line 6 may be from A (started on w1 at line 1).
    Line 4 may be from A/y (started on w1 at line 3).

    Lines shown: 3 of 7

    """
  expect untangle("--test A/x", input) == CommandResult { exit_code: 1, stdout }
}

test "an excerpt shows a shared line once, and each of its owners points to it" with scenarios {
  input = """
    [w1] === RUN   A
    [w2] === RUN   A
    [w3] === RUN   B
    slow
    [w3] --- PASS: B (0.01s)
    --- FAIL: A (0.01s)

    """
  stdout = """
    2 tests: 1 passed, 1 failed
      failed           A (interrupted, then interrupted, then failed)
      passed           B

    == A (started on w1 at line 1): interrupted, with no finishing marker of its own
    1 | [w1] === RUN   A
    4 ? slow
    6 ? --- FAIL: A (0.01s)
    Lines 4, 6 may be from A (started on w2 at line 2).
    Line 4 may be from B (started on w3 at line 3).
    Line 6 may be from A (unmatched marker at line 6).

    == A (started on w2 at line 2): interrupted, with no finishing marker of its own
    2 | [w2] === RUN   A
    It may also have written lines 4, 6, shown above.

    == B (started on w3 at line 3): passed
    3 | [w3] === RUN   B
    5 | [w3] --- PASS: B (0.01s)
    It may also have written line 4, shown above.

    == A (unmatched marker at line 6): failed
    It may also have written line 6, shown above.

    Lines shown: 6 of 6

    """
  expected = CommandResult { exit_code: 1, stdout }
  expect untangle("--test B --test A", input) == expected
  expect untangle("--test B --failures --test A", input) == expected
  expect untangle("--failures --test B", input) == expected
}

test "the first NAME that chooses nothing is an error" with scenarios {
  input = "=== RUN   Cart\n--- PASS: Cart (0.01s)\n"
  name = each("Tax", "Car", "cart", "Cart/", "Cart/x", "", "--json", "a \"b\"")
  also = each("", "--failures")
  expect untangle("{also} --test Cart --test '{name}' --test Also", input)
    == CommandResult { exit_code: 2, stderr: "untangle: no such test: {name}\n" }
}

test "an excerpt doesn't go with --json or --compare" with scenarios {
  arguments = "{each("--test A", "--failures")} {each("--json", "--compare")}"
  result = untangle(arguments, "=== RUN   A\n--- FAIL: A (0.01s)\n")
  expect result.exit_code == 2 and result.stdout == ""
  expect result.stderr.contains("with --json or --compare")
}
