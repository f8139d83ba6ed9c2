const run = "=== RUN   A\n"
const retry = "=== RETRY A\n"
const passes = "--- PASS: A (0.0s)\n"
const failure = "--- FAIL: A (0.0s)\n"
const skips = "--- SKIP: A (0.0s)\n"
const crash = "[w1] !!! CRASH: idle\n"
const hidden = "x--- FAIL: B (0.0s)\n"

fn status_of(lines: [Str]) -> Status { analyze(lines.join("")).status }

test status_of {
  [run, passes]                 => :passed
  [run, skips]                  => :passed
  [run, failure, retry, passes] => :excused
  [run, failure]                => :not_passed
  [run]                         => :not_passed
  [run, passes, crash]          => :not_passed
  []                            => :not_passed
}

test "a hidden marker is a gap in a passing run, and doesn't help a failing one" {
  expect status_of([run, passes, hidden]) == :has_gaps
  expect status_of([run, failure, retry, passes, hidden]) == :has_gaps
  expect status_of([run, failure, hidden]) == :not_passed
  expect status_of([run, passes, crash, hidden]) == :not_passed
  expect status_of([hidden]) == :not_passed
}

fn code_if_a_is_known(lines: [Str]) -> u8 {
  analyze(lines.join(""), Set.of([copy "A".bytes])).status.exit_code
}

test code_if_a_is_known {
  [run, failure]                          => 3
  [run, failure, retry, failure]          => 3
  [run, failure, run, passes]             => 3
  [run, retry, failure]                   => 3
  ["[w1] ", run, "[w2] ", run, "[w2] ", failure] => 1
  [failure]                               => 4
  ["--- FAIL: A/x/y (0.0s)\n"]            => 4
  [run, "=== RUN   A/x\n--- FAIL: A/x (0.0s)\n", passes] => 3
  [run, failure, retry, passes]           => 3
  [failure, "=== RETRY B\n--- PASS: B (0.0s)\n"] => 4
  [run, failure, "=== RETRY B\n--- PASS: B (0.0s)\n"] => 3
  [run, passes]                           => 0
  [run, skips]                            => 0
  [run]                                   => 1
  [run, failure, retry]                   => 1
  [run, "=== RUN   A/x\n", failure]       => 1
  [run, failure, "=== RUN   B\n"]         => 1
  [run, failure, "--- FAIL: AB (0.0s)\n"] => 1
  [run, failure, crash]                   => 1
  ["hello\n"]                             => 1
  [run, failure, hidden]                  => 4
}
