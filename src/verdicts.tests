import ./analysis

const run = "=== RUN   A\n"
const retry = "=== RETRY A\n"
const passes = "--- PASS: A (0.0s)\n"
const failure = "--- FAIL: A (0.0s)\n"
const skips = "--- SKIP: A (0.0s)\n"

fn tests_of(lines: [Str]) -> List<Test> { analysis.analyze(lines.join("")).tests }

fn first_verdict(lines: [Str]) -> Verdict { tests_of(lines)[0].verdict }

test first_verdict {
  [run, passes]                              => :passed
  [run, failure]                             => :failed
  [run, skips]                               => :skipped
  [run]                                      => :interrupted
  [run, failure, retry, passes]              => :passed_on_retry
  [run, retry, passes]                       => :passed_on_retry
  [retry, passes]                            => :passed_on_retry
  [run, failure, retry, passes, run, passes] => :passed_on_retry
  [run, failure, retry, failure]             => :failed
  [run, failure, retry]                      => :interrupted
  [run, failure, retry, skips]               => :failed
  [run, failure, run, passes]                => :failed
  [run, passes, run, failure]                => :failed
  [run, passes, failure]                     => :failed
  [run, "!!! CRASH: killed\n", passes]       => :interrupted
}

test "a retried parent redeems only the subtests that it runs again" {
  failures = ["A/flaky", "A/dropped"].map(name => "=== RUN   {name}\n--- FAIL: {name} (0.0s)\n")
  steady = "=== RUN   A/steady\n--- PASS: A/steady (0.0s)\n"
  flaky = "=== RUN   A/flaky\n--- PASS: A/flaky (0.0s)\n"
  tests = tests_of([run, steady, failures.join(""), failure, retry, steady, flaky, passes])
  expect tests.map(each => each.verdict) == [:passed_on_retry, :passed, :passed_on_retry, :failed]
  expect tests.map(each => each.attempts) == [[0, 4], [1, 5], [2, 6], [3]]
}

test "a retry doesn't make up for an attempt that was still running when it began" {
  overlap = "[w1] {run}[w2] {retry}"
  expect first_verdict([overlap, "[w2] ", passes, "[w1] ", failure]) == :failed
  expect first_verdict([overlap, "[w1] ", failure, "[w2] ", passes]) == :failed
  expect first_verdict([overlap, "[w2] ", passes, "[w1] !!! CRASH: killed\n"]) == :interrupted
  expect first_verdict([overlap, "[w2] ", passes]) == :interrupted
  expect first_verdict(["[w1] {run}[w2] {run}[w2] {failure}[w2] {retry}[w2] {passes}"])
    == :interrupted
  expect first_verdict(["[w1] {run}[w1] {failure}[w2] {retry}[w2] {passes}"]) == :passed_on_retry
}

test "a parent's retry doesn't make up for a subtest that fails during it" {
  twice = ["FAIL", "PASS"].map(word => "=== RUN   A/x\n--- {word}: A/x (0.0s)\n").join("")
  expect tests_of([retry, twice, passes]).map(each => each.verdict) == [:passed_on_retry, :failed]
}

test "a retry reaches the subtests of its subtests" {
  nested = "=== RUN   A/x\n=== RUN   A/x/y\n"
  expect tests_of([run, nested, retry, nested, "--- PASS: A/x/y (0.0s)\n"])[2].verdict
    == :passed_on_retry
}
