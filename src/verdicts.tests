import ./report
import ./tracker

const run = "=== RUN   A\n"
const retry = "=== RETRY A\n"
const passes = "--- PASS: A (0.0s)\n"
const failure = "--- FAIL: A (0.0s)\n"
const skips = "--- SKIP: A (0.0s)\n"

fn tests_of(lines: [Str]) -> List<Test> {
  judge(tracker.track(report.parse(lines.join(""))).attempts)
}

fn first_verdict(lines: [Str]) -> Verdict { tests_of(lines)[0].verdict }

test first_verdict {
  [run, passes]                              => :passed
  [run, failure]                             => :failed
  [run, skips]                               => :skipped
  [run]                                      => :interrupted
  [run, failure, retry, passes]              => :passed_on_retry
  [run, retry, passes]                       => :passed_on_retry
  [retry, passes]                            => :passed_on_retry
  [run, failure, retry, passes, run, passes] => :passed_on_retry
  [run, failure, retry, failure]             => :failed
  [run, failure, retry]                      => :interrupted
  [run, failure, retry, skips]               => :failed
  [run, failure, run, passes]                => :failed
  [run, passes, run, failure]                => :failed
  [run, passes, failure]                     => :failed
  [run, "!!! CRASH: killed\n", passes]       => :interrupted
}

test "a retried parent redeems only the subtests that it runs again" {
  failures = ["A/flaky", "A/dropped"].map(name => "=== RUN   {name}\n--- FAIL: {name} (0.0s)\n")
  steady = "=== RUN   A/steady\n--- PASS: A/steady (0.0s)\n"
  flaky = "=== RUN   A/flaky\n--- PASS: A/flaky (0.0s)\n"
  tests = tests_of([run, steady, failures.join(""), failure, retry, steady, flaky, passes])
  expect tests.map(each => each.verdict) == [:passed_on_retry, :passed, :passed_on_retry, :failed]
  expect tests.map(each => each.attempts) == [[0, 4], [1, 5], [2, 6], [3]]
}

test "a run's status" {
  expect status(tests_of([run, passes]), false) == :passed
  expect status(tests_of([run, skips]), false) == :passed
  expect status(tests_of([run, failure, retry, passes]), false) == :passed_on_retry
  expect status(tests_of([run, failure]), false) == :not_passed
  expect status(tests_of([run]), false) == :not_passed
  expect status(tests_of([run, passes]), true) == :not_passed
  expect status([], false) == :not_passed
}
