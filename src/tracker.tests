import ./history { Ending }

fn history_of(lines: [Str]) -> History { track(report.parse(lines.join("\n"))) }

fn History.endings(self) -> List<Ending> { @attempts.map(attempt => attempt.ending) }

test "a message goes to every open test, unless it names a worker" {
  run = history_of([
    "banner",
    "[w1] === RUN   A",
    "[w2] === RUN   B",
    "untagged",
    "[w1] tagged",
    "[w3] from an idle worker",
    "[w1] --- PASS: A (0.0s)",
    "untagged",
  ])
  expect run.owners == [[], [0], [1], [0, 1], [0], [], [0], [1]]
  expect run.endings() == [:finished(:passed, 6), :open]
}

test "a test on an unknown worker could have written any message" {
  run = history_of(["=== RUN   A", "[w2] === RUN   B", "[w1] one", "[w2] two"])
  expect run.owners == [[0], [1], [0], [0, 1]]
}

test "a subtest runs on its parent's worker, while the parent waits" {
  run = history_of([
    "[w1] === RETRY A",
    "    === RUN   A/x",
    "message",
    "[w2] from another worker",
    "    --- FAIL: A/x (0.0s)",
    "message",
  ])
  expect run.owners == [[0], [1], [1], [], [1], [0]]
  expect run.attempts[1].worker == "w1" and run.attempts[1].start == :within_retry
}

test "a parent's pass doesn't pass its subtests" {
  run = history_of([
    "=== RUN   A", "=== RUN   A/x", "=== RUN   A/x/y", "--- PASS: A (0.0s)", "late",
  ])
  expect run.endings()
    == [:finished(:passed, 3), :cut_off(:parent_ended, 3), :cut_off(:parent_ended, 3)]
  expect run.owners[4].is_empty()
}

test "a retry's marker doesn't finish the attempt before it" {
  run = history_of(["=== RUN   A", "[w2] === RETRY A", "--- PASS: A (0.0s)"])
  expect run.endings() == [:cut_off(:restart, 1), :finished(:passed, 2)]
}

test "another worker's marker doesn't finish a test" {
  run = history_of(["[w1] === RUN   A", "[w2] --- PASS: A (0.0s)"])
  expect run.endings() == [:open, :finished(:passed, 1)]
  expect run.attempts[1].start == :missing
}

test "a marker that fits two attempts finishes neither, and lets their parents write" {
  run = history_of([
    "[w1] === RUN   A",
    "[w2] === RUN   A",
    "[w1]     === RUN   A/x",
    "[w2]     === RUN   A/x",
    "    --- PASS: A/x (0.0s)",
    "[w1] message",
  ])
  expect run.endings() == [:open, :open, :open, :open, :finished(:passed, 4)]
  expect run.owners[4] == [2, 3, 4] and run.owners[5] == [0, 2]
}

test "a subtest that may be over still ends with its parent" {
  run = history_of([
    "[w1] === RUN   A",
    "[w2] === RUN   A",
    "[w1]     === RUN   A/x",
    "[w2]     === RUN   A/x",
    "    --- PASS: A/x (0.0s)",
    "[w1] --- PASS: A (0.0s)",
    "[w1] === RUN   B",
    "[w1] !!! CRASH: killed",
  ])
  expect run.endings()[2] == :cut_off(:parent_ended, 5)
  expect run.owners[7] == [5] and run.crashes[0].victims == [5]
}

test "a parent that starts another subtest may no longer be waiting for the first" {
  run = history_of([
    "=== RUN   A",
    "    === RUN   A/x",
    "working...    --- PASS: A/x (0.0s)",
    "    === RUN   A/y",
    "message",
    "    --- PASS: A/y (0.0s)",
    "    want 5, got 6",
    "--- FAIL: A (0.0s)",
  ])
  expect run.owners[4] == [1, 2] and run.owners[6] == [0, 1]
}

test "a worker's crash interrupts its tests and no others" {
  run = history_of([
    "[w1] === RUN   A",
    "    === RUN   A/x",
    "[w2] === RUN   B",
    "[w1] !!! CRASH: killed",
    "untagged",
    "--- PASS: B (0.0s)",
  ])
  expect run.endings() == [:cut_off(:crash, 3), :cut_off(:crash, 3), :finished(:passed, 5)]
  expect run.crashes == [Crash { line: 3, worker: "w1", victims: [0, 1], suspects: [] }]
  expect run.owners[3] == [1] and run.owners[4] == [1, 2]
}

test "a trace ends at any start or finishing marker, and at nothing else" {
  (line, owners) = each(
    ("[w3] === RUN   C", [0, 2]),
    ("[w3] === RETRY C", [0, 2]),
    ("[w3] --- SKIP: C (0.0s)", [0]),
    ("x[w3] === RUN   C", [0, 1]),
    ("[w1] tagged", [0, 1]),
    ("[w3] !!! CRASH: idle", [0, 1]),
  )
  run = history_of(["[w1] === RUN   A", "[w2] === RUN   B", "[w2] !!! CRASH: panic", line, "trace"])
  expect run.owners[4] == owners
}

test "a tagged message or a later crash line is no part of a trace" {
  run = history_of([
    "[w1] === RUN   A",
    "[w2] === RUN   B",
    "[w2] !!! CRASH: panic",
    "[w1] tagged",
    "[w2] tagged",
    "!!! CRASH: killed",
    "trace",
  ])
  expect run.owners[3..] == [[0], [], [0], []]
}

test "the runner's crash interrupts every test, and a late marker doesn't undo that" {
  run = history_of(["[w1] === RUN   A", "=== RUN   B", "!!! CRASH: killed", "--- PASS: B (0.0s)"])
  expect run.endings() == [:cut_off(:crash, 2), :cut_off(:crash, 2), :finished(:passed, 3)]
  expect run.crashes == [Crash { line: 2, worker: none, victims: [0, 1], suspects: [] }]
}

test "a test on an unknown worker is suspected of each crash, unless it finishes" {
  run = history_of([
    "=== RUN   A",
    "=== RUN   B",
    "[w1] !!! CRASH: killed",
    "[w2] !!! CRASH: killed",
    "--- PASS: B (0.0s)",
  ])
  expect run.endings() == [:open, :finished(:passed, 4)]
  expect run.crashes.size == 2
  expect run.crashes.all(crash => crash.victims.is_empty() and crash.suspects == [0])
}

test "a crashed worker's marker doesn't finish a test that began before the crash" {
  run = history_of([
    "=== RUN   A",
    "[w1] !!! CRASH: killed",
    "working...[w1] === RETRY A",
    "[w1] --- PASS: A (0.0s)",
  ])
  expect run.endings() == [:open, :finished(:passed, 3)]
  expect run.crashes[0].suspects == [0] and run.owners[3] == [0, 1]
}

test "a test can finish on a worker that didn't crash while it ran" {
  run = history_of([
    "[w1] !!! CRASH: killed",
    "=== RUN   A",
    "[w2] !!! CRASH: killed",
    "[w1] --- PASS: A (0.0s)",
  ])
  expect run.endings() == [:finished(:passed, 3)]
  expect run.crashes.all(crash => crash.suspects.is_empty())
}

test "a worker that starts another test has moved on from all that's known to be on it" {
  run = history_of([
    "[w1] === RUN   A",
    "    === RUN   A/x",
    "=== RUN   B",
    "[w1]     === RUN   B/x",
    "[w2] === RUN   C",
    each("[w1] === RUN   D", "[w1] === RETRY D"),
    "[w1] message",
  ])
  moved_on = Ending.cut_off(:moved_on, 5)
  expect run.endings() == [moved_on, moved_on, :open, moved_on, :open, :open]
  expect run.owners[6] == [2, 5]
}

test "a new start of the same test ends it and its subtests as a restart" {
  run = history_of([
    "[w1] === RUN   A",
    "[w1]     === RUN   A/x",
    "[w1]         === RUN   A/x/y",
    "[w1]     === RUN   B/x",
    "[w1] === RETRY A",
  ])
  expect run.endings() == [
    :cut_off(:restart, 4),
    :cut_off(:parent_ended, 4),
    :cut_off(:parent_ended, 4),
    :cut_off(:moved_on, 4),
    :open,
  ]
}

test "an untagged start, a subtest's or another worker's isn't moving on" {
  start = each("=== RUN   B", "[w1] === RUN   B/x", "[w1] === RETRY A/x", "[w2] === RUN   B")
  expect history_of(["[w1] === RUN   A", "=== RUN   C", start]).endings() == [:open, :open, :open]
}

test "a result lacks a start if it fits no open attempt, and a subtest if none could be its parent" {
  last = each(
    "--- PASS: B (0.0s)",
    "[w2] --- FAIL: A (0.0s)",
    "[w2] === RUN   A/x",
    "=== RETRY B/x",
    "=== RUN   A/x/y",
    "=== RUN   /x",
  )
  expect history_of([
    "[w1] === RUN   A",
    "=== RUN   B",
    "--- PASS: B (0.0s)",
    last,
  ]).gaps.missing_starts == [3]
}

test "a line lacks no start if it's only unsure which attempt is meant" {
  last = each("--- PASS: A (0.0s)", "=== RUN   A/x", "[w3] --- PASS: B (0.0s)", "=== RETRY C")
  run = history_of([
    "[w1] === RUN   A",
    "[w2] === RUN   A",
    "=== RUN   B",
    "[w3] !!! CRASH: killed",
    last,
  ])
  expect run.gaps.missing_starts.is_empty()
}
