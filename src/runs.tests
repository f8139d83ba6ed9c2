// Checks what's read from a simulated run's report against what really happened.
import random
import ./analysis { Analysis }
import ./comparison
import ./excerpt
import ./history { History }
import ./old_reader { OldReader }
import ./report
import ./simulator { Run, Tags, calm_run, simulate_run }
import ./tracker

fn first_lines(history: History, ids: [Size]) -> List<Size> {
  ids.map(id => history.attempts[id].first_line)
}

fn shown_lines(found: Analysis, failures: Bool, tests: [Text]) -> List<Size> {
  choice = excerpt.Choice { failures, names: Set.of(tests.map(name => copy name.bytes)) }
  excerpt.sections(choice, found.lines, found.history).flat_map(each => copy each.lines)
}

fn code_if_all_are_known(lines: [Str]) -> u8 {
  analysis.analyze(
    lines.join("\n"),
    Set.of(simulator.names.map(name => copy name.bytes)),
  ).status.exit_code
}

test "on a sequential run, the old reader and the new one agree" (seed: u64) {
  text = simulate_run(seed, 1, each(Tags.kept, Tags.markers_lost, Tags.all_lost)).report()
  expect comparison.differences(OldReader.read(text), tracker.track(report.parse(text))).is_empty()
}

test "lost starts only part the readers where a subtest lacks its parent within a test" (
  seed: u64,
) {
  run = simulate_run(seed, 1, each(Tags.kept, Tags.all_lost))
  var rng = random.new(~seed)
  lost = run.attempts.keys().filter(_ => rng.below(3) == 0)
  text = run.report(lost)
  history = tracker.track(report.parse(text))
  is_excepted = run.attempts.keys().any(at => {
    above = run.ancestors(at)
    not lost.has(at)
      and above.last() is some(parent)
      and lost.has(parent)
      and above.any(outer => not lost.has(outer))
  })

  expect is_excepted or comparison.differences(OldReader.read(text), history).is_empty()

  // Either way, the new reader has the real outcomes.
  for attempt in history.attempts {
    if attempt.start is :missing { continue }
    expect attempt.outcome() == run.attempts[attempt.first_line].outcome
  }
}

test "if the markers name their workers, the reader finds exactly what happened" (seed: u64) {
  run = simulate_run(seed, each(1, 3), :kept)
  history = tracker.track(report.parse(run.report()))
  expect history.attempts.map(attempt => (attempt.name.utf8_lossy(), attempt.outcome()))
    == run.attempts.map((_, real) => (copy real.name, real.outcome))
  for at, line in run.lines {
    expected = if line.is_tagged {
      [line.writer].filter_map(each => each)
    } else if line.running.is_empty() {
      []
    } else {
      (line.running + run.dying(at)).sorted()
    }

    expect first_lines(history, history.owners[at]) == expected
  }

  expect history.crashes.map(crash => first_lines(history, crash.victims + crash.suspects))
    == run.lines.filter(line => line.step.action is :crash).map(line => copy line.killed)
}

test "whichever tags are lost, a line's writer and a crash's victims are named" (seed: u64) {
  run = simulate_run(seed, each(2, 4), :some_lost)
  history = tracker.track(report.parse(run.report()))
  for at, line in run.lines {
    if line.writer is some(writer) { expect first_lines(history, history.owners[at]).has(writer) }
  }

  for crash in history.crashes {
    named = first_lines(history, crash.victims + crash.suspects)
    expect run.lines[crash.line].killed.all(at => named.has(at))
  }
}

test "a lost finishing marker only hides a writer until its worker's next marker" (seed: u64) {
  run = simulate_run(seed, each(1, 3), each(Tags.kept, Tags.some_lost))
  garbled = run.some_results(~seed)
  history = tracker.track(report.parse(run.report(garbled)))
  for at, line in run.lines {
    writer = line.writer else continue
    last_marker = run.lines[..at].find_last_where(
      other => other.step.worker == line.step.worker
        and other.step.action is not :log(_) | :print(_)
    )
    is_message = line.step.action is :log(_) | :print(_) | :crash or garbled.has(at)
    if is_message and last_marker is some(marker) and garbled.has(marker) { continue }
    expect first_lines(history, history.owners[at]).has(writer)
  }
}

test "a lost finishing marker spoils no other test's transcript" (seed: u64) {
  run = simulate_run(seed, each(1, 3), :kept)
  garbled = run.some_results(~seed)
  history = tracker.track(report.parse(run.report(garbled)))
  for at, line in run.lines {
    writer = line.writer else continue
    if not line.is_tagged or garbled.has(at) { continue }

    // It may be unsure among the subtests of the test that's running, but no further.
    top = run.lines[..writer + 1].find_last_where(
      other => other.step.worker == line.step.worker
        and other.step.action is :run(_) | :retry(_)
        and run.is_top_level(other.writer)
    ) else panic("every writer is within a test")
    expect first_lines(history, history.owners[at]).all(owner => owner >= top)
  }
}

test "the readers agree on one worker's run, even if its tests go silent" (seed: u64) {
  run = simulate_run(seed, 1, :kept)
  garbled = run.some_results(~seed).filter(at => run.is_top_level(run.lines[at].writer))
  text = run.report(garbled)
  expect comparison.differences(OldReader.read(text), tracker.track(report.parse(text))).is_empty()
}

test "whichever tags are lost, nothing that went wrong is reported as passed" (seed: u64) {
  run = simulate_run(seed, each(2, 4), :some_lost)
  Analysis { history, tests, .. } = analysis.analyze(run.report())
  for attempt in history.attempts {
    if attempt.start is not :missing and attempt.outcome() is not :interrupted {
      expect attempt.outcome() == run.attempts[attempt.first_line].outcome
    }
  }

  for _, real in run.attempts {
    if real.outcome is :passed | :skipped { continue }
    expect tests.any(
      each => each.name == real.name.bytes and each.verdict is not :passed | :skipped
    )
  }
}

test "a test that went wrong, and never passed after that, is still failing" (seed: u64) {
  run = simulate_run(seed, each(2, 4), each(Tags.kept, Tags.some_lost))
  tests = analysis.analyze(run.report()).tests
  for _, real in run.attempts {
    if real.outcome is :passed | :skipped { continue }
    passed_later = run.attempts.any(
      (at, other) => other.name == real.name
        and other.outcome is :passed
        and real.last_line is some(end)
        and end < at
    )
    if passed_later { continue }
    expect tests.any(
      each => each.name == real.name.bytes and each.verdict is :failed | :interrupted
    )
  }
}

test "--failures has all that a bad attempt really wrote, whichever tags are lost" (seed: u64) {
  run = simulate_run(seed, each(2, 4), each(Tags.kept, Tags.some_lost))
  shown = shown_lines(analysis.analyze(run.report()), true, [])
  for at, line in run.lines {
    went_well = line.writer is some(writer) and run.attempts[writer].outcome is :passed | :skipped
    if line.step.action is :crash or (line.writer is not none and not went_well) {
      expect shown.has(at)
    }
  }
}

test "--failures and --test have a dead worker's trace, whichever tags are lost" (seed: u64) {
  run = simulate_run(seed, each(2, 4), each(Tags.kept, Tags.some_lost))
  found = analysis.analyze(run.report())
  for at, line in run.lines {
    if line.step.action is not :print(_) { continue }
    for writer in run.dying(at) {
      expect shown_lines(found, true, []).has(at)

      // With no test left running, the trace may be outside any test.
      if line.running.is_empty() { continue }
      expect first_lines(found.history, found.history.owners[at]).has(writer)
      expect shown_lines(found, false, [copy run.attempts[writer].name]).has(at)
    }
  }
}

test "a run that went wrong isn't green, even if every marker that shows it is hidden" (seed: u64) {
  run = simulate_run(seed, each(1, 3), each(Tags.kept, Tags.all_lost))
  hidden = run.bad_news()
  if hidden.is_empty() { return }

  // A test that prints a marker's words would give the game away.
  text = run.report(hidden, each("bye", "\x1b[0m")).replace("--- PASS: A\n", "hello\n")
  found = analysis.analyze(text)
  expect found.status.exit_code is 1 | 4
  expect found.history.gaps.hidden_markers == hidden
}

test "a report that lost its top exits with 4 just if a test was running at the cut" (seed: u64) {
  run = calm_run(seed, each(1, 3))
  text = run.report()
  lines = text.lines()
  for cut in 0..lines.size {
    code = code_if_all_are_known(lines[cut..])
    if not run.lines[cut].running.is_empty() {
      expect code == 4
    } else if run.attempts.any((at, _) => at >= cut) {
      expect code is 0 | 3
    }
  }
}

test "a report that lost its end is red just if a test was running at the cut" (seed: u64) {
  run = calm_run(seed, each(1, 2, 3))
  text = run.report()
  lines = text.lines()
  for cut in 0..lines.size {
    code = code_if_all_are_known(lines[..cut])
    if not run.lines[cut].running.is_empty() {
      expect code == 1
    } else if run.attempts.any((at, _) => at < cut) {
      expect code is 0 | 3
    }
  }
}
