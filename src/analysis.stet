// Goes from a report's bytes to its verdicts and its exit code. The claims here join those of the
// parser, the tracker and the verdicts, and speak of the report's own lines.
part proofs/analysis

import ./history { Attempt, History }
import ./report { Finish, Line, Name }
import ./tracker
import ./verdicts { Status, Test }

pub data Analysis { lines: List<Line>, history: History, tests: List<Test>, status: Status }

// The `known` names only bear on the status.
pub fn analyze(input: [u8], known: Set<Name> = Set()) -> Analysis {
  claim result.lines == report.parse(input)
  claim result.history == tracker.track(result.lines)
  claim result.tests == verdicts.judge(result.history.attempts)

  // A test only passes if the report has a PASS marker with its name.
  claim every each in result.tests {
    if each.verdict is :passed | :passed_on_retry {
      any line in result.lines { finishes(line, each.name, :passed) }
    }
  }

  claim every at in 0..result.lines.size { keeps_any_failure(result, at) }

  // Every owner is an attempt, and one that failed is among the owners of each FAIL marker.
  claim every ids in result.history.owners {
    every id in ids { id < result.history.attempts.size }
  }

  claim every at, line in result.lines {
    if line.event is :finish(_, :failed) {
      any id in result.history.owners[at] {
        result.history.attempts[id].ending is :finished(:failed, _)
      }
    }
  }

  // Once a worker has moved on, the attempts known to be on it own no later line, and a test that
  // it left unfinished is never plainly passed.
  claim no_owner_was_left_behind(result.lines, result.history)
  claim no_abandoned_test_passes(result.lines, result.history.attempts, result.tests)

  // A run that exits with 0 has no FAIL marker, no crash, and no test that never finished.
  claim if result.status.exit_code == 0 {
    (every line in result.lines { line.event is not :finish(_, :failed) | :crash })
      and every_start_has_its_own_finish(result.lines, result.history)
  }

  // One that exits with 3 has no crash, and each FAIL marker is a covered test's, or is followed by
  // a retry that passed.
  claim if result.status.exit_code == 3 {
    every at, line in result.lines {
      line.event is not :crash
        and if line.event is :finish(name, :failed) {
          verdicts.is_covered(name, known) or passes_on_retry_after(at, name, result.lines)
        }
    }
  }

  // Unless it exits with 1, a retry made up for all that went wrong in the tests that aren't
  // covered.
  claim if result.status.exit_code != 1 {
    verdicts.only_known_trouble_is_left(result.history.attempts, known)
  }

  // A report that ends with an attempt open may have been cut short, whatever is known to fail.
  claim if any attempt in result.history.attempts { attempt.ending is :open } {
    result.status.exit_code == 1
  }

  // Neither 0 nor 3 is given to a report in which a message may hide a marker.
  claim if result.status.exit_code is 0 | 3 {
    every line in result.lines { not report.could_hide_a_marker(line) }
  }

  // Nor to one with a line that lacks a start, or that speaks of a test that it never showed begin.
  claim if result.status.exit_code is 0 | 3 {
    no_line_lacks_a_start(result.lines, result.history.attempts)
      and shows_every_beginning(result.lines)
  }

  // It exits with 1 just when there's a crash, an attempt that's still open, an interrupted test, a
  // failed one that isn't covered, or no test. Otherwise it's 4 if a marker may be hidden or a line
  // lacks a start, 3 if a test failed or needed a retry, and else 0.
  claim result.status.exit_code
    == exit_code_for(result.lines, result.history.attempts, result.tests, known)

  claim if is_clean_run(result.lines, result.history.attempts) { result.status.exit_code == 0 }

  lines = report.parse(input)
  history = tracker.track(lines)
  tests = verdicts.judge(history.attempts)

  // These two steps keep the proof quick, by coming before the facts about the status.
  proof owners_move_on(lines, history)
  prove no_abandoned_test_passes(lines, history.attempts, tests)
  proof missing_starts_tell_all(lines, history)
  is_in_doubt = lines.any(line => line.may_hide_marker) or not history.missing_starts.is_empty()
  was_cut_short =
    not history.crashes.is_empty() or history.attempts.any(attempt => attempt.ending is :open)
  status = verdicts.status(tests, was_cut_short, is_in_doubt, known)
  prove if status.exit_code == 0 { every_start_has_its_own_finish(lines, history) } by {
    starts_are_paired(lines, history)
  }

  prove if is_clean_run(lines, history.attempts) { status.exit_code == 0 } by {
    no_trouble_without_a_marker(lines, history.attempts)
    prove history.crashes.is_empty() and not history.attempts.is_empty()
  }

  proof verdicts.no_other_trouble_is_left(tests, history.attempts, known)
  analysis = Analysis { lines, history, tests, status }
  prove every at in 0..analysis.lines.size { keeps_any_failure(analysis, at) } by {
    failure_is_kept(analysis, at)
  }

  analysis
}

// The harm that --known must never do is to turn a run green, or to let new trouble through.
pub proof fn known_names_hide_nothing_new(input: [u8], known: Set<Name>) {
  // The code stays as it was, or a 1 becomes 3 or 4 because a covered test failed.
  claim if analyze(input) returns plain and analyze(input, known) returns found {
    found.tests == plain.tests
      and (found.status.exit_code == plain.status.exit_code
        or (plain.status.exit_code == 1
          and found.status.exit_code is 3 | 4
          and any each in found.tests {
            each.verdict is :failed and verdicts.is_covered(each.name, known)
          }))
  }
}

spec fn exit_code_for(lines: [Line], attempts: [Attempt], tests: [Test], known: Set<Name>) -> Int {
  if tests.size == 0 or any line in lines { line.event is :crash } { return 1 }
  if any attempt in attempts { attempt.ending is :open } { return 1 }
  if any each in tests { verdicts.makes_the_run_red(each, known) } { return 1 }
  if any line in lines { report.could_hide_a_marker(line) } { return 4 }
  if not no_line_lacks_a_start(lines, attempts) { return 4 }
  if any each in tests { each.verdict is :passed_on_retry | :failed } { 3 } else { 0 }
}

spec fn finishes(line: Line, name: Name, finish: Finish) -> Bool {
  line.event == :finish(name, finish)
}

// A FAIL marker is listed under its test, which can do no better than pass on a later retry.
spec fn keeps_any_failure(analysis: Analysis, at: Int) -> Bool {
  if analysis.lines[at].event is :finish(name, :failed) {
    any each in analysis.tests {
      each.name == name
        and (any id in each.attempts {
          analysis.history.attempts.get(id)?.ending is some(:finished(:failed, end)) and end == at
        })
        and each.verdict is not :passed | :skipped
        and if each.verdict is :passed_on_retry { passes_on_retry_after(at, name, analysis.lines) }
    }
  }
}

// After line `at` the test or a test above it is retried, and after that it passes.
spec fn passes_on_retry_after(at: Int, name: Name, lines: [Line]) -> Bool {
  any retried, line in lines {
    at < retried
      and retries(line, name)
      and any end in retried + 1..lines.size { finishes(lines[end], name, :passed) }
  }
}

spec fn retries(line: Line, name: Name) -> Bool {
  line.event is :retry(retried) and (name == retried or name.starts_with(retried + "/"))
}

spec fn no_owner_was_left_behind(lines: [Line], history: History) -> Bool {
  opaque
  history.owners.size == lines.size and every id, attempt in history.attempts {
    every moved in attempt.first_line + 1..lines.size {
      if tracker.moves_on_from(lines[moved], attempt) {
        every at in moved..lines.size { not history.owners[at].has(id) }
      }
    }
  }
}

spec fn no_abandoned_test_passes(lines: [Line], attempts: [Attempt], tests: [Test]) -> Bool {
  opaque
  every attempt in attempts {
    every moved in attempt.first_line + 1..lines.size {
      if tracker.moves_on_from(lines[moved], attempt)
          and not (attempt.ending is :finished(_, end) and end < moved) {
        every each in tests {
          each.name != attempt.name or each.verdict is not :passed | :skipped
        }
      }
    }
  }
}

// Each start marker is paired with a later finishing marker for that test, and no two share one.
spec fn every_start_has_its_own_finish(lines: [Line], history: History) -> Bool {
  every at, line in lines {
    if line.event is :run(name) | :retry(name) {
      finish_line(at, history) is some(end)
        and at < end < lines.size
        and (finishes(lines[end], name, :passed) or finishes(lines[end], name, :skipped))
        and not tracker.are_different(line.worker, lines[end].worker)
        and every other in 0..at {
          if lines[other].event is :run(_) | :retry(_) { finish_line(other, history) != end }
        }
    }
  }
}

spec fn no_line_lacks_a_start(lines: [Line], attempts: [Attempt]) -> Bool {
  opaque
  every at, line in lines { not tracker.lacks_a_start(line, at, attempts) }
}

// Each result comes after a start of its test, and each subtest's start after one of its parent.
spec fn shows_every_beginning(lines: [Line]) -> Bool {
  opaque
  every at, line in lines {
    match line.event {
      :finish(name, _) => any earlier in 0..at { started_name(lines[earlier]) == name }
      :run(name) | :retry(name) => not name.has('/') or any earlier in 0..at {
        started_name(lines[earlier]) is some(parent) and report.is_parent_name(parent, name)
      }
      :crash | :message => true
    }
  }
}

spec fn started_name(line: Line) -> Name? {
  if line.event is :run(name) | :retry(name) { name } else { none }
}

spec fn finish_line(start: Int, history: History) -> Size? {
  id = try (try history.owners.get(start)).first()
  (try history.attempts.get(id)).ending.line()
}

// Tests began and all of them finished, with no failure, retry, crash, hidden marker or
// missing start.
spec fn is_clean_run(lines: [Line], attempts: [Attempt]) -> Bool {
  (any line in lines { line.event is :run(_) })
    and (every line in lines { line.event is not :finish(_, :failed) | :retry(_) | :crash })
    and (every line in lines { not report.could_hide_a_marker(line) })
    and no_line_lacks_a_start(lines, attempts)
    and every attempt in attempts { attempt.ending is :finished(_, _) }
}
