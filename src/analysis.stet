// Goes from a report's bytes to its verdicts and its exit code. The claims here join those of the
// parser, the tracker and the verdicts, and speak of the report's own lines.
part proofs/analysis

import ./exit_status { Status }
import ./history { Attempt, History }
import ./report { Finish, Line, Name }
import ./tracker
import ./verdicts { Test }

pub data Analysis { lines: List<Line>, history: History, tests: List<Test>, status: Status }

// The `known` names only bear on the status.
pub fn analyze(input: [u8], known: Set<Name> = Set()) -> Analysis {
  claim result.lines == report.parse(input)
  claim result.history == tracker.track(result.lines)
  claim result.tests == verdicts.judge(result.history.attempts)

  // A test only passes if the report has a PASS marker with its name.
  claim every each in result.tests {
    if each.verdict is :passed | :passed_on_retry {
      any line in result.lines { finishes(line, each.name, :passed) }
    }
  }

  claim every at in 0..result.lines.size { keeps_any_failure(result, at) }

  // Every owner is an attempt, and one that failed is among the owners of each FAIL marker.
  claim every ids in result.history.owners {
    every id in ids { id < result.history.attempts.size }
  }

  claim every at, line in result.lines {
    if line.event is :finish(_, :failed) {
      any id in result.history.owners[at] {
        result.history.attempts[id].ending is :finished(:failed, _)
      }
    }
  }

  // Once a worker has moved on, the attempts known to be on it own no later line, and a test that
  // it left unfinished is never plainly passed.
  claim no_owner_was_left_behind(result.lines, result.history)
  claim no_abandoned_test_passes(result.lines, result.history.attempts, result.tests)

  // exit_status_rules.stet has this table, and what each code promises beyond it.
  claim result.status.exit_code
    == exit_status.exit_code_for(result.lines, result.history.attempts, result.tests, known)

  lines = report.parse(input)
  history = tracker.track(lines)
  tests = verdicts.judge(history.attempts)

  // These two steps keep the proof quick, by coming before the facts about the status.
  proof owners_move_on(lines, history)
  prove no_abandoned_test_passes(lines, history.attempts, tests)

  // The status goes by the list of gaps, and its table by the lines themselves.
  prove history.gaps.hidden_markers.is_empty()
    == every line in lines { not report.could_hide_a_marker(line) }
  status = exit_status.decide(history, tests, known)
  analysis = Analysis { lines, history, tests, status }
  prove every at in 0..analysis.lines.size { keeps_any_failure(analysis, at) } by {
    failure_is_kept(analysis, at)
  }

  analysis
}

pub spec fn finishes(line: Line, name: Name, finish: Finish) -> Bool {
  line.event == :finish(name, finish)
}

// A FAIL marker is listed under its test, which can do no better than pass on a later retry.
spec fn keeps_any_failure(analysis: Analysis, at: Int) -> Bool {
  if analysis.lines[at].event is :finish(name, :failed) {
    any each in analysis.tests {
      each.name == name
        and (any id in each.attempts {
          analysis.history.attempts.get(id)?.ending is some(:finished(:failed, end)) and end == at
        })
        and each.verdict is not :passed | :skipped
        and if each.verdict is :passed_on_retry { passes_on_retry_after(at, name, analysis.lines) }
    }
  }
}

// After line `at` the test or a test above it is retried, and after that it passes.
pub spec fn passes_on_retry_after(at: Int, name: Name, lines: [Line]) -> Bool {
  any retried, line in lines {
    at < retried
      and retries(line, name)
      and any end in retried + 1..lines.size { finishes(lines[end], name, :passed) }
  }
}

spec fn retries(line: Line, name: Name) -> Bool {
  line.event is :retry(retried) and (name == retried or name.starts_with(retried + "/"))
}

spec fn no_owner_was_left_behind(lines: [Line], history: History) -> Bool {
  opaque
  history.owners.size == lines.size and every id, attempt in history.attempts {
    every moved in attempt.first_line + 1..lines.size {
      if tracker.moves_on_from(lines[moved], attempt) {
        every at in moved..lines.size { not history.owners[at].has(id) }
      }
    }
  }
}

spec fn no_abandoned_test_passes(lines: [Line], attempts: [Attempt], tests: [Test]) -> Bool {
  opaque
  every attempt in attempts {
    every moved in attempt.first_line + 1..lines.size {
      if tracker.moves_on_from(lines[moved], attempt)
          and not (attempt.ending is :finished(_, end) and end < moved) {
        every each in tests {
          each.name != attempt.name or each.verdict is not :passed | :skipped
        }
      }
    }
  }
}
