// Follows a subtest's retry line up through its parents to the marker.
part of analysis

spec fn is_retried_rightly(attempt: Attempt, lines: [Line]) -> Bool {
  if attempt.retry_line is some(at) {
    at <= attempt.first_line < lines.size and retries(lines[at], attempt.name)
  }
}

proof fn retry_line_is_a_retry(id: Int, attempts: [Attempt], lines: [Line]) {
  require 0 <= id < attempts.size and tracker.every_attempt_has_a_marker(attempts, lines)
  decreases attempts[id].first_line
  claim is_retried_rightly(attempts[id], lines)

  if attempts[id].parent is some(parent) { retry_line_is_a_retry(parent, attempts, lines) }
}

proof fn failure_is_kept(analysis: Analysis, at: Int) {
  require 0 <= at < analysis.lines.size
  require tracker.every_attempt_has_a_marker(analysis.history.attempts, analysis.lines)
  require tracker.only_own_markers_finish(analysis.history.attempts, analysis.lines)
  require tracker.no_result_is_lost(analysis.history.attempts, analysis.lines, analysis.lines.size)
  require verdicts.are_judged(analysis.tests, analysis.history.attempts)
  claim keeps_any_failure(analysis, at)

  attempts = analysis.history.attempts
  if analysis.lines[at].event is :finish(name, :failed) {
    if attempts.find_where(
      attempt => attempt.name == name and attempt.ending == :finished(:failed, at)
    ) is some(id) and analysis.tests.first_where(each => each.name == name) is some(each) {
      prove each.attempts.has(id)
      if each.verdict is :passed_on_retry {
        prove any retry in each.attempts { verdicts.makes_up_for(attempts[retry], attempts[id]) }
        prove every retry in each.attempts {
          if verdicts.makes_up_for(attempts[retry], attempts[id]) {
            passes_on_retry_after(at, name, analysis.lines)
          }
        } by {
          retry_line_is_a_retry(retry, attempts, analysis.lines)
        }
      }
    }
  }
}

proof fn owners_move_on(lines: [Line], history: History) {
  require tracker.workers_run_one_test_at_a_time(history.attempts, lines, lines.size)
  require tracker.every_start_is_owned(history.owners, history.attempts, lines, lines.size)
  require tracker.every_result_is_owned(history.owners, history.attempts, lines, lines.size)
  require tracker.has_exactly_its_writers(history.owners, history.attempts, lines)
  claim no_owner_was_left_behind(lines, history)

  // Moving on takes a start marker, which ends any trace.
  prove every id, attempt in history.attempts {
    every moved in attempt.first_line + 1..lines.size {
      if tracker.moves_on_from(lines[moved], attempt) {
        every at in moved + 1..lines.size {
          not tracker.could_write(id, history.attempts, lines, at)
            and every crash in 0..=moved { not tracker.could_be_trace(at, crash, lines) }
        }
      }
    }
  }
}
