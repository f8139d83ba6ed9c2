// Decides a report's exit code.
part exit_status_rules, proofs/exit_status

import ./analysis { analyze, finishes }
import ./history { Attempt, History }
import ./report { Line, Name }
import ./tracker
import ./verdicts { Test }

pub table Status | exit_code: u8 {
  passed         | 0
  not_passed     | 1
  excused        | 3  // All that went wrong is a known failure, or was put right by a retry.
  has_gaps       | 4
}

pub fn decide(history: History, tests: [Test], known: Set<Name>) -> Status {
  has_new_trouble =
    tests.any(each => each.verdict is :failed | :interrupted and not each.is_known_failure(known))
  if tests.is_empty() or was_cut_short(history) or has_new_trouble { return :not_passed }

  // A marker that was lost could stand for a failure or a crash.
  if not history.gaps.is_empty() { return :has_gaps }

  if tests.any(each => each.verdict is :failed | :passed_on_retry) { :excused } else { :passed }
}

// A run that crashed, or that ends with an attempt open, may have kept some tests from starting.
fn was_cut_short(history: History) -> Bool {
  not history.crashes.is_empty() or history.attempts.any(attempt => attempt.ending is :open)
}
