// Gives each test one verdict, from all of its attempts.
import ./history { Attempt, AttemptId, Outcome, Start }
import ./report { Name }

pub table Verdict | label: Str {
  passed          | "passed"
  passed_on_retry | "passed on retry"
  failed          | "failed"
  interrupted     | "interrupted"
  skipped         | "skipped"
}

pub data Test { name: Name, attempts: List<AttemptId>, verdict: Verdict }

// Returns the tests in the order they first began.
pub fn judge(attempts: [Attempt]) -> List<Test> {
  ids = List.filled_by(attempts.size, id => AttemptId(id))
  ids
    .group_by(id => attempts[id].name)
    .map((name, own) => Test { name, attempts: own, verdict: verdict_of(own, attempts) })
}

fn verdict_of(ids: [AttemptId], attempts: [Attempt]) -> Verdict {
  var verdict = Verdict.skipped
  for id in ids {
    verdict = next_verdict(verdict, attempts[id].outcome(), attempts[id].start)
  }

  verdict
}

table next_verdict(so_far: Verdict, outcome: Outcome, start: Start) -> Verdict {
  _                       | :failed      | _             => :failed
  _                       | :interrupted | _             => :interrupted
  _                       | :skipped     | _             => so_far
  // A retry marker shows that something went wrong, even if the report has lost that attempt.
  _                       | :passed      | :retry        => :passed_on_retry
  :failed or :interrupted | :passed      | :within_retry => :passed_on_retry
  :skipped                | :passed      | _             => :passed
  _                       | :passed      | _             => so_far
}

pub table Status  | exit_code: u8 {
  passed          | 0
  not_passed      | 1
  passed_on_retry | 3
}

// A run with no tests hasn't passed. Nor has one with a crash, which may have kept some from
// starting.
pub fn status(tests: [Test], had_crash: Bool) -> Status {
  if had_crash or tests.is_empty() or tests.any(each => each.verdict is :failed | :interrupted) {
    :not_passed
  } else if tests.any(each => each.verdict is :passed_on_retry) {
    :passed_on_retry
  } else {
    :passed
  }
}
