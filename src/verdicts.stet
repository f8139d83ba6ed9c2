// Gives each test one verdict, from all of its attempts.
import ./history { Attempt, AttemptId, Outcome, Start }
import ./report { Name }

pub table Verdict | label: Str {
  passed          | "passed"
  passed_on_retry | "passed on retry"
  failed          | "failed"
  interrupted     | "interrupted"
  skipped         | "skipped"
}

pub data Test { name: Name, attempts: List<AttemptId>, verdict: Verdict }

spec fn has_passed(attempt: Attempt) -> Bool { attempt.ending is :finished(:passed, _) }

spec fn went_wrong(attempt: Attempt) -> Bool {
  attempt.ending is not :finished(:passed | :skipped, _)
}

// The verdict is borne out by these attempts, and hides nothing that went wrong in them.
spec fn is_fair(verdict: Verdict, ids: [AttemptId], attempts: [Attempt]) -> Bool {
  match verdict {
    :passed => (any id in ids { has_passed(attempts[id]) })
      and every id in ids { not went_wrong(attempts[id]) }
    :passed_on_retry => any id in ids {
      has_passed(attempts[id]) and attempts[id].start is :retry | :within_retry
    }
    :failed => any id in ids { attempts[id].ending is :finished(:failed, _) }
    :interrupted => any id in ids { attempts[id].ending is :open | :cut_off(_, _) }
    :skipped => every id in ids { attempts[id].ending is :finished(:skipped, _) }
  }
}

// Returns the tests in the order they first began.
pub fn judge(attempts: [Attempt]) -> List<Test> {
  // No attempt is left out, and a test has exactly the attempts with its name.
  claim every attempt in attempts {
    any each in result { each.name == attempt.name }
  }

  claim every each in result {
    every id: AttemptId {
      each.attempts.has(id) == (id < attempts.size and attempts[id].name == each.name)
    }
  }

  claim every each in result { is_fair(each.verdict, each.attempts, attempts) }

  ids = List.filled_by(attempts.size, id => AttemptId(id))
  ids
    .group_by(id => attempts[id].name)
    .map((name, own) => Test { name, attempts: own, verdict: verdict_of(own, attempts) })
}

fn verdict_of(ids: [AttemptId], attempts: [Attempt]) -> Verdict {
  require every id in ids { id < attempts.size }
  claim is_fair(result, ids, attempts)

  var verdict = Verdict.skipped
  for id in ids {
    verdict = next_verdict(verdict, attempts[id].outcome(), attempts[id].start)
  }

  verdict
}

table next_verdict(so_far: Verdict, outcome: Outcome, start: Start) -> Verdict {
  _                       | :failed      | _             => :failed
  _                       | :interrupted | _             => :interrupted
  _                       | :skipped     | _             => so_far
  // A retry marker shows that something went wrong, even if the report has lost that attempt.
  _                       | :passed      | :retry        => :passed_on_retry
  :failed or :interrupted | :passed      | :within_retry => :passed_on_retry
  :skipped                | :passed      | _             => :passed
  _                       | :passed      | _             => so_far
}

pub table Status  | exit_code: u8 {
  passed          | 0
  not_passed      | 1
  passed_on_retry | 3
}

// A run with no tests hasn't passed. Nor has one with a crash, which may have kept some from
// starting.
pub fn status(tests: [Test], had_crash: Bool) -> Status {
  // Only a run in which nothing went wrong exits with 0.
  claim (result.exit_code == 0)
    == (not had_crash
      and tests.size > 0
      and every each in tests { each.verdict is :passed | :skipped })

  if had_crash or tests.is_empty() or tests.any(each => each.verdict is :failed | :interrupted) {
    :not_passed
  } else if tests.any(each => each.verdict is :passed_on_retry) {
    :passed_on_retry
  } else {
    :passed
  }
}
