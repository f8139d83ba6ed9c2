// Gives each test one verdict, from all of its attempts.
import ./history { Attempt, AttemptId }
import ./naming
import ./report { Name }

pub table Verdict | label: Str {
  passed          | "passed"
  passed_on_retry | "passed on retry"
  failed          | "failed"
  interrupted     | "interrupted"
  skipped         | "skipped"
}

pub data Test { name: Name, attempts: List<AttemptId>, verdict: Verdict }

spec fn has_passed(attempt: Attempt) -> Bool { attempt.ending is :finished(:passed, _) }

pub spec fn went_wrong(attempt: Attempt) -> Bool {
  attempt.ending is not :finished(:passed | :skipped, _)
}

// A retry passed, and its marker came no earlier than the end of the attempt that went wrong.
pub spec fn makes_up_for(retry: Attempt, wrong: Attempt) -> Bool {
  has_passed(retry) and retry.retry_line is some(retried_at) and match wrong.ending {
    :open => false
    :finished(_, end) | :cut_off(_, end) => end <= retried_at
  }
}

spec fn still_counts(attempt: Attempt, ids: [AttemptId], attempts: [Attempt]) -> Bool {
  went_wrong(attempt) and every id in ids { not makes_up_for(attempts[id], attempt) }
}

spec fn is_last_to_count(k: Int, ids: [AttemptId], attempts: [Attempt]) -> Bool {
  still_counts(attempts[ids[k]], ids, attempts)
    and every later in k + 1..ids.size { not still_counts(attempts[ids[later]], ids, attempts) }
}

// A retry marker shows that something went wrong, even if the report has lost that attempt.
pub spec fn shows_trouble(attempt: Attempt) -> Bool {
  went_wrong(attempt) or (has_passed(attempt) and attempt.start is :retry)
}

// The verdict is borne out by these attempts, and hides nothing that went wrong in them.
spec fn is_fair(verdict: Verdict, ids: [AttemptId], attempts: [Attempt]) -> Bool {
  match verdict {
    :passed => (any id in ids { has_passed(attempts[id]) })
      and every id in ids { not shows_trouble(attempts[id]) }
    :passed_on_retry => (any id in ids { shows_trouble(attempts[id]) })
      and every id in ids { not still_counts(attempts[id], ids, attempts) }
    :failed => any k, id in ids {
      is_last_to_count(k, ids, attempts) and attempts[id].ending is :finished(:failed, _)
    }
    :interrupted => any k, id in ids {
      is_last_to_count(k, ids, attempts) and attempts[id].ending is :open | :cut_off(_, _)
    }
    :skipped => every id in ids { attempts[id].ending is :finished(:skipped, _) }
  }
}

// No attempt is left out, and a test has exactly the attempts with its name, and their verdict.
pub spec fn are_judged(tests: [Test], attempts: [Attempt]) -> Bool {
  (every attempt in attempts {
    any each in tests { each.name == attempt.name }
  })
    and every each in tests {
      (every id: AttemptId {
        each.attempts.has(id) == (id < attempts.size and attempts[id].name == each.name)
      }) and is_fair(each.verdict, each.attempts, attempts)
    }
}

// Returns the tests in the order they first began.
pub fn judge(attempts: [Attempt]) -> List<Test> {
  claim are_judged(result, attempts)

  // No test is made up, or listed twice.
  claim every each in result { each.attempts.size > 0 }
  claim result.all_distinct(each => each.name)

  ids = List.filled_by(attempts.size, id => AttemptId(id))
  ids
    .group_by(id => attempts[id].name)
    .map((name, own) => Test { name, attempts: own, verdict: verdict_of(own, attempts) })
}

fn verdict_of(ids: [AttemptId], attempts: [Attempt]) -> Verdict {
  require every id in ids { id < attempts.size }
  claim is_fair(result, ids, attempts)

  last_retry = last_passed_retry(ids, attempts)
  if ids.find_last_where(id => is_unresolved(attempts[id], last_retry)) is some(k) {
    return if attempts[ids[k]].outcome() is :failed { :failed } else { :interrupted }
  }

  if ids.any(id => needed_a_retry(attempts[id])) { return :passed_on_retry }
  if ids.any(id => attempts[id].outcome() is :passed) { :passed } else { :skipped }
}

// Returns the line of the latest retry marker that led to a pass.
fn last_passed_retry(ids: [AttemptId], attempts: [Attempt]) -> Size? {
  require every id in ids { id < attempts.size }
  claim if result is some(at) {
    any id in ids { has_passed(attempts[id]) and attempts[id].retry_line == at }
  }

  claim every id in ids {
    if has_passed(attempts[id]) and attempts[id].retry_line is some(at) {
      result is some(last) and at <= last
    }
  }

  ids
    .filter_map(id => if attempts[id].outcome() is :passed {
      attempts[id].retry_line
    } else {
      none
    })
    .max()
}

// Attempts can overlap, so a retry that began later than another attempt needn't be a retry of it.
fn is_unresolved(attempt: Attempt, last_retry: Size?) -> Bool {
  was_retried = attempt.ending.line() is some(end) and last_retry is some(at) and end <= at
  attempt.outcome() is :failed | :interrupted and not was_retried
}

fn needed_a_retry(attempt: Attempt) -> Bool {
  match attempt.outcome() {
    :failed | :interrupted => true
    :passed => attempt.start is :retry
    :skipped => false
  }
}

pub spec fn is_covered(name: Name, known: Set<Name>) -> Bool {
  any wanted in known { naming.is_named_by(name, wanted) }
}

// An interrupted test is never a known failure, since the run may have been cut short.
pub fn Test.is_known_failure(self, known: Set<Name>) -> Bool {
  claim result == (@verdict is :failed and is_covered(@name, known))

  @verdict is :failed and not naming.covering(@name, known).is_empty()
}
