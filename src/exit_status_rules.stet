// What an exit code means. `analyze` claims the table, `exit_code_for`. A table can be wrong too,
// so each lemma after it says something that the table doesn't, in terms of what the report holds.
part of exit_status

pub spec fn exit_code_for(
  lines: [Line],
  attempts: [Attempt],
  tests: [Test],
  known: Set<Name>,
) -> Int {
  if tests.size == 0 or any line in lines { line.event is :crash } { return 1 }
  if any attempt in attempts { attempt.ending is :open } { return 1 }
  if any each in tests { makes_the_run_red(each, known) } { return 1 }
  if any line in lines { report.could_hide_a_marker(line) } { return 4 }
  if not no_line_lacks_a_start(lines, attempts) { return 4 }
  if any each in tests { each.verdict is :passed_on_retry | :failed } { 3 } else { 0 }
}

// A run that exits with 0 has no FAIL marker, and no test that never finished.
pub proof fn code_0_hides_no_trouble(input: [u8], known: Set<Name>) {
  claim if analyze(input, known) returns found and found.status.exit_code == 0 {
    (every line in found.lines { line.event is not :finish(_, :failed) })
      and every_start_has_its_own_finish(found.lines, found.history)
  }

  if analyze(input, known) returns found and found.status.exit_code == 0 {
    starts_are_paired(found.lines, found.history)
  }
}

// A run in which nothing went wrong exits with 0.
pub proof fn clean_runs_get_code_0(input: [u8], known: Set<Name>) {
  claim if analyze(input, known) returns found
      and is_clean_run(found.lines, found.history.attempts) {
    found.status.exit_code == 0
  }

  if analyze(input, known) returns found and is_clean_run(found.lines, found.history.attempts) {
    no_trouble_without_a_marker(found.lines, found.history.attempts)
  }
}

// In a run that exits with 3, each FAIL marker is a covered test's, or is followed by a retry that
// passed.
pub proof fn code_3_excuses_each_failure(input: [u8], known: Set<Name>) {
  claim if analyze(input, known) returns found and found.status.exit_code == 3 {
    every at, line in found.lines {
      if line.event is :finish(name, :failed) {
        verdicts.is_covered(name, known) or analysis.passes_on_retry_after(at, name, found.lines)
      }
    }
  }
}

// A run that exits with 0 or 3 speaks of no test that it never showed begin.
pub proof fn codes_0_and_3_need_every_beginning(input: [u8], known: Set<Name>) {
  claim if analyze(input, known) returns found and found.status.exit_code is 0 | 3 {
    shows_every_beginning(found.lines)
  }

  if analyze(input, known) returns found { missing_starts_tell_all(found.lines, found.history) }
}

// Unless a run exits with 1, a retry made up for all that went wrong in the tests that aren't
// covered.
pub proof fn new_trouble_gets_code_1(input: [u8], known: Set<Name>) {
  claim if analyze(input, known) returns found and found.status.exit_code != 1 {
    only_known_trouble_is_left(found.history.attempts, known)
  }

  if analyze(input, known) returns found {
    no_other_trouble_is_left(found.tests, found.history.attempts, known)
  }
}

// The harm that --known must never do is to turn a run green, or to let new trouble through.
pub proof fn known_names_hide_nothing_new(input: [u8], known: Set<Name>) {
  // The code stays as it was, or a 1 becomes 3 or 4 because a covered test failed.
  claim if analyze(input) returns plain and analyze(input, known) returns found {
    found.tests == plain.tests
      and (found.status.exit_code == plain.status.exit_code
        or (plain.status.exit_code == 1
          and found.status.exit_code is 3 | 4
          and any each in found.tests {
            each.verdict is :failed and verdicts.is_covered(each.name, known)
          }))
  }
}

spec fn makes_the_run_red(judged: Test, known: Set<Name>) -> Bool {
  judged.verdict is :interrupted
    or (judged.verdict is :failed and not verdicts.is_covered(judged.name, known))
}

spec fn only_known_trouble_is_left(attempts: [Attempt], known: Set<Name>) -> Bool {
  opaque
  every attempt in attempts {
    if verdicts.went_wrong(attempt) and not verdicts.is_covered(attempt.name, known) {
      any retry in attempts {
        retry.name == attempt.name and verdicts.makes_up_for(retry, attempt)
      }
    }
  }
}

// Each start marker is paired with a later finishing marker for that test, and no two share one.
spec fn every_start_has_its_own_finish(lines: [Line], history: History) -> Bool {
  every at, line in lines {
    if line.event is :run(name) | :retry(name) {
      finish_line(at, history) is some(end)
        and at < end < lines.size
        and (finishes(lines[end], name, :passed) or finishes(lines[end], name, :skipped))
        and not tracker.are_different(line.worker, lines[end].worker)
        and every other in 0..at {
          if lines[other].event is :run(_) | :retry(_) { finish_line(other, history) != end }
        }
    }
  }
}

spec fn no_line_lacks_a_start(lines: [Line], attempts: [Attempt]) -> Bool {
  opaque
  every at, line in lines { not tracker.lacks_a_start(line, at, attempts) }
}

// Each result comes after a start of its test, and each subtest's start after one of its parent.
spec fn shows_every_beginning(lines: [Line]) -> Bool {
  opaque
  every at, line in lines {
    match line.event {
      :finish(name, _) => any earlier in 0..at { started_name(lines[earlier]) == name }
      :run(name) | :retry(name) => not name.has('/') or any earlier in 0..at {
        started_name(lines[earlier]) is some(parent) and report.is_parent_name(parent, name)
      }
      :crash | :message => true
    }
  }
}

spec fn started_name(line: Line) -> Name? {
  if line.event is :run(name) | :retry(name) { name } else { none }
}

spec fn finish_line(start: Int, history: History) -> Size? {
  id = try (try history.owners.get(start)).first()
  (try history.attempts.get(id)).ending.line()
}

// Tests began and all of them finished, with no failure, retry, crash, hidden marker or
// missing start.
spec fn is_clean_run(lines: [Line], attempts: [Attempt]) -> Bool {
  (any line in lines { line.event is :run(_) })
    and (every line in lines { line.event is not :finish(_, :failed) | :retry(_) | :crash })
    and (every line in lines { not report.could_hide_a_marker(line) })
    and no_line_lacks_a_start(lines, attempts)
    and every attempt in attempts { attempt.ending is :finished(_, _) }
}
