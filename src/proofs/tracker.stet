// How one line may change the attempts, which carries `track`'s claims from each line to the next.
part of tracker

// Nothing that happened before line `at` is rewritten.
spec fn keeps_the_past(before: [Attempt], after: [Attempt], at: Int) -> Bool {
  before.size <= after.size
    and (every id in 0..before.size { continues(before[id], after[id], at) })
    and (every id in before.size..after.size {
      after[id].first_line == at and ends_here_if_at_all(after[id], at)
    })
}

spec fn continues(before: Attempt, after: Attempt, at: Int) -> Bool {
  after == Attempt { ..before, ending: after.ending, may_be_over: after.may_be_over }
    and if before.ending is :open {
      ends_here_if_at_all(after, at)
    } else {
      after.ending == before.ending
    }
}

spec fn ends_here_if_at_all(attempt: Attempt, at: Int) -> Bool {
  match attempt.ending {
    :open => true
    :finished(_, line) | :cut_off(_, line) => line == at
  }
}

spec fn is_newly_finished(before: [Attempt], after: [Attempt], id: Int) -> Bool {
  0 <= id < after.size
    and after[id].ending is :finished(_, _)
    and (id >= before.size or before[id].ending is :open)
}

spec fn finishes_nothing(before: [Attempt], after: [Attempt]) -> Bool {
  every id in 0..after.size { not is_newly_finished(before, after, id) }
}

spec fn is_before(attempt: Attempt, at: Int) -> Bool {
  attempt.first_line < at and match attempt.ending {
    :open => true
    :finished(_, line) | :cut_off(_, line) => line < at
  }
}

// Until traces are added, a message or a crash line belongs to just those that `could_write` it.
spec fn owners_are_the_writers(
  owners: [List<AttemptId>],
  attempts: [Attempt],
  lines: [Line],
  count: Int,
) -> Bool {
  owners.size == count and count <= lines.size and every at in 0..count {
    if lines[at].event is :message | :crash {
      every id: AttemptId { owners[at].has(id) == could_write(id, attempts, lines, at) }
    }
  }
}

// This is `could_write` for the line that's being read, as the tracker can tell it from its own
// state. `writers_stay_right` shows that the two agree.
spec fn could_write_now(id: AttemptId, attempts: [Attempt], worker: Worker?) -> Bool {
  id < attempts.size
    and attempts[id].ending is :open
    and not are_different(attempts[id].worker, worker)
    and not any child in attempts {
      child.parent == id and child.ending is :open and not child.may_be_over
    }
}

spec fn may_be_over_is_right(attempts: [Attempt], lines: [Line], at: Int) -> Bool {
  every attempt in attempts {
    if attempt.ending is :open { attempt.may_be_over == may_have_finished(attempt, lines, at) }
  }
}

spec fn notes_what_may_be_over(before: [Attempt], after: [Attempt], line: Line) -> Bool {
  every id, attempt in after {
    if attempt.ending is :open {
      attempt.may_be_over
        == (id < before.size and (before[id].may_be_over or suggests_it_is_over(line, attempt)))
    }
  }
}

spec fn are_marked_as_maybe_over(ids: [AttemptId], before: [Attempt], after: [Attempt]) -> Bool {
  after.size == before.size and every id, attempt in after {
    attempt == Attempt { ..before[id], may_be_over: before[id].may_be_over or ids.has(id) }
  }
}

proof fn may_be_over_stays_right(before: [Attempt], after: [Attempt], lines: [Line], at: Int) {
  require 0 <= at < lines.size and every attempt in before { is_before(attempt, at) }
  require keeps_the_past(before, after, at) and notes_what_may_be_over(before, after, lines[at])
  require may_be_over_is_right(before, lines, at)
  claim may_be_over_is_right(after, lines, at + 1)
}

spec fn notes_missing_start(
  before: [Size],
  after: [Size],
  attempts: [Attempt],
  line: Line,
  at: Size,
) -> Bool {
  after == if lacks_a_start(line, at, attempts) { before + [at] } else { before }
}

proof fn missing_starts_stay(
  listed_before: [Size],
  listed_after: [Size],
  before: [Attempt],
  after: [Attempt],
  lines: [Line],
  at: Size,
) {
  require at < lines.size and keeps_the_past(before, after, at)
  require notes_missing_start(listed_before, listed_after, before, lines[at], at)
  require missing_starts_are_listed(listed_before, before, lines, at)
  claim missing_starts_are_listed(listed_after, after, lines, at + 1)
}

proof fn parent_stays(
  child: Attempt,
  worker: Worker?,
  before: [Attempt],
  after: [Attempt],
  at: Int,
) {
  require keeps_the_past(before, after, at) and child.first_line <= at
  require has_right_parent(child, worker, before)
  claim has_right_parent(child, worker, after)
}

proof fn beginnings_stay(before: [Attempt], after: [Attempt], lines: [Line], at: Int) {
  require keeps_the_past(before, after, at) and every attempt in before { is_before(attempt, at) }
  require every_attempt_has_a_marker(before, lines)
  claim every id in 0..before.size { is_begun_by(after[id], lines[before[id].first_line], after) }
}

proof fn results_stay_owned(
  owners: [List<AttemptId>],
  before: [Attempt],
  after: [Attempt],
  lines: [Line],
  at: Int,
) {
  require keeps_the_past(before, after, at) and every_result_is_owned(owners, before, lines, at)
  claim every_result_is_owned(owners, after, lines, at)
}

// Line `at` has the right writers, and reading it doesn't change who could have written the others.
proof fn writers_stay_right(
  owners: [List<AttemptId>],
  ids: List<AttemptId>,
  before: [Attempt],
  after: [Attempt],
  lines: [Line],
  at: Int,
) {
  require 0 <= at < lines.size and every attempt in before { is_before(attempt, at) }
  require keeps_the_past(before, after, at) and may_be_over_is_right(before, lines, at)
  require owners_are_the_writers(owners, before, lines, at)
  require if lines[at].event is :message | :crash {
    every id: AttemptId { ids.has(id) == could_write_now(id, before, lines[at].worker) }
  }

  claim owners_are_the_writers(owners + [ids], after, lines, at + 1)
}

spec fn adds_crash(before: Tracker, after: Tracker, worker: Worker?, at: Int) -> Bool {
  after.crashes.last() is some(crash)
    and after.crashes == before.crashes + [crash]
    and crash.line == at
    and crash.worker == worker
    and names_only_the_open(crash, after.attempts)
    and every id, attempt in before.attempts {
      if attempt.ending is :open and not are_different(attempt.worker, worker) {
        crash.victims.has(id) or crash.suspects.has(id)
      }
    }
}

spec fn no_open_attempt_crashed(attempts: [Attempt], lines: [Line], count: Int) -> Bool {
  opaque
  count <= lines.size and every attempt in attempts {
    if attempt.ending is :open {
      every at in attempt.first_line + 1..count {
        if lines[at].event is :crash { not is_surely_on(attempt, lines[at].worker) }
      }
    }
  }
}

proof fn open_attempts_had_no_crash(attempts: [Attempt], crashes: [Crash], lines: [Line], at: Int) {
  require every_crash_is_reported(crashes, attempts, lines, at)
    and are_crash_lines(crashes, lines, at)
  require every crash in crashes { names_only_the_open(crash, attempts) }
  claim no_open_attempt_crashed(attempts, lines, at)
}

proof fn no_survivor_finishes(
  owners: [AttemptId],
  before: [Attempt],
  after: [Attempt],
  lines: [Line],
  at: Int,
) {
  require 0 <= at < lines.size and every attempt in before { is_before(attempt, at) }
  require keeps_the_past(before, after, at) and only_own_markers_finish(after, lines)
  require if lines[at].event is :finish(_, _) {
    names_all_finishers(owners, after, lines[at], at, last_crash(lines[at].worker, lines, at))
  }

  require no_open_attempt_crashed(before, lines, at)
    and no_attempt_survives_its_worker(before, lines)
  claim no_attempt_survives_its_worker(after, lines)
}

// A chosen attempt gets this ending. Any other is left alone, or cut off with its parent.
spec fn is_ended_if(
  is_chosen: Bool,
  before: Attempt,
  after: Attempt,
  ending: Ending,
  at: Size,
) -> Bool {
  after == Attempt { ..before, ending: after.ending }
    and if is_chosen {
      after.ending == ending
    } else {
      after.ending == before.ending
        or (before.ending is :open and after.ending == :cut_off(:parent_ended, at))
    }
}

spec fn ends_with_its_parent(id: Int, before: [Attempt], after: [Attempt]) -> Bool {
  if before[id].ending is :open {
    (after[id].ending is not :open)
      == (after[id].parent is some(parent) and after.get(parent)?.ending is not some(:open))
  }
}

// A parent has a shorter name than its subtest, so this shows that restarting one leaves it open.
spec fn ends_nothing_above(ids: [AttemptId], before: [Attempt], after: [Attempt]) -> Bool {
  before.size == after.size and every k, attempt in before {
    if attempt.ending is :open and after[k].ending is not :open {
      any id in ids {
        id < before.size and before[id].name.size <= attempt.name.size
      }
    }
  }
}

// What this line cuts off has a cause. A start leaves no earlier attempt at its test open, and
// none that its worker moves on from.
spec fn cuts_off_rightly(before: [Attempt], after: [Attempt], line: Line, at: Int) -> Bool {
  (every id, attempt in after {
    if attempt.ending is :cut_off(cause, end) and end == at {
      id < before.size and is_caused_by(cause, attempt, line, after, at)
    }
  })
    and (every id, attempt in after {
      if id < before.size and moves_on_from(line, attempt) { attempt.ending is not :open }
    })
    and every id in before.size..after.size {
      every earlier in 0..id {
        if restarts(after[id], after[earlier]) { after[earlier].ending is not :open }
      }
    }
}

proof fn causes_stay(before: [Attempt], after: [Attempt], lines: [Line], at: Int) {
  require 0 <= at < lines.size and every attempt in before { is_before(attempt, at) }
  require keeps_the_past(before, after, at) and cuts_off_rightly(before, after, lines[at], at)
  require every_cut_off_has_a_cause(before, lines)
  claim every_cut_off_has_a_cause(after, lines)
}

proof fn nothing_starts_to_linger(before: [Attempt], after: [Attempt], line: Line, at: Int) {
  require every attempt in before { is_before(attempt, at) }
  require keeps_the_past(before, after, at) and cuts_off_rightly(before, after, line, at)
  require every id, attempt in after {
    if attempt.parent is some(parent) {
      parent < id and if attempt.ending is :open { after[parent].ending is :open }
    }
  }

  require after.size <= before.size + 1
    and if after.size > before.size and after[before.size].parent is some(parent) {
      before[parent].ending is :open
    }

  require no_attempt_lingers(before)
  claim no_attempt_lingers(after)
}

proof fn workers_keep_to_one_test(before: [Attempt], after: [Attempt], lines: [Line], at: Int) {
  require 0 <= at < lines.size and every attempt in before { is_before(attempt, at) }
  require keeps_the_past(before, after, at) and cuts_off_rightly(before, after, lines[at], at)
  require workers_run_one_test_at_a_time(before, lines, at)
  claim workers_run_one_test_at_a_time(after, lines, at + 1)
}

spec fn owns_a_recent_crash(
  id: AttemptId,
  owners: [List<AttemptId>],
  lines: [Line],
  at: Int,
) -> Bool {
  at <= owners.size
    and any crash in 0..at { is_recent_crash(crash, lines, at) and owners[crash].has(id) }
}

// Each of the first `count` lines has gained the owners of any trace that it could be part of.
spec fn has_traces(
  before: [List<AttemptId>],
  after: [List<AttemptId>],
  lines: [Line],
  count: Int,
) -> Bool {
  count <= lines.size
    and before.size == lines.size
    and after.size == lines.size
    and every at in 0..count {
      if lines[at].event is :message and lines[at].worker is none and before[at].size > 0 {
        is_ascending(after[at]) and every id: AttemptId {
          after[at].has(id) == (before[at].has(id) or owns_a_recent_crash(id, before, lines, at))
        }
      } else {
        after[at] == before[at]
      }
    }
}

proof fn traces_complete_the_owners(
  before: [List<AttemptId>],
  after: [List<AttemptId>],
  attempts: [Attempt],
  lines: [Line],
) {
  require has_traces(before, after, lines, lines.size)
  require owners_are_the_writers(before, attempts, lines, lines.size)
  require every child in attempts {
    if child.parent is some(id) { id < attempts.size and is_subtest_of(child, attempts[id]) }
  }

  claim has_exactly_its_writers(after, attempts, lines)
  claim only_parents_are_left_out(after, attempts, lines)
  claim no_trace_is_given_away(after, lines)

  prove every at, ids in before {
    if lines[at].event is :message | :crash {
      (every id in 0..attempts.size { ids.has(id) == could_write(id, attempts, lines, at) })
        and (ids.size > 0) == any id in 0..attempts.size { could_write(id, attempts, lines, at) }
    }
  }
}
