// Follows which tests are open, to work out who could have written each line.
part tracker_rules, proofs/tracker

import ./history { Attempt, AttemptId, Cause, Crash, Ending, Gaps, History, Start }
import ./report { Finish, Line, Name, Worker }

type Tracker {
  attempts: List<Attempt> = [],
  open: List<AttemptId> = [],  // Ascending, so a parent comes before its subtests.
  crashes: List<Crash> = [],
  last_crashes: Map<Worker?, Size> = Map(),  // The line of each worker's latest crash.
  missing_starts: List<Size> = [],
}
  claim every id in @open { id < @attempts.size }
  claim is_ascending(@open)
  claim every id, attempt in @attempts { @open.has(id) == (attempt.ending is :open) }
  claim every id, attempt in @attempts {
    if attempt.parent is some(parent) {
      parent < id
        and is_subtest_of(attempt, @attempts[parent])
        and (@attempts[parent].worker is none or attempt.worker == @attempts[parent].worker)
        and if attempt.ending is :open { @attempts[parent].ending is :open }
    }
  }

pub fn track(lines: [Line]) -> History {
  claim every_attempt_has_a_marker(result.attempts, lines)
  claim every_start_is_owned(result.owners, result.attempts, lines, lines.size)
  claim only_own_markers_finish(result.attempts, lines)
  claim no_attempt_survives_its_worker(result.attempts, lines)
  claim every_cut_off_has_a_cause(result.attempts, lines)
  claim no_attempt_lingers(result.attempts)
  claim workers_run_one_test_at_a_time(result.attempts, lines, lines.size)
  claim no_marker_is_shared(result.attempts)
  claim no_result_is_lost(result.attempts, lines, lines.size)
  claim every_result_is_owned(result.owners, result.attempts, lines, lines.size)
  claim every_crash_is_reported(result.crashes, result.attempts, lines, lines.size)
  claim only_the_unfinished_are_listed(result.crashes, result.attempts, lines)
  claim hidden_markers_are_listed(result.gaps.hidden_markers, lines)
  claim missing_starts_are_listed(result.gaps.missing_starts, result.attempts, lines, lines.size)

  // The first of these says who owns a message. The other two don't use `could_write`, so a slip in
  // it that dropped a real writer would still be caught.
  claim has_exactly_its_writers(result.owners, result.attempts, lines)
  claim only_parents_are_left_out(result.owners, result.attempts, lines)
  claim no_trace_is_given_away(result.owners, lines)

  // No owner is named twice, so a line with two is really uncertain.
  claim every ids in result.owners { is_ascending(ids) }

  var tracker = Tracker {}, owners = List<List<AttemptId>>()
  for at, line in lines {
    invariant every attempt in tracker.attempts { is_before(attempt, at) }
    invariant every_attempt_has_a_marker(tracker.attempts, lines)
    invariant every_start_is_owned(owners, tracker.attempts, lines, at)
    invariant only_own_markers_finish(tracker.attempts, lines)
    invariant no_attempt_survives_its_worker(tracker.attempts, lines)
    invariant every_cut_off_has_a_cause(tracker.attempts, lines)
    invariant no_attempt_lingers(tracker.attempts)
    invariant workers_run_one_test_at_a_time(tracker.attempts, lines, at)
    invariant no_marker_is_shared(tracker.attempts)
    invariant no_result_is_lost(tracker.attempts, lines, at)
    invariant every ids in owners { is_ascending(ids) }
    invariant every_result_is_owned(owners, tracker.attempts, lines, at)
    invariant owners_are_the_writers(owners, tracker.attempts, lines, at)
    invariant may_be_over_is_right(tracker.attempts, lines, at)
    invariant every_crash_is_reported(tracker.crashes, tracker.attempts, lines, at)
    invariant missing_starts_are_listed(tracker.missing_starts, tracker.attempts, lines, at)
    invariant every worker: Worker? {
      tracker.last_crashes.get(worker) == last_crash(worker, lines, at)
    }

    invariant are_crash_lines(tracker.crashes, lines, at)
    invariant every crash in tracker.crashes { names_only_the_open(crash, tracker.attempts) }

    spec before = tracker.attempts
    spec earlier = owners
    spec listed = tracker.missing_starts
    proof open_attempts_had_no_crash(before, tracker.crashes, lines, at)
    owners.push(tracker.follow(line, at))
    proof no_survivor_finishes(owners[at], before, tracker.attempts, lines, at)
    proof beginnings_stay(before, tracker.attempts, lines, at)
    proof causes_stay(before, tracker.attempts, lines, at)
    proof nothing_starts_to_linger(before, tracker.attempts, line, at)
    proof workers_keep_to_one_test(before, tracker.attempts, lines, at)
    proof may_be_over_stays_right(before, tracker.attempts, lines, at)
    proof missing_starts_stay(listed, tracker.missing_starts, before, tracker.attempts, lines, at)
    proof results_stay_owned(earlier, before, tracker.attempts, lines, at)
    proof writers_stay_right(earlier, owners[at], before, tracker.attempts, lines, at)
  }

  Tracker { attempts, crashes, missing_starts, .. } = take tracker
  spec open_owners = owners
  add_traces(edit owners, lines)
  proof traces_complete_the_owners(open_owners, owners, attempts, lines)
  History {
    crashes: crashes.map(crash => without_survivors(crash, attempts)),
    attempts,
    owners,
    gaps: Gaps { hidden_markers: report.hidden_markers(lines), missing_starts },
  }
}

// A dead worker's stack trace has no tag, and can come after its crash line. So until the next
// start or finishing marker, that line's owners could have written any untagged message too. One
// that no open attempt could have written stays outside any test, as the old reader has it.
fn add_traces(edit owners: List<List<AttemptId>>, lines: [Line]) {
  proved require owners.size == lines.size
  proved require every ids in owners { is_ascending(ids) }
  claim has_traces(old owners, owners, lines, lines.size)

  var dying = Set<AttemptId>()
  for at, line in lines {
    invariant every id: AttemptId {
      dying.has(id) == owns_a_recent_crash(id, old owners, lines, at)
    }

    match line.event {
      :run(_) | :retry(_) | :finish(_, _) => dying = Set()
      :crash => dying.extend(owners[at])
      :message => if not dying.is_empty() and line.worker is none and not owners[at].is_empty() {
        owners[at] = ascending_union(owners[at], dying)
      }
    }
  }
}

fn ascending_union(ids: [AttemptId], more: Set<AttemptId>) -> List<AttemptId> {
  claim is_ascending(result)
  claim every id: AttemptId { result.has(id) == (ids.has(id) or more.has(id)) }

  Set.of(ids).union(more).into_list().sorted()
}

// A suspect that went on to finish must have been on another worker.
fn without_survivors(crash: Crash, attempts: [Attempt]) -> Crash {
  claim if is_ascending(crash.suspects) { is_ascending(result.suspects) }

  Crash {
    ..crash,
    suspects: crash.suspects.filter(id => attempts[id].ending is not :finished(_, _)),
  }
}

// Returns the line's possible owners.
fn Tracker.follow(edit self, line: Line, at: Size) -> List<AttemptId> {
  proved require every attempt in @attempts { is_before(attempt, at) }
  claim keeps_the_past(old @attempts, @attempts, at)
  claim @attempts.size <= old @attempts.size + 1
  claim if @attempts.size > old @attempts.size {
    is_begun_by(@attempts[old @attempts.size], line, @attempts)
  }

  claim if line.event is :run(_) | :retry(_) {
    @attempts.size > old @attempts.size and result == [old @attempts.size]
  }

  claim notes_what_may_be_over(old @attempts, @attempts, line)
  claim cuts_off_rightly(old @attempts, @attempts, line, at)
  claim notes_missing_start(old @missing_starts, @missing_starts, old @attempts, line, at)
  claim is_ascending(result)
  claim if line.event is :finish(_, _) {
    names_all_finishers(result, @attempts, line, at, (old @last_crashes).get(line.worker))
  }

  claim every worker: Worker? {
    @last_crashes.get(worker)
      == if line.event is :crash and line.worker == worker {
        at
      } else {
        (old @last_crashes).get(worker)
      }
  }

  claim if line.event is :message | :crash {
    every id: AttemptId {
      result.has(id) == could_write_now(id, old @attempts, line.worker)
    }
  }

  claim if line.event is :crash {
    adds_crash(old self, self, line.worker, at)
  } else {
    @crashes == old @crashes
  }

  claim if line.event is :finish(_, _) {
    any id in 0..@attempts.size {
      is_finished_by(@attempts[id], line, at) and every other in 0..@attempts.size {
        other == id or not is_newly_finished(old @attempts, @attempts, other)
      }
    }
  } else {
    finishes_nothing(old @attempts, @attempts)
  }

  match line.event {
    :run(name) => [@start(name, line.worker, :run, at)]
    :retry(name) => [@start(name, line.worker, :retry, at)]
    :finish(name, finish) => @finish(name, line.worker, finish, at)
    :crash => @crash(line.worker, at)
    :message => @possible_writers(line.worker)
  }
}

// A worker that isn't named could be any of them.
fn could_be_same(a: Worker?, b: Worker?) -> Bool { a is none or b is none or a == b }

// Indentation is no evidence here, since a test can print any number of spaces.
fn Tracker.possible_writers(self, worker: Worker?) -> List<AttemptId> {
  claim every id: AttemptId { result.has(id) == could_write_now(id, @attempts, worker) }
  claim is_ascending(result)

  waiting = Set.of(@open.filter_map(id => waiting_parent(@attempts[id])))
  @open.filter(id => could_be_same(@attempts[id].worker, worker) and not waiting.has(id))
}

fn waiting_parent(subtest: Attempt) -> AttemptId? {
  if subtest.may_be_over { none } else { subtest.parent }
}

fn Tracker.open_named(self, name: [u8], worker: Worker?) -> List<AttemptId> {
  claim every id: AttemptId {
    result.has(id)
      == (id < @attempts.size
        and @attempts[id].ending is :open
        and @attempts[id].name == name
        and not are_different(@attempts[id].worker, worker))
  }

  claim is_ascending(result)

  @open.filter(id => @attempts[id].name == name and could_be_same(@attempts[id].worker, worker))
}

// Returns the attempts that could have started a new subtest, or none if it's no subtest.
fn Tracker.possible_parents(self, name: Name, worker: Worker?) -> List<AttemptId>? {
  @open_named(try report.parent_name(name), worker)
}

// Returns the open subtests that have the same parent as this name.
fn Tracker.open_siblings(self, name: Name, worker: Worker?) -> List<AttemptId> {
  claim every id: AttemptId {
    result.has(id) == (@open.has(id) and is_sibling(@attempts[id], name, worker))
  }

  parent = report.parent_name(name) else return []
  @open.filter(
    id => could_be_same(@attempts[id].worker, worker)
      and report.parent_name(@attempts[id].name) == parent
  )
}

fn Tracker.start(edit self, name: Name, worker: Worker?, start: Start, at: Size) -> AttemptId {
  proved require every attempt in @attempts { is_before(attempt, at) }
  proved require start is :run | :retry
  claim keeps_the_past(old @attempts, @attempts, at) and finishes_nothing(old @attempts, @attempts)
  claim result == old @attempts.size and @attempts.size == result + 1
  claim every line: Line {
    if line.worker == worker
        and line.event == if start is :run { :run(name) } else { :retry(name) } {
      is_begun_by(@attempts[result], line, @attempts)
        and notes_what_may_be_over(old @attempts, @attempts, line)
        and cuts_off_rightly(old @attempts, @attempts, line, at)
        and notes_missing_start(old @missing_starts, @missing_starts, old @attempts, line, at)
    }
  }

  var attempt = Attempt { name, worker, start, first_line: at }
  if start is :retry { attempt.retry_line = at }
  parents = @possible_parents(name, worker)
  if parents is some([]) { @missing_starts.push(at) }
  if parents is some([parent]) {
    attempt.parent = parent
    attempt.worker = worker else @attempts[parent].worker
    if start is :run and @attempts[parent].retry_line is some(retry_line) {
      attempt.start = :within_retry
      attempt.retry_line = retry_line
    }
  }

  prove has_right_parent(attempt, worker, @attempts)
  @end(@open_named(name, attempt.worker), :cut_off(:restart, at), at)
  prove if attempt.parent is some(parent) { @attempts[parent].ending is :open }

  // A worker runs one test at a time. This follows the restart, which is the better explanation.
  if worker is some(tag) and not name.has('/') { @move_on(tag, at) }

  // A parent that starts a subtest wasn't waiting, so its earlier ones may have gone silent.
  @mark_as_maybe_over(@open_siblings(name, worker))
  id = @attempts.size
  @attempts.push(attempt)
  @open.push(id)
  prove has_right_parent(@attempts[id], worker, @attempts) by {
    parent_stays(@attempts[id], worker, old @attempts, @attempts, at)
  }

  id
}

// Cuts off every open attempt that's known to be on this worker.
fn Tracker.move_on(edit self, worker: Worker, at: Size) {
  claim @attempts.size == old @attempts.size and @crashes == old @crashes
  claim every id, attempt in @attempts {
    before = (old @attempts)[id]
    attempt
      == if before.ending is :open and before.worker == worker {
        Attempt { ..before, ending: :cut_off(:moved_on, at) }
      } else {
        before
      }
  }

  @end(@open.filter(id => @attempts[id].worker == worker), :cut_off(:moved_on, at), at)
}

fn Tracker.has_crashed_since(self, worker: Worker?, line: Size) -> Bool {
  @last_crashes.get(worker) is some(crashed_at) and line < crashed_at
}

// Returns the marker's possible owners.
fn Tracker.finish(
  edit self,
  name: Name,
  worker: Worker?,
  finish: Finish,
  at: Size,
) -> List<AttemptId> {
  proved require every attempt in @attempts { is_before(attempt, at) }
  claim keeps_the_past(old @attempts, @attempts, at)
  claim is_ascending(result)
  claim every line: Line {
    if line.worker == worker and line.event == :finish(name, finish) {
      names_all_finishers(result, @attempts, line, at, @last_crashes.get(worker))
        and notes_what_may_be_over(old @attempts, @attempts, line)
        and cuts_off_rightly(old @attempts, @attempts, line, at)
        and notes_missing_start(old @missing_starts, @missing_starts, old @attempts, line, at)
    }
  }

  claim @attempts.size <= old @attempts.size + 1
  claim every line: Line {
    if @attempts.size > old @attempts.size
        and line.worker == worker
        and line.event == :finish(name, finish) {
      is_begun_by(@attempts[old @attempts.size], line, @attempts)
    }
  }

  claim result.last() is some(id)
    and id < @attempts.size
    and @attempts[id].ending == :finished(finish, at)
    and @attempts[id].name == name
    and not are_different(@attempts[id].worker, worker)
    and every other in 0..@attempts.size {
      other == id or not is_newly_finished(old @attempts, @attempts, other)
    }

  candidates = @open_named(name, worker)
  if candidates is [id] and not @has_crashed_since(worker, @attempts[id].first_line) {
    @end(candidates, :finished(finish, at), at)
    return candidates
  }

  // The marker fits no open attempt, or several, or one that its worker's crash would have killed.
  // Guessing could pass a test that never finished, and ignoring it could hide a failure, so it's
  // recorded as an attempt of its own. Any of the candidates may be over now, in which case its
  // parent can write again.
  @mark_as_maybe_over(candidates)
  if candidates.is_empty() { @missing_starts.push(at) }
  prove if candidates.size > 1 {
    candidates[0] != candidates[1]
      and candidates.has(candidates[0])
      and candidates.has(candidates[1])
  }

  @attempts.push(Attempt {
    name,
    worker,
    start: :missing,
    first_line: at,
    ending: :finished(finish, at),
  })

  candidates + [@attempts.size - 1]
}

// Returns the marker's possible owners. The suspects stay open, since they may still be writing.
fn Tracker.crash(edit self, worker: Worker?, at: Size) -> List<AttemptId> {
  proved require every attempt in @attempts { is_before(attempt, at) }
  claim keeps_the_past(old @attempts, @attempts, at) and finishes_nothing(old @attempts, @attempts)
  claim @attempts.size == old @attempts.size
  claim every id, attempt in @attempts { attempt.may_be_over == (old @attempts)[id].may_be_over }
  claim every id: AttemptId { result.has(id) == could_write_now(id, old @attempts, worker) }
  claim is_ascending(result)
  claim adds_crash(old self, self, worker, at)
  claim every other: Worker? {
    @last_crashes.get(other) == if other == worker { at } else { (old @last_crashes).get(other) }
  }

  claim every line: Line {
    if line.worker == worker and line.event is :crash {
      cuts_off_rightly(old @attempts, @attempts, line, at)
    }
  }

  owners = @possible_writers(worker)
  victims = @open.filter(id => worker is none or @attempts[id].worker == worker)
  suspects = @open.filter(id => worker is not none and @attempts[id].worker is none)
  @end(victims, :cut_off(:crash, at), at)
  @crashes.push(Crash { line: at, worker, victims, suspects })
  @last_crashes[worker] = at
  owners
}

// Notes that these attempts may be over, though they stay open.
fn Tracker.mark_as_maybe_over(edit self, ids: [AttemptId]) {
  proved require every id in ids { id < @attempts.size }
  claim @open == old @open and @crashes == old @crashes
  claim are_marked_as_maybe_over(ids, old @attempts, @attempts)

  for id in ids { @attempts[id].may_be_over = true }
}

// Ends these attempts, and cuts off their subtests.
fn Tracker.end(edit self, ids: [AttemptId], ending: Ending, at: Size) {
  proved require every id in ids { @open.has(id) }
  proved require ending is not :open
  claim @attempts.size == old @attempts.size and @crashes == old @crashes
  claim every id, attempt in @attempts {
    is_ended_if(ids.has(id), (old @attempts)[id], attempt, ending, at)
  }

  claim ends_nothing_above(ids, old @attempts, @attempts)
  claim every id in 0..@attempts.size {
    if not ids.has(id) { ends_with_its_parent(id, old @attempts, @attempts) }
  }

  // Most starts end nothing, and there may be many open attempts to go through.
  if ids.is_empty() { return }

  for done, id in @open {
    // Subtests are ended from their parents down, and never the other way.
    invariant ends_nothing_above(ids, old @attempts, @attempts)
    invariant every k in @open[..done] {
      if not ids.has(k) { ends_with_its_parent(k, old @attempts, @attempts) }
    }

    invariant every k in @open[done..] { @attempts[k].ending is :open }
    invariant every k, attempt in @attempts {
      is_ended_if(ids.has(k) and @open[..done].has(k), (old @attempts)[k], attempt, ending, at)
    }

    if ids.has(id) {
      @attempts[id].ending = ending
    } else if @attempts[id].parent is some(parent) and @attempts[parent].ending is not :open {
      @attempts[id].ending = :cut_off(:parent_ended, at)
    }
  }

  @open = @open.filter(id => @attempts[id].ending is :open)
}
