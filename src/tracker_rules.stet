// What `track` guarantees. Where a rule takes `count`, it's about the first `count` lines.
part of tracker

// Each attempt began at a marker of its own, and they're listed in that order.
pub spec fn every_attempt_has_a_marker(attempts: [Attempt], lines: [Line]) -> Bool {
  (every attempt in attempts {
    attempt.first_line < lines.size and is_begun_by(attempt, lines[attempt.first_line], attempts)
  })
    and every id, attempt in attempts {
      every earlier in 0..id { attempts[earlier].first_line < attempt.first_line }
    }
}

// A start marker's line belongs to the attempt that it begins, and to no other.
pub spec fn every_start_is_owned(
  owners: [List<AttemptId>],
  attempts: [Attempt],
  lines: [Line],
  count: Int,
) -> Bool {
  owners.size == count and count <= lines.size and every at in 0..count {
    if lines[at].event is :run(_) | :retry(_) {
      owners[at] is [id] and id < attempts.size and attempts[id].first_line == at
    }
  }
}

// An attempt is only finished by a marker with its name and result, from no other worker and no
// earlier than its start.
pub spec fn only_own_markers_finish(attempts: [Attempt], lines: [Line]) -> Bool {
  every attempt in attempts {
    if attempt.ending is :finished(_, at) {
      attempt.first_line <= at < lines.size and is_finished_by(attempt, lines[at], at)
    }
  }
}

// Any crash between an attempt's start and its finishing marker was a worker's that neither names.
spec fn no_attempt_survives_its_worker(attempts: [Attempt], lines: [Line]) -> Bool {
  opaque
  every attempt in attempts {
    if attempt.ending is :finished(_, end) {
      end < lines.size and every at in attempt.first_line + 1..end {
        if lines[at].event is :crash {
          not is_surely_on(attempt, lines[at].worker) and lines[at].worker != lines[end].worker
        }
      }
    }
  }
}

// An attempt is only cut off by what its ending says. Otherwise the rules about open attempts could
// be met by dropping some.
spec fn every_cut_off_has_a_cause(attempts: [Attempt], lines: [Line]) -> Bool {
  every attempt in attempts {
    if attempt.ending is :cut_off(cause, at) {
      attempt.first_line < at < lines.size and is_caused_by(cause, attempt, lines[at], attempts, at)
    }
  }
}

// An attempt doesn't outlast its parent, or the next start of its test on what could be its worker.
spec fn no_attempt_lingers(attempts: [Attempt]) -> Bool {
  opaque
  (every attempt in attempts {
    if attempt.parent is some(id) and attempts.get(id)?.ending.line() is some(end) {
      is_over_by(attempt, end)
    }
  })
    and every id, later in attempts {
      every earlier in 0..id {
        if restarts(later, attempts[earlier]) { is_over_by(attempts[earlier], later.first_line) }
      }
    }
}

// An attempt is over by the time its worker moves on.
pub spec fn workers_run_one_test_at_a_time(attempts: [Attempt], lines: [Line], count: Int) -> Bool {
  opaque
  count <= lines.size and every attempt in attempts {
    every at in attempt.first_line + 1..count {
      if moves_on_from(lines[at], attempt) { is_over_by(attempt, at) }
    }
  }
}

pub spec fn no_marker_is_shared(attempts: [Attempt]) -> Bool {
  every a, first in attempts {
    every b, second in attempts {
      if first.ending is :finished(_, at) and second.ending is :finished(_, also_at) {
        a == b or at != also_at
      }
    }
  }
}

// Every finishing marker stays on record, whatever comes after it.
pub spec fn no_result_is_lost(attempts: [Attempt], lines: [Line], count: Int) -> Bool {
  count <= lines.size and every at in 0..count {
    if lines[at].event is :finish(_, _) {
      any id in 0..attempts.size { is_finished_by(attempts[id], lines[at], at) }
    }
  }
}

pub spec fn every_result_is_owned(
  owners: [List<AttemptId>],
  attempts: [Attempt],
  lines: [Line],
  count: Int,
) -> Bool {
  owners.size == count and count <= lines.size and every at in 0..count {
    if lines[at].event is :finish(_, _) {
      names_all_finishers(
        owners[at],
        attempts,
        lines[at],
        at,
        last_crash(lines[at].worker, lines, at),
      )
    }
  }
}

// A message or a crash line belongs to the attempts that could write then. If there are any, a line
// that could be a crash's trace also belongs to those that could have written the crash line.
pub spec fn has_exactly_its_writers(
  owners: [List<AttemptId>],
  attempts: [Attempt],
  lines: [Line],
) -> Bool {
  opaque
  owners.size == lines.size and every at, ids in owners {
    if lines[at].event is :message | :crash {
      (every id in ids { id < attempts.size }) and every id in 0..attempts.size {
        ids.has(id)
          == (could_write(id, attempts, lines, at)
            or ((any other in 0..attempts.size { could_write(other, attempts, lines, at) })
              and any crash in 0..at {
                could_be_trace(at, crash, lines) and could_write(id, attempts, lines, crash)
              }))
      }
    }
  }
}

// An open attempt is left out only while one that's named as its subtest is open too.
spec fn only_parents_are_left_out(
  owners: [List<AttemptId>],
  attempts: [Attempt],
  lines: [Line],
) -> Bool {
  opaque
  owners.size == lines.size and every at, ids in owners {
    if lines[at].event is :message | :crash {
      every id, attempt in attempts {
        if was_open_on(attempt, lines[at].worker, at) and not ids.has(id) {
          any child in attempts {
            was_open_on(child, none, at) and is_subtest_of(child, attempt)
          }
        }
      }
    }
  }
}

// A line that could be a crash's stack trace is never given to other attempts alone.
spec fn no_trace_is_given_away(owners: [List<AttemptId>], lines: [Line]) -> Bool {
  opaque
  owners.size == lines.size and every at in 0..lines.size {
    every crash in 0..at {
      if could_be_trace(at, crash, lines) and owners[at].size > 0 {
        every id in owners[crash] { owners[at].has(id) }
      }
    }
  }
}

// Line `at` is an untagged message, with no start or finishing marker between this crash and it.
pub spec fn could_be_trace(at: Int, crash: Int, lines: [Line]) -> Bool {
  is_recent_crash(crash, lines, at)
    and at < lines.size
    and lines[at].event is :message
    and lines[at].worker is none
}

spec fn is_recent_crash(crash: Int, lines: [Line], at: Int) -> Bool {
  0 <= crash < at <= lines.size
    and lines[crash].event is :crash
    and every between in crash + 1..at { lines[between].event is :message | :crash }
}

// Each crash comes with every attempt that it could have left unfinished.
spec fn every_crash_is_reported(
  crashes: [Crash],
  attempts: [Attempt],
  lines: [Line],
  count: Int,
) -> Bool {
  count <= lines.size and every at in 0..count {
    if lines[at].event is :crash {
      any k in 0..crashes.size {
        crashes[k].line == at and names_all_unfinished(crashes[k], attempts, lines[at].worker)
      }
    }
  }
}

// Each crash that's listed is a line of the report, is listed once, and blames no bystander.
spec fn only_the_unfinished_are_listed(
  crashes: [Crash],
  attempts: [Attempt],
  lines: [Line],
) -> Bool {
  are_crash_lines(crashes, lines, lines.size) and every crash in crashes {
    names_only_the_open(crash, attempts)
      and every id in crash.victims + crash.suspects { attempts[id].ending is not :finished(_, _) }
  }
}

// The lines that may hide a marker are listed in order, and no others are.
pub spec fn hidden_markers_are_listed(listed: [Size], lines: [Line]) -> Bool {
  is_ascending(listed) and every at: Size {
    listed.has(at) == (at < lines.size and lines[at].may_hide_marker)
  }
}

// The lines that lack a start are listed in order, and no others are.
pub spec fn missing_starts_are_listed(
  listed: [Size],
  attempts: [Attempt],
  lines: [Line],
  count: Int,
) -> Bool {
  opaque
  count <= lines.size and is_ascending(listed) and every at: Size {
    listed.has(at) == (at < count and lacks_a_start(lines[at], at, attempts))
  }
}

spec fn are_crash_lines(crashes: [Crash], lines: [Line], count: Int) -> Bool {
  count <= lines.size and every k, crash in crashes {
    crash.line < count
      and lines[crash.line].event is :crash
      and lines[crash.line].worker == crash.worker
      and every earlier in 0..k { crashes[earlier].line < crash.line }
  }
}

pub spec fn is_ascending(ids: [AttemptId]) -> Bool {
  every k, id in ids {
    every earlier in 0..k { ids[earlier] < id }
  }
}

pub spec fn are_different(a: Worker?, b: Worker?) -> Bool {
  a is some(x) and b is some(y) and x != y
}

// A subtest takes its parent's worker if it names none, and is within its parent's retry.
spec fn is_begun_by(attempt: Attempt, line: Line, attempts: [Attempt]) -> Bool {
  opaque
  parent = if attempt.parent is some(id) { attempts.get(id) } else { none }
  attempt.worker == (line.worker else parent?.worker) and match line.event {
    :run(name) => attempt.name == name
      and has_right_parent(attempt, line.worker, attempts)
      and attempt.retry_line == parent?.retry_line
      and if attempt.retry_line is none {
        attempt.start is :run
      } else {
        attempt.start is :within_retry
      }
    :retry(name) => attempt.name == name
      and has_right_parent(attempt, line.worker, attempts)
      and attempt.retry_line == attempt.first_line
      and attempt.start is :retry
    :finish(_, _) => is_finished_by(attempt, line, attempt.first_line)
      and attempt.parent is none
      and attempt.retry_line is none
      and attempt.start is :missing
    :crash | :message => false
  }
}

// Its parent is the one attempt that could have started it. If several could, it has none.
spec fn has_right_parent(child: Attempt, worker: Worker?, attempts: [Attempt]) -> Bool {
  if child.parent is some(parent) {
    parent < attempts.size and every id, attempt in attempts {
      could_start(attempt, child.name, worker, child.first_line) == (id == parent)
    }
  } else {
    every id, attempt in attempts {
      if could_start(attempt, child.name, worker, child.first_line) {
        any other in 0..attempts.size {
          other != id and could_start(attempts[other], child.name, worker, child.first_line)
        }
      }
    }
  }
}

spec fn could_start(parent: Attempt, name: Name, worker: Worker?, at: Int) -> Bool {
  report.is_parent_name(parent.name, name) and was_open_on(parent, worker, at)
}

spec fn is_finished_by(attempt: Attempt, line: Line, at: Int) -> Bool {
  line.event is :finish(name, finish)
    and attempt.ending is :finished(recorded, recorded_at)
    and (recorded == finish and recorded_at == at and attempt.name == name)
    and not are_different(attempt.worker, line.worker)
}

spec fn is_caused_by(
  cause: Cause,
  attempt: Attempt,
  line: Line,
  attempts: [Attempt],
  at: Int,
) -> Bool {
  match cause {
    :crash => line.event is :crash and is_surely_on(attempt, line.worker)
    :restart => any later in attempts { later.first_line == at and restarts(later, attempt) }
    :parent_ended => attempt.parent is some(id)
      and id < attempts.size
      and attempts[id].ending.line() is some(end)
      and end == at
      and attempts[id].ending is not :cut_off(:moved_on, _)
    // A new start of the same test is still a restart, and ends its subtests with it.
    :moved_on => moves_on_from(line, attempt)
      and (line.event is :run(name) | :retry(name) and name != attempt.name)
      and if attempt.parent is some(id) {
        id < attempts.size
          and (attempts[id].ending.line() != at or attempts[id].ending is :cut_off(:moved_on, _))
      }
  }
}

spec fn restarts(later: Attempt, attempt: Attempt) -> Bool {
  later.start is not :missing
    and later.name == attempt.name
    and not are_different(later.worker, attempt.worker)
}

// The line starts a test that's no subtest, on the worker that the attempt is known to be on.
pub spec fn moves_on_from(line: Line, attempt: Attempt) -> Bool {
  line.event is :run(name) | :retry(name)
    and not name.has('/')
    and line.worker is not none
    and line.worker == attempt.worker
}

spec fn is_over_by(attempt: Attempt, at: Int) -> Bool {
  attempt.ending.line() is some(end) and end <= at
}

spec fn is_subtest_of(child: Attempt, parent: Attempt) -> Bool {
  child.name.size > parent.name.size
    and child.name[..parent.name.size] == parent.name
    and child.name[parent.name.size] == '/'
    and not are_different(child.worker, parent.worker)
}

// The attempt was open just before line `at`, and not on some other worker.
spec fn was_open_on(attempt: Attempt, worker: Worker?, at: Int) -> Bool {
  attempt.first_line < at and not are_different(attempt.worker, worker) and match attempt.ending {
    :open => true
    :finished(_, end) | :cut_off(_, end) => at <= end
  }
}

// A finishing marker's owners are the attempts that it fits, and any that it begins by being
// unmatched. It finishes an attempt that it fits just when it fits no other, and the marker's
// worker hasn't crashed since that attempt began.
spec fn names_all_finishers(
  owners: [AttemptId],
  attempts: [Attempt],
  line: Line,
  at: Int,
  crashed_at: Int?,
) -> Bool {
  opaque
  (every id in owners { id < attempts.size }) and every id, attempt in attempts {
    owners.has(id) == (fits(line, at, attempt) or attempt.first_line == at)
      and if fits(line, at, attempt) {
        is_finished_by(attempt, line, at)
          == (not (crashed_at is some(crash) and attempt.first_line < crash)
            and every other in 0..attempts.size {
              other == id or not fits(line, at, attempts[other])
            })
      }
  }
}

// The worker's latest crash before line `at`.
spec fn last_crash(worker: Worker?, lines: [Line], at: Int) -> Int? {
  if 0 <= at <= lines.size {
    lines[..at].find_last_where(line => line.event is :crash and line.worker == worker)
  } else {
    none
  }
}

spec fn fits(line: Line, at: Int, attempt: Attempt) -> Bool {
  could_finish(line, attempt) and was_open_on(attempt, line.worker, at)
}

// The line is a finishing marker that fits no open attempt, or a subtest's start when no open
// attempt could be its parent.
pub spec fn lacks_a_start(line: Line, at: Int, attempts: [Attempt]) -> Bool {
  opaque
  match line.event {
    :finish(_, _) => every attempt in attempts { not fits(line, at, attempt) }
    :run(name) | :retry(name) => name.has('/')
      and every attempt in attempts { not could_start(attempt, name, line.worker, at) }
    :crash | :message => false
  }
}

spec fn could_finish(line: Line, attempt: Attempt) -> Bool {
  line.event is :finish(name, _)
    and attempt.name == name
    and not are_different(attempt.worker, line.worker)
}

// The attempt was open on the line's worker, and none of its subtests was surely still running.
pub spec fn could_write(id: Int, attempts: [Attempt], lines: [Line], at: Int) -> Bool {
  opaque
  0 <= id < attempts.size
    and 0 <= at < lines.size
    and was_open_on(attempts[id], lines[at].worker, at)
    and not is_waiting(id, attempts, lines, at)
}

spec fn is_waiting(id: Int, attempts: [Attempt], lines: [Line], at: Int) -> Bool {
  any child in attempts {
    child.parent == id and was_open_on(child, none, at) and not may_have_finished(child, lines, at)
  }
}

spec fn may_have_finished(attempt: Attempt, lines: [Line], at: Int) -> Bool {
  any earlier, line in lines {
    attempt.first_line < earlier < at and suggests_it_is_over(line, attempt)
  }
}

// The line could be the attempt's finishing marker, or its parent going on to another subtest.
spec fn suggests_it_is_over(line: Line, attempt: Attempt) -> Bool {
  could_finish(line, attempt)
    or (line.event is :run(name) | :retry(name) and is_sibling(attempt, name, line.worker))
}

spec fn is_sibling(attempt: Attempt, name: Name, worker: Worker?) -> Bool {
  not are_different(attempt.worker, worker) and any parent: Name {
    report.is_parent_name(parent, attempt.name) and report.is_parent_name(parent, name)
  }
}

spec fn names_all_unfinished(crash: Crash, attempts: [Attempt], worker: Worker?) -> Bool {
  every id, attempt in attempts {
    if attempt.ending is not :finished(_, _) and was_open_on(attempt, worker, crash.line) {
      crash.victims.has(id) or crash.suspects.has(id)
    }
  }
}

// Victims and suspects were open, and on no other worker. A victim was surely on the one that
// crashed, and ended there. It's only unknown of a suspect.
spec fn names_only_the_open(crash: Crash, attempts: [Attempt]) -> Bool {
  is_ascending(crash.victims)
    and is_ascending(crash.suspects)
    and (every id in crash.victims + crash.suspects {
      id < attempts.size and was_open_on(attempts[id], crash.worker, crash.line)
    })
    and (every id in crash.victims {
      is_surely_on(attempts[id], crash.worker)
        and attempts[id].ending == :cut_off(:crash, crash.line)
    })
    and every id in crash.suspects { not is_surely_on(attempts[id], crash.worker) }
}

// A crash that names no worker is the whole runner's.
spec fn is_surely_on(attempt: Attempt, crashed: Worker?) -> Bool {
  crashed is none or attempt.worker == crashed
}
