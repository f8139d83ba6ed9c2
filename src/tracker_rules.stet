// What `track` guarantees. Where a rule takes `count`, it's about the first `count` lines.
part of tracker

// An attempt is only finished by a marker with its name and result, from no other worker and no
// earlier than its start.
spec fn only_own_markers_finish(attempts: [Attempt], lines: [Line]) -> Bool {
  every attempt in attempts {
    if attempt.ending is :finished(_, at) {
      attempt.first_line <= at < lines.size and is_finished_by(attempt, lines[at], at)
    }
  }
}

spec fn no_marker_is_shared(attempts: [Attempt]) -> Bool {
  every a, first in attempts {
    every b, second in attempts {
      if first.ending is :finished(_, at) and second.ending is :finished(_, also_at) {
        a == b or at != also_at
      }
    }
  }
}

// Every finishing marker stays on record, whatever comes after it.
spec fn no_result_is_lost(attempts: [Attempt], lines: [Line], count: Int) -> Bool {
  count <= lines.size and every at in 0..count {
    if lines[at].event is :finish(_, _) {
      any id in 0..attempts.size { is_finished_by(attempts[id], lines[at], at) }
    }
  }
}

spec fn every_writer_is_named(
  owners: [List<AttemptId>],
  attempts: [Attempt],
  lines: [Line],
  count: Int,
) -> Bool {
  owners.size == count and count <= lines.size and every at in 0..count {
    if lines[at].event is :message | :crash {
      names_all_writers(owners[at], attempts, lines[at].worker, at)
    }
  }
}

// Each crash comes with every attempt that it could have left unfinished.
spec fn every_crash_is_reported(
  crashes: [Crash],
  attempts: [Attempt],
  lines: [Line],
  count: Int,
) -> Bool {
  count <= lines.size and every at in 0..count {
    if lines[at].event is :crash {
      any k in 0..crashes.size {
        crashes[k].line == at and names_all_unfinished(crashes[k], attempts, lines[at].worker)
      }
    }
  }
}

spec fn are_different(a: Worker?, b: Worker?) -> Bool { a is some(x) and b is some(y) and x != y }

spec fn is_finished_by(attempt: Attempt, line: Line, at: Int) -> Bool {
  line.event is :finish(name, finish)
    and attempt.ending is :finished(recorded, recorded_at)
    and (recorded == finish and recorded_at == at and attempt.name == name)
    and not are_different(attempt.worker, line.worker)
}

spec fn is_subtest_of(child: Attempt, parent: Attempt) -> Bool {
  child.name.size > parent.name.size
    and child.name[..parent.name.size] == parent.name
    and child.name[parent.name.size] == '/'
    and not are_different(child.worker, parent.worker)
}

// The attempt was open just before line `at`, and not on some other worker.
spec fn was_open_on(attempt: Attempt, worker: Worker?, at: Int) -> Bool {
  attempt.first_line < at and not are_different(attempt.worker, worker) and match attempt.ending {
    :open => true
    :finished(_, end) | :cut_off(_, end) => at <= end
  }
}

// Every owner was open at that line. An open attempt is left out only while it waits for a subtest.
spec fn names_all_writers(
  owners: [AttemptId],
  attempts: [Attempt],
  worker: Worker?,
  at: Int,
) -> Bool {
  (every id in owners { id < attempts.size and was_open_on(attempts[id], worker, at) })
    and every id in 0..attempts.size {
      if was_open_on(attempts[id], worker, at) and not owners.has(id) {
        any child in 0..attempts.size {
          was_open_on(attempts[child], none, at) and is_subtest_of(attempts[child], attempts[id])
        }
      }
    }
}

spec fn names_all_unfinished(crash: Crash, attempts: [Attempt], worker: Worker?) -> Bool {
  every id, attempt in attempts {
    if attempt.ending is not :finished(_, _) and was_open_on(attempt, worker, crash.line) {
      crash.victims.has(id) or crash.suspects.has(id)
    }
  }
}
