// Follows which tests are open, to work out who could have written each line.
part proofs/tracker

import ./history { Attempt, AttemptId, Crash, Ending, History, Start }
import ./report { Finish, Line, Name, Worker }

type Tracker {
  attempts: List<Attempt> = [],
  open: List<AttemptId> = [],  // Ascending, so a parent comes before its subtests.
  crashes: List<Crash> = [],
}
  claim every id in @open { id < @attempts.size }
  claim every id, attempt in @attempts { @open.has(id) == (attempt.ending is :open) }
  claim every attempt in @attempts {
    if attempt.parent is some(parent) {
      parent < @attempts.size and is_subtest_of(attempt, @attempts[parent])
    }
  }

spec fn are_different(a: Worker?, b: Worker?) -> Bool { a is some(x) and b is some(y) and x != y }

spec fn is_finished_by(attempt: Attempt, line: Line, at: Int) -> Bool {
  line.event is :finish(name, finish)
    and attempt.ending is :finished(recorded, recorded_at)
    and (recorded == finish and recorded_at == at and attempt.name == name)
    and not are_different(attempt.worker, line.worker)
}

spec fn is_subtest_of(child: Attempt, parent: Attempt) -> Bool {
  child.name.size > parent.name.size
    and child.name[..parent.name.size] == parent.name
    and child.name[parent.name.size] == '/'
    and not are_different(child.worker, parent.worker)
}

// The attempt was open just before line `at`, and not on some other worker.
spec fn was_open_on(attempt: Attempt, worker: Worker?, at: Int) -> Bool {
  attempt.first_line < at and not are_different(attempt.worker, worker) and match attempt.ending {
    :open => true
    :finished(_, end) | :cut_off(_, end) => at <= end
  }
}

// The owners were all open there, and any other attempt that was had a subtest open.
spec fn names_all_writers(
  owners: [AttemptId],
  attempts: [Attempt],
  worker: Worker?,
  at: Int,
) -> Bool {
  (every id in owners { id < attempts.size and was_open_on(attempts[id], worker, at) })
    and every id in 0..attempts.size {
      if was_open_on(attempts[id], worker, at) and not owners.has(id) {
        any child in 0..attempts.size {
          was_open_on(attempts[child], none, at) and is_subtest_of(attempts[child], attempts[id])
        }
      }
    }
}

spec fn names_all_unfinished(crash: Crash, attempts: [Attempt], worker: Worker?) -> Bool {
  every id, attempt in attempts {
    if attempt.ending is not :finished(_, _) and was_open_on(attempt, worker, crash.line) {
      crash.victims.has(id) or crash.suspects.has(id)
    }
  }
}

pub fn track(lines: [Line]) -> History {
  // An attempt is only finished by a marker with its name and result, from no other worker and no
  // earlier than its start.
  claim every attempt in result.attempts {
    if attempt.ending is :finished(_, at) {
      attempt.first_line <= at < lines.size and is_finished_by(attempt, lines[at], at)
    }
  }

  // No marker finishes two attempts.
  claim every a, first in result.attempts {
    every b, second in result.attempts {
      if first.ending is :finished(_, at)
          and second.ending is :finished(_, also_at)
          and at == also_at {
        a == b
      }
    }
  }

  // Every finishing marker stays on record, whatever comes after it.
  claim every at, line in lines {
    if line.event is :finish(_, _) {
      any attempt in result.attempts { is_finished_by(attempt, line, at) }
    }
  }

  // A message's owners are the attempts that could have written it.
  claim result.owners.size == lines.size
  claim every at, line in lines {
    if line.event is :message | :crash {
      names_all_writers(result.owners[at], result.attempts, line.worker, at)
    }
  }

  // Each crash is reported, with every attempt that it could have left unfinished.
  claim every at, line in lines {
    if line.event is :crash {
      any crash in result.crashes {
        crash.line == at and names_all_unfinished(crash, result.attempts, line.worker)
      }
    }
  }

  var tracker = Tracker {}, owners = List<List<AttemptId>>()
  for at, line in lines {
    invariant every attempt in tracker.attempts { is_before(attempt, at) }
    invariant every attempt in tracker.attempts {
      if attempt.ending is :finished(_, end) {
        attempt.first_line <= end < lines.size and is_finished_by(attempt, lines[end], end)
      }
    }

    invariant every a, first in tracker.attempts {
      every b, second in tracker.attempts {
        if first.ending is :finished(_, end)
            and second.ending is :finished(_, also)
            and end == also {
          a == b
        }
      }
    }

    invariant every done in 0..at {
      if lines[done].event is :finish(_, _) {
        any id in 0..tracker.attempts.size {
          is_finished_by(tracker.attempts[id], lines[done], done)
        }
      }
    }

    invariant owners.size == at
    invariant every done in 0..at {
      if lines[done].event is :message | :crash {
        names_all_writers(owners[done], tracker.attempts, lines[done].worker, done)
      }
    }

    invariant every done in 0..at {
      if lines[done].event is :crash {
        any k in 0..tracker.crashes.size {
          tracker.crashes[k].line == done
            and names_all_unfinished(tracker.crashes[k], tracker.attempts, lines[done].worker)
        }
      }
    }

    spec before = tracker.attempts
    spec owners_before = owners
    owners.push(tracker.follow(line, at))
    prove every done in 0..=at {
      if lines[done].event is :message | :crash {
        names_all_writers(owners[done], tracker.attempts, lines[done].worker, done)
      }
    } by {
      writers_stay_named(owners[done], before, tracker.attempts, lines[done].worker, done, at)
    }
  }

  Tracker { attempts, crashes, .. } = take tracker
  History { crashes: crashes.map(crash => without_survivors(crash, attempts)), attempts, owners }
}

// A suspect that went on to finish must have been on another worker.
fn without_survivors(crash: Crash, attempts: [Attempt]) -> Crash {
  Crash {
    ..crash,
    suspects: crash.suspects.filter(id => attempts[id].ending is not :finished(_, _)),
  }
}

// Returns the line's possible owners.
fn Tracker.follow(edit self, line: Line, at: Size) -> List<AttemptId> {
  claim keeps_the_past(old @attempts, @attempts, at)
  claim if line.event is :message | :crash
      and every attempt in old @attempts { is_before(attempt, at) } {
    names_all_writers(result, old @attempts, line.worker, at)
  }

  claim if line.event is :crash {
    adds_crash(old self, self, line.worker, at)
  } else {
    @crashes == old @crashes
  }

  claim if line.event is :finish(_, _) {
    any id in 0..@attempts.size {
      is_finished_by(@attempts[id], line, at) and every other in 0..@attempts.size {
        other == id or not is_newly_finished(old @attempts, @attempts, other)
      }
    }
  } else {
    finishes_nothing(old @attempts, @attempts)
  }

  match line.event {
    :run(name) => [@start(name, line.worker, :run, at)]
    :retry(name) => [@start(name, line.worker, :retry, at)]
    :finish(name, finish) => @finish(name, line.worker, finish, at)
    :crash => @crash(line.worker, at)
    :message => @possible_writers(line.worker)
  }
}

// A worker that isn't named could be any of them.
fn could_be_same(a: Worker?, b: Worker?) -> Bool { a is none or b is none or a == b }

// Indentation is no evidence here, since a test can print any number of spaces.
fn Tracker.possible_writers(self, worker: Worker?) -> List<AttemptId> {
  claim are_open_writers(result, @attempts, worker)

  waiting = Set.of(@open.filter_map(id => @attempts[id].parent))
  @open.filter(id => could_be_same(@attempts[id].worker, worker) and not waiting.has(id))
}

fn Tracker.open_named(self, name: [u8], worker: Worker?) -> List<AttemptId> {
  @open.filter(id => @attempts[id].name == name and could_be_same(@attempts[id].worker, worker))
}

fn Tracker.start(edit self, name: Name, worker: Worker?, start: Start, at: Size) -> AttemptId {
  claim keeps_the_past(old @attempts, @attempts, at) and finishes_nothing(old @attempts, @attempts)

  var attempt = Attempt { name, worker, start, first_line: at }
  if report.parent_name(name) is some(parent_name)
      and @open_named(parent_name, worker) is [parent] {
    attempt.parent = parent
    attempt.worker = worker else @attempts[parent].worker
    if start is :run and @attempts[parent].start is :retry | :within_retry {
      attempt.start = :within_retry
    }
  }

  @end(@open_named(name, attempt.worker), :cut_off(:restart, at), at)
  id = @attempts.size
  @attempts.push(attempt)
  @open.push(id)
  id
}

// Returns the marker's possible owners.
fn Tracker.finish(
  edit self,
  name: Name,
  worker: Worker?,
  finish: Finish,
  at: Size,
) -> List<AttemptId> {
  claim keeps_the_past(old @attempts, @attempts, at)
  claim result.last() is some(id)
    and id < @attempts.size
    and @attempts[id].ending == :finished(finish, at)
    and @attempts[id].name == name
    and not are_different(@attempts[id].worker, worker)
    and every other in 0..@attempts.size {
      other == id or not is_newly_finished(old @attempts, @attempts, other)
    }

  candidates = @open_named(name, worker)
  if candidates.size == 1 {
    @end(candidates, :finished(finish, at), at)
    return candidates
  }

  // The marker fits no open attempt, or several. Guessing could pass a test that never finished,
  // and ignoring it could hide a failure, so it's recorded as an attempt of its own. Any of the
  // candidates may be over now, in which case its parent can write again.
  for id in candidates { @attempts[id].parent = none }

  @attempts.push(Attempt {
    name,
    worker,
    start: :missing,
    first_line: at,
    ending: :finished(finish, at),
  })

  candidates + [@attempts.size - 1]
}

// Returns the marker's possible owners. The suspects stay open, since they may still be writing.
fn Tracker.crash(edit self, worker: Worker?, at: Size) -> List<AttemptId> {
  claim keeps_the_past(old @attempts, @attempts, at) and finishes_nothing(old @attempts, @attempts)
  claim are_open_writers(result, old @attempts, worker)
  claim adds_crash(old self, self, worker, at)

  owners = @possible_writers(worker)
  victims = @open.filter(id => worker is none or @attempts[id].worker == worker)
  suspects = @open.filter(id => worker is not none and @attempts[id].worker is none)
  @end(victims, :cut_off(:crash, at), at)
  @crashes.push(Crash { line: at, worker, victims, suspects })
  owners
}

// Ends these attempts, and cuts off their subtests.
fn Tracker.end(edit self, ids: [AttemptId], ending: Ending, at: Size) {
  proved require every id in ids { @open.has(id) }
  claim @attempts.size == old @attempts.size and @crashes == old @crashes
  claim every id, attempt in @attempts {
    attempt == Attempt { ..(old @attempts)[id], ending: attempt.ending }
      and if ids.has(id) {
        attempt.ending == ending
      } else {
        attempt.ending == (old @attempts)[id].ending
          or ((old @attempts)[id].ending is :open and attempt.ending == :cut_off(:parent_ended, at))
      }
  }

  for done, id in @open {
    invariant every k, attempt in @attempts {
      attempt == Attempt { ..(old @attempts)[k], ending: attempt.ending }
        and if ids.has(k) and @open[..done].has(k) {
          attempt.ending == ending
        } else {
          attempt.ending == (old @attempts)[k].ending
            or ((old @attempts)[k].ending is :open
              and attempt.ending == :cut_off(:parent_ended, at))
        }
    }

    if ids.has(id) {
      @attempts[id].ending = ending
    } else if @attempts[id].parent is some(parent) and @attempts[parent].ending is not :open {
      @attempts[id].ending = :cut_off(:parent_ended, at)
    }
  }

  @open = @open.filter(id => @attempts[id].ending is :open)
}
