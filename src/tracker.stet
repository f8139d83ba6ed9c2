// Follows which tests are open, to work out who could have written each line.
import ./history { Attempt, AttemptId, Crash, Ending, History, Start }
import ./report { Finish, Line, Name, Worker }

type Tracker {
  attempts: List<Attempt> = [],
  open: List<AttemptId> = [],  // Ascending, so a parent comes before its subtests.
  crashes: List<Crash> = [],
}

pub fn track(lines: [Line]) -> History {
  var tracker = Tracker {}, owners = List<List<AttemptId>>()
  for at, line in lines { owners.push(tracker.follow(line, at)) }

  Tracker { attempts, crashes, .. } = take tracker
  History { crashes: crashes.map(crash => without_survivors(crash, attempts)), attempts, owners }
}

// A suspect that went on to finish must have been on another worker.
fn without_survivors(crash: Crash, attempts: [Attempt]) -> Crash {
  Crash {
    ..crash,
    suspects: crash.suspects.filter(id => attempts[id].ending is not :finished(_, _)),
  }
}

// Returns the line's possible owners.
fn Tracker.follow(edit self, line: Line, at: Size) -> List<AttemptId> {
  match line.event {
    :run(name) => [@start(name, line.worker, :run, at)]
    :retry(name) => [@start(name, line.worker, :retry, at)]
    :finish(name, finish) => @finish(name, line.worker, finish, at)
    :crash => @crash(line.worker, at)
    :message => @possible_writers(line.worker)
  }
}

// A worker that isn't named could be any of them.
fn could_be_same(a: Worker?, b: Worker?) -> Bool { a is none or b is none or a == b }

// Indentation is no evidence here, since a test can print any number of spaces.
fn Tracker.possible_writers(self, worker: Worker?) -> List<AttemptId> {
  waiting = Set.of(@open.filter_map(id => @attempts[id].parent))
  @open.filter(id => could_be_same(@attempts[id].worker, worker) and not waiting.has(id))
}

fn Tracker.open_named(self, name: [u8], worker: Worker?) -> List<AttemptId> {
  @open.filter(id => @attempts[id].name == name and could_be_same(@attempts[id].worker, worker))
}

fn Tracker.start(edit self, name: Name, worker: Worker?, start: Start, at: Size) -> AttemptId {
  var attempt = Attempt { name, worker, start, first_line: at }
  if report.parent_name(name) is some(parent_name)
      and @open_named(parent_name, worker) is [parent] {
    attempt.parent = parent
    attempt.worker = worker else @attempts[parent].worker
    if start is :run and @attempts[parent].start is :retry | :within_retry {
      attempt.start = :within_retry
    }
  }

  @end(@open_named(name, attempt.worker), :cut_off(:restart, at), at)
  id = @attempts.size
  @attempts.push(attempt)
  @open.push(id)
  id
}

// Returns the marker's possible owners.
fn Tracker.finish(
  edit self,
  name: Name,
  worker: Worker?,
  finish: Finish,
  at: Size,
) -> List<AttemptId> {
  candidates = @open_named(name, worker)
  if candidates.size == 1 {
    @end(candidates, :finished(finish, at), at)
    return candidates
  }

  // The marker fits no open attempt, or several. Guessing could pass a test that never finished,
  // and ignoring it could hide a failure, so it's recorded as an attempt of its own. Any of the
  // candidates may be over now, in which case its parent can write again.
  for id in candidates { @attempts[id].parent = none }
  @attempts.push(Attempt {
    name,
    worker,
    start: :missing,
    first_line: at,
    ending: :finished(finish, at),
  })

  candidates + [@attempts.size - 1]
}

// Returns the marker's possible owners. The suspects stay open, since they may still be writing.
fn Tracker.crash(edit self, worker: Worker?, at: Size) -> List<AttemptId> {
  owners = @possible_writers(worker)
  victims = @open.filter(id => worker is none or @attempts[id].worker == worker)
  @end(victims, :cut_off(:crash, at), at)
  suspects = @open.filter(id => @attempts[id].worker is none)
  @crashes.push(Crash { line: at, worker, victims, suspects })
  owners
}

// Ends these attempts, and cuts off their subtests.
fn Tracker.end(edit self, ids: [AttemptId], ending: Ending, at: Size) {
  for id in @open {
    if ids.has(id) {
      @attempts[id].ending = ending
    } else if @attempts[id].parent is some(parent) and @attempts[parent].ending is not :open {
      @attempts[id].ending = :cut_off(:parent_ended, at)
    }
  }

  @open = @open.filter(id => @attempts[id].ending is :open)
}
