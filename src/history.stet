// What happened in a run, as worked out from its report. Lines are counted from 0 here.
import ./report { Finish, Name, Worker }

// A position in `History.attempts`.
pub type AttemptId = Size

pub data History {
  attempts: List<Attempt> = [],        // In the order they began.
  owners: List<List<AttemptId>> = [],  // For each line, the attempts that could have written it.
  crashes: List<Crash> = [],
  gaps: Gaps = Gaps {},
}

// Several attempts could have written the line.
pub fn History.is_uncertain(self, line: Size) -> Bool { @owners[line].size > 1 }

// The lines which suggest that a marker was lost, so that the history may be incomplete. Each list
// is ascending.
pub data Gaps { hidden_markers: List<Size> = [], missing_starts: List<Size> = [] }

pub fn Gaps.is_empty(self) -> Bool { @hidden_markers.is_empty() and @missing_starts.is_empty() }

pub fn Gaps.lines(self) -> List<Size> { @hidden_markers + @missing_starts }

// One run of a test.
pub data Attempt {
  name: Name,
  worker: Worker?,
  start: Start,
  first_line: Size,
  parent: AttemptId? = none,  // The attempt that it's known to be a subtest of.
  may_be_over: Bool = false,  // An unmatched marker fitted it, or a sibling began after it.
  retry_line: Size? = none,   // Its own retry marker, or else that of the retry it's within.
  ending: Ending = :open,
}

pub type Start =
  | run
  | retry
  | within_retry  // It's a subtest of a retry.
  | missing       // There's only a finishing marker.

// An attempt that's still open when the report ends was interrupted too.
pub type Ending = open | finished(Finish, line: Size) | cut_off(Cause, line: Size)

pub fn Ending.line(self) -> Size? {
  match self {
    :open => none
    :finished(_, at) | :cut_off(_, at) => at
  }
}

pub type Cause = crash | restart | parent_ended | moved_on

pub data Crash {
  line: Size,
  worker: Worker?,            // None if the whole runner crashed.
  victims: List<AttemptId>,   // These were open on the worker.
  suspects: List<AttemptId>,  // These were open on an unknown worker, and never finished.
}

pub type Outcome = passed | failed | skipped | interrupted

pub fn Attempt.outcome(self) -> Outcome {
  match @ending {
    :finished(:passed, _) => :passed
    :finished(:failed, _) => :failed
    :finished(:skipped, _) => :skipped
    :open | :cut_off(_, _) => :interrupted
  }
}
