// The output for programs. An attempt is referred to by its index, and lines are counted from 1.
import json { Json }
import ./history { Attempt, AttemptId, Ending, History, Outcome, Start }
import ./report { Line, Worker }
import ./transcripts { AttemptLines }
import ./verdicts { Test, Verdict }
import ./wording { line_number }

data Document is Json {
  tests: List<TestEntry>,
  attempts: List<AttemptEntry>,
  crashes: List<CrashEntry>,
  hidden_markers: List<Int>,
  missing_starts: List<Int>,
  lines: List<LineEntry>,
}

data TestEntry { name: Text, verdict: Verdict, attempts: List<AttemptId> }

data AttemptEntry {
  name: Text,
  worker: Worker?,
  start: Start,
  outcome: Outcome,
  interrupted_by: Text?,
  ended_at: Int?,
  lines: List<Int>,
  uncertain_lines: List<Int>,
}

data CrashEntry { line: Int, worker: Worker?, victims: List<AttemptId>, suspects: List<AttemptId> }

// JSON's strings have to be Unicode, so a line that isn't UTF-8 has base64 in place of text.
data LineEntry { number: Int, owners: List<AttemptId>, text: Text?, base64: List<u8>? }

pub fn encode(lines: [Line], history: History, tests: [Test]) -> Text {
  claim is_json_of(result.bytes, lines, history, tests)

  json.encode(document_of(lines, history, tests))
}

// Read back, the text has each line once, in order, byte for byte and with its owners. It has every
// verdict, outcome, crash, hidden marker and missing start too. Names, and the lines listed under
// an attempt, are only tested.
pub spec fn is_json_of(text: [u8], lines: [Line], history: History, tests: [Test]) -> Bool {
  any document: Document {
    json.spells(text, document) and is_faithful(document, lines, history, tests)
  }
}

spec fn is_faithful(document: Document, lines: [Line], history: History, tests: [Test]) -> Bool {
  document.lines.size == lines.size
    and (every at, entry in document.lines {
      entry.number == at + 1
        and history.owners.get(at) == entry.owners
        and holds_exactly(entry, lines[at].bytes)
    })
    and document.tests.size == tests.size
    and (every k, entry in document.tests {
      entry.verdict == tests[k].verdict and entry.attempts == tests[k].attempts
    })
    and document.attempts.size == history.attempts.size
    and (every id, entry in document.attempts {
      is_outcome_of(entry.outcome, history.attempts[id].ending)
    })
    and document.hidden_markers == history.gaps.hidden_markers.map(at => at + 1)
    and document.missing_starts == history.gaps.missing_starts.map(at => at + 1)
    and document.crashes.size == history.crashes.size
    and every k, entry in document.crashes {
      crash = history.crashes[k]
      entry.line == crash.line + 1
        and entry.worker == crash.worker
        and entry.victims == crash.victims
        and entry.suspects == crash.suspects
    }
}

spec fn holds_exactly(entry: LineEntry, bytes: [u8]) -> Bool {
  if entry.text is some(text) {
    text.bytes == bytes and entry.base64 is none
  } else {
    entry.base64 == bytes
  }
}

spec fn is_outcome_of(outcome: Outcome, ending: Ending) -> Bool {
  match outcome {
    :passed => ending is :finished(:passed, _)
    :failed => ending is :finished(:failed, _)
    :skipped => ending is :finished(:skipped, _)
    :interrupted => ending is not :finished(_, _)
  }
}

fn document_of(lines: [Line], history: History, tests: [Test]) -> Document {
  claim is_faithful(result, lines, history, tests)

  by_attempt = transcripts.lines_by_attempt(history)
  Document {
    tests: tests.map(each => TestEntry {
      name: each.name.utf8_lossy(),
      verdict: each.verdict,
      attempts: each.attempts,
    }),
    attempts: List.filled_by(
      history.attempts.size,
      id => attempt_entry(history.attempts[id], by_attempt[id]),
    ),
    crashes: history.crashes.map(crash => CrashEntry {
      line: line_number(crash.line),
      worker: crash.worker,
      victims: crash.victims,
      suspects: crash.suspects,
    }),
    hidden_markers: history.gaps.hidden_markers.map(line_number),
    missing_starts: history.gaps.missing_starts.map(line_number),
    lines: List.filled_by(lines.size, at => line_entry(at, lines[at].bytes, history.owners[at])),
  }
}

fn attempt_entry(attempt: Attempt, lines: AttemptLines) -> AttemptEntry {
  AttemptEntry {
    name: attempt.name.utf8_lossy(),
    worker: attempt.worker,
    start: attempt.start,
    outcome: attempt.outcome(),
    interrupted_by: match attempt.ending {
      :open => "end_of_report"
      :cut_off(cause, _) => cause.name
      :finished(_, _) => none
    },
    ended_at: attempt.ending.line().map(line_number),
    lines: lines.certain.map(line_number),
    uncertain_lines: lines.uncertain.map(line_number),
  }
}

fn line_entry(at: Size, bytes: [u8], owners: [AttemptId]) -> LineEntry {
  number = line_number(at)
  text = bytes.utf8() else return LineEntry { number, owners, text: none, base64: bytes }
  LineEntry { number, owners, text, base64: none }
}
