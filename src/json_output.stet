// The output for programs. An attempt is referred to by its index, and lines are counted from 1.
import json { Json }
import ./history { Attempt, AttemptId, History, Outcome, Start }
import ./report { Line, Worker }
import ./transcripts
import ./verdicts { Test, Verdict }
import ./wording { line_number }

data Document is Json {
  tests: List<TestEntry>,
  attempts: List<AttemptEntry>,
  crashes: List<CrashEntry>,
  lines: List<LineEntry>,
}

data TestEntry { name: Text, verdict: Verdict, attempts: List<AttemptId> }

data AttemptEntry {
  name: Text,
  worker: Worker?,
  start: Start,
  outcome: Outcome,
  interrupted_by: Text?,
  ended_at: Int?,
  lines: List<Int>,
  uncertain_lines: List<Int>,
}

data CrashEntry { line: Int, worker: Worker?, victims: List<AttemptId>, suspects: List<AttemptId> }

// JSON's strings have to be Unicode, so a line that isn't UTF-8 has base64 in place of text.
data LineEntry { number: Int, owners: List<AttemptId>, text: Text?, base64: List<u8>? }

pub fn encode(lines: [Line], history: History, tests: [Test]) -> Text {
  possible_lines = transcripts.possible_lines(history)
  json.encode(Document {
    tests: tests.map(each => TestEntry {
      name: each.name.utf8_lossy(),
      verdict: each.verdict,
      attempts: each.attempts,
    }),
    attempts: List.filled_by(
      history.attempts.size,
      id => attempt_entry(history.attempts[id], possible_lines[id], history),
    ),
    crashes: history.crashes.map(crash => CrashEntry {
      line: line_number(crash.line),
      worker: crash.worker,
      victims: crash.victims,
      suspects: crash.suspects,
    }),
    lines: List.filled_by(lines.size, at => line_entry(at, lines[at].bytes, history.owners[at])),
  })
}

fn attempt_entry(attempt: Attempt, possible_lines: [Size], history: History) -> AttemptEntry {
  AttemptEntry {
    name: attempt.name.utf8_lossy(),
    worker: attempt.worker,
    start: attempt.start,
    outcome: attempt.outcome(),
    interrupted_by: match attempt.ending {
      :open => "end_of_report"
      :cut_off(cause, _) => cause.name
      :finished(_, _) => none
    },
    ended_at: attempt.ending.line().map(line_number),
    lines: possible_lines.filter(at => not history.is_uncertain(at)).map(line_number),
    uncertain_lines: possible_lines.filter(at => history.is_uncertain(at)).map(line_number),
  }
}

fn line_entry(at: Size, bytes: [u8], owners: [AttemptId]) -> LineEntry {
  number = line_number(at)
  text = bytes.utf8() else return LineEntry { number, owners, text: none, base64: bytes }
  LineEntry { number, owners, text, base64: none }
}
