// Finds where this reader and the old one disagree about a report.
import ./history { History, Outcome }
import ./old_reader { OldAttempt }
import ./report { Name }
import ./transcripts
import ./wording

// What one reader says about an attempt.
pub data Reading {
  name: Name,
  is_retry: Bool,
  outcome: Outcome,
  lines: List<Size>,
  uncertain_lines: List<Size> = [],
}

// A reading is none if that reader saw no attempt begin at the line.
pub data Difference { first_line: Size, old_reading: Reading?, new_reading: Reading? }

pub fn differences(old_attempts: [OldAttempt], history: History) -> List<Difference> {
  before = old_readings(old_attempts)
  after = new_readings(history)
  first_lines = Set.of(before.keys() + after.keys()).keys().sorted()
  first_lines.filter_map(at => {
    if before.get(at) == after.get(at) { return none }
    Difference { first_line: at, old_reading: before.get(at), new_reading: after.get(at) }
  })
}

fn old_readings(attempts: [OldAttempt]) -> Map<Size, Reading> {
  Map.of(attempts, attempt => {
    OldAttempt { name, is_retry, outcome, lines } = attempt
    (lines[0], Reading { name, is_retry, outcome, lines })
  })
}

fn new_readings(history: History) -> Map<Size, Reading> {
  var readings = Map<Size, Reading>()
  for id, lines in transcripts.lines_by_attempt(history) {
    attempt = history.attempts[id]
    readings[attempt.first_line] = Reading {
      name: attempt.name,
      is_retry: attempt.start is :retry,
      outcome: attempt.outcome(),
      lines: lines.certain,
      uncertain_lines: lines.uncertain,
    }
  }

  readings
}

pub fn describe(found: [Difference]) -> Text {
  if found.is_empty() { return "The readers agree.\n" }
  var text = "The readers disagree about {found.size.with_noun("attempt", "attempts")}.\n"
  for difference in found {
    text += "\nFrom {wording.line(difference.first_line)}\n"
    text += "  old: {describe_reading(difference.old_reading)}\n"
    text += "  new: {describe_reading(difference.new_reading)}\n"
  }

  text
}

fn describe_reading(seen: Reading?) -> Text {
  reading = seen else return "no attempt"
  prefix = if reading.is_retry { "retry of " } else { "" }
  var parts: List<Text> = [prefix + wording.name(reading.name), reading.outcome.name]
  if not reading.lines.is_empty() { parts.push(wording.lines(reading.lines)) }
  if not reading.uncertain_lines.is_empty() {
    parts.push("perhaps {wording.lines(reading.uncertain_lines)}")
  }

  parts.join("; ")
}
