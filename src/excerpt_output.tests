// Checks excerpts of generated reports. end_to_end/excerpts.tests has worked examples.
import system { FakeStdout }
import ./analysis { Analysis }
import ./generators { Piece, joined, jumbled_report }

with Stdout, Console = FakeStdout.new()

fn excerpt_for(input: [u8], failures: Bool, names: [Text]) -> List<u8> {
  Analysis { lines, history, tests, .. } = analysis.analyze(input)
  choice = Choice { failures, names: Set.of(names.map(name => copy name.bytes)) }
  print_excerpt(choice, lines, history, tests, Set())
  replace(edit Stdout.out, [])
}

const name_lists: List<List<Text>> = [[], ["A"], ["A/x"], ["B", "A/x"]]

test "an excerpt is what a slow model makes of the full text" (seed: u64, failures: Bool) {
  input = jumbled_report(seed)
  names = name_lists[each(0..name_lists.size)]
  actual = excerpt_for(input, failures, names).utf8_lossy()
  expect actual == model_excerpt(input, failures, names)
}

test "an excerpt's rows are the report's bytes, and none can be forged" (pieces: List<Piece>) {
  input = joined(pieces)
  lines = input.split('\n').list()
  var numbers = List<Int>()
  for row in excerpt_for(input, true, ["A"]).split('\n') {
    (number, some(rest)) = row.trim_start().cut(' ') else continue
    text = rest.strip_prefix("| ") else rest.strip_prefix("? ") else continue
    line_number = number.to_int() else continue
    numbers.push(line_number)
    expect text == lines[line_number - 1]
  }

  expect Set.of(numbers).size == numbers.size
}

// A slow model of "Excerpts" in README.md. The summary and the headings are the full text's, so it
// takes them from there.
fn model_excerpt(input: Str, failures: Bool, names: [Text]) -> Text {
  Analysis { lines, history, tests, .. } = analysis.analyze(input)
  var text = ""
  for k, row in output_for(input).utf8_lossy().cut_text("\n== ").0.lines() {
    is_dropped = tests.get(k - 1) is some(each)
      and each.verdict is :passed | :skipped
      and not is_named(each.name, names)
    if not is_dropped { text += "{row}\n" }
  }

  all_lines = List.filled_by(lines.size, at => Size(at))
  var shown = List<Size>()
  for id, attempt in history.attempts {
    went_wrong = attempt.ending is not :finished(:passed | :skipped, _)
    if not (failures and went_wrong) and not is_named(attempt.name, names) { continue }
    own = all_lines.filter(at => history.owners[at].has(id))
    above = own.filter(at => shown.has(at))
    rows = own.filter(at => not shown.has(at))
    text += "\n== {heading([id], :full, history.attempts)}\n{model_rows(rows, input, history)}"
    if not above.is_empty() {
      text += "It may also have written {wording.lines(above)}, shown above.\n"
    }

    text += model_notes(rows, id, history)
    shown.extend(rows)
  }

  missing_starts = model_missing_starts(lines)
  rest = all_lines.filter(at => {
    matters = lines[at].event is :crash or lines[at].may_hide_marker or history.owners[at].size == 0
    (matters or missing_starts.has(at)) and not shown.has(at)
  })

  if failures and not rest.is_empty() {
    text += "\n== Other lines\n{model_rows(rest, input, history)}{model_notes(rest, none, history)}"
    shown.extend(rest)
  }

  text + "\nLines shown: {shown.size} of {lines.size}\n"
}

fn is_named(name: [u8], names: [Text]) -> Bool {
  names.any(wanted => name == wanted.bytes or name.starts_with("{wanted}/"))
}

fn model_rows(rows: [Size], input: Str, history: History) -> Text {
  lines = input.lines()
  var text = ""
  for at in rows {
    bar = if history.owners[at].size > 1 { "?" } else { "|" }
    text += "{"{at + 1}".pad_start("{lines.size}".size)} {bar} {lines[at]}\n"
  }

  text
}

fn model_notes(rows: [Size], own: AttemptId?, history: History) -> Text {
  var text = ""
  for id, attempt in history.attempts {
    theirs = rows.filter(at => history.owners[at].has(id))
    if id == own or theirs.is_empty() { continue }
    text += "L{wording.lines(theirs)[1..]} may be from {label(attempt)}.\n"
  }

  text
}
