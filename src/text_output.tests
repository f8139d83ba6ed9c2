import system { FakeStdout }
import ./analysis { Analysis }
import ./generators { Piece, joined, jumbled_report }
import ./tracker

with Stdout, Console = FakeStdout.new()

fn output_for(input: [u8]) -> List<u8> {
  Analysis { lines, history, tests, .. } = analysis.analyze(input)
  print(lines, history, tests, Set())
  copy Stdout.out
}

test "each way of being interrupted is explained" {
  input = "=== RUN   A\n=== RUN   A/x\n[w1] !!! CRASH: killed\n=== RETRY A\n--- SKIP: B (0.0s)"
  expect output_for(input).utf8_lossy() == """
    3 tests: 2 interrupted, 1 skipped
      interrupted      A (interrupted, then interrupted)
      interrupted      A/x
      skipped          B

    Worker w1 crashed at line 3
      unfinished, worker unknown: A (started at line 1)
      unfinished, worker unknown: A/x (started at line 2)

    A start may be missing before line 5.

    == A (started at line 1): interrupted, and started again at line 4
    1 | === RUN   A

    == A/x (started at line 2): interrupted when its parent ended at line 4
    2 | === RUN   A/x
    3 | [w1] !!! CRASH: killed

    == A (retried at line 4): interrupted, with no finishing marker of its own
    4 | === RETRY A

    == B (unmatched marker at line 5): skipped
    5 | --- SKIP: B (0.0s)

    """
}

test "the numbered rows give back the report, each line once" (pieces: List<Piece>) {
  var input = joined(pieces)
  output = output_for(input)
  var rows = List<(Int, List<u8>)>()
  for row in output.split('\n') {
    (number, some(text)) = row.cut_bytes(" | ") else continue
    rows.push((number.trim().to_int() else continue, concat([text, "\n"])))
  }

  rows.sort_by(row => row.0)
  expect rows.map(row => row.0) == List.filled_by(rows.size, at => at + 1)
  if not input.is_empty() and not input.ends_with("\n") { input.push('\n') }
  expect rows.flat_map(row => copy row.1) == input
}

test "a name can't forge a row or a heading" {
  input = "=== RUN   A\r1 | forged\x1b[1G== B\n"
  expect output_for(input).utf8_lossy().lines()[1]
    == "  interrupted      A\u{fffd}1 | forged\u{fffd}[1G== B"
}

fn number_in(text: Str) -> Int { text.trim().to_int() else panic("not a number") }

// The attempts that some text names, as in "A (started at line 3)", by their names and first lines.
fn named_in(text: Str) -> List<(Text, Int)> {
  text.split_text(" or ").map(label => {
    (before, some(after)) = label.cut_text(" (") else panic("not a label")
    (copy last_word(before), number_in(last_word(after.cut(')').0)))
  })
}

fn last_word(text: Str) -> Str { text.cut_last(' ').1 else text }

fn names_of(ids: [AttemptId], history: History) -> List<(Text, Int)> {
  ids.map(id => (history.attempts[id].name.utf8_lossy(), history.attempts[id].first_line + 1))
}

test "the summary gives each test's verdict and each crash's unfinished attempts" (seed: u64) {
  input = jumbled_report(seed)
  Analysis { history, tests, .. } = analysis.analyze(input)
  text = output_for(input).utf8_lossy()
  blocks = text.split_text("\n\n").map(block => block.lines())
  expect blocks[0].size == 1 + tests.size
  for k, each in tests {
    (verdict, some(rest)) = blocks[0][1 + k].trim().cut_text("  ") else panic("no verdict")
    expect verdict == each.verdict.name.replace("_", " ")
    (name, attempts) = rest.trim().cut(' ')
    expect name.bytes == each.name

    // However many attempts there were, a later one doesn't hide an earlier one's failure.
    outcomes = each.attempts.map(id => history.attempts[id].outcome().name)
    if attempts is some(listed) {
      expect listed == "({outcomes.join(", then ")})"
    } else {
      expect outcomes.size == 1
    }
  }

  for k, crash in history.crashes {
    block = blocks[1 + k]
    expect block[0].ends_with(" crashed at line {crash.line + 1}")
    expect block[1..].flat_map(named_in) == names_of(crash.victims + crash.suspects, history)
    expect block.count(row => row.starts_with("  unfinished: ")) == crash.victims.size
  }
}

test "each row is under a heading that names its owners, and a lone owner's outcome" (seed: u64) {
  input = jumbled_report(seed)
  history = analysis.analyze(input).history
  text = output_for(input).utf8_lossy()
  var heading = ""
  for row in text.lines() {
    if row.starts_with("== ") { heading = row }
    (number, some(_)) = row.cut_text(" | ") else continue
    owners = history.owners[number_in(number) - 1]
    if owners.is_empty() {
      expect heading == "== Outside any test"
      continue
    }

    expect named_in(heading) == names_of(owners, history)
    expect heading.starts_with("== Uncertain: ") == (owners.size > 1)
    if owners is [id] {
      expect heading.contains("): {history.attempts[id].outcome().name}")
    }
  }
}

test "the totals count each test under its verdict" (seed: u64) {
  input = jumbled_report(seed)
  tests = analysis.analyze(input).tests
  text = output_for(input).utf8_lossy()
  (total, some(counts)) = text.lines()[0].cut_text(": ") else {
    expect tests.is_empty()
    return
  }

  expect number_in(total.cut(' ').0) == tests.size
  var counted = List<Text>()
  for part in counts.split_text(", ") {
    (count, some(verdict)) = part.cut(' ') else panic("no verdict")
    counted.grow_by(number_in(count), verdict.replace(" ", "_"))
  }

  expect counted.sorted() == tests.map(each => "{each.verdict.name}").sorted()
}

// Reads a list such as "2, 5-7".
fn numbers_in(text: Str) -> List<Int> {
  text.split_text(", ").flat_map(range => {
    (from, to) = range.cut('-')
    first = number_in(from)
    List.filled_by(number_in(to else from) - first + 1, k => first + k)
  })
}

test "a transcript ends with the uncertain lines that its attempt may have written" (seed: u64) {
  input = jumbled_report(seed)
  history = analysis.analyze(input).history
  text = output_for(input).utf8_lossy()
  for block in text.split_text("\n\n").map(each => each.lines()) {
    if not block[0].starts_with("== ") { continue }
    [id] = history.owners[number_in(block[1].cut('|').0) - 1] else continue
    var expected = List<Int>()
    for at, owners in history.owners {
      if owners.size > 1 and owners.has(id) { expected.push(at + 1) }
    }

    if block[block.size - 1].strip_prefix("It may also have written ") is some(note) {
      (_, some(ranges)) = note.trim_suffix(".").cut(' ') else panic("no lines")
      expect numbers_in(ranges) == expected
    } else {
      expect expected.is_empty()
    }
  }
}

// A slow model of the lines that lack a start, as "The format" in README.md defines them. It learns
// what's open by reading the report only as far as each line.
fn model_missing_starts(lines: [Line]) -> List<Size> {
  List.filled_by(lines.size, at => Size(at)).filter(at => {
    needed = match lines[at].event {
      :finish(name, _) => name[..]
      :run(name) | :retry(name) => name[..name.find_last('/') else return false]
      :crash | :message => return false
    }

    worker = lines[at].worker
    not tracker.track(lines[..at]).attempts.any(
      attempt => attempt.ending is :open
        and attempt.name == needed
        and (worker is none or attempt.worker is none or attempt.worker == worker)
    )
  })
}

test "the summary ends with every line that may hide a marker or lacks a start" (seed: u64) {
  input = jumbled_report(seed)
  var hidden = List<Int>()
  for at, line in input.lines() {
    if line.contains("working...") { hidden.push(at + 1) }
  }

  Analysis { lines, history, .. } = analysis.analyze(input)
  notes = [
    ("A marker may be hidden in ", hidden),
    ("A start may be missing before ", model_missing_starts(lines).map(at => at + 1)),
  ].filter(((_, expected)) => not expected.is_empty())
  text = output_for(input).utf8_lossy()
  blocks = text.cut_text("\n== ").0.trim_suffix("\n").split_text("\n\n")
  expect blocks.size == 1 + history.crashes.size + notes.size
  for k, (words, expected) in notes {
    note = blocks[1 + history.crashes.size + k].strip_prefix(words) else panic("no note")
    (_, some(ranges)) =
      (note.strip_suffix(".") else panic("no period")).cut(' ') else panic("no lines")
    expect numbers_in(ranges) == expected
  }
}
