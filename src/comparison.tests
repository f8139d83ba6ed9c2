import ./old_reader { OldReader }
import ./tracker

fn compare(input: [u8]) -> List<Difference> {
  differences(OldReader.read(input), tracker.track(report.parse(input)))
}

test "the old reader gives a parallel test's lines to another" {
  input = "[w1] === RUN   A\n[w2] === RETRY B\nshared\n[w1] from A\n[w1] --- PASS: A (0.0s)\n"
  expect describe(compare(input)) == """
    The readers disagree about 3 attempts.

    From line 1
      old: A; interrupted; line 1
      new: A; passed; lines 1, 4-5; perhaps line 3

    From line 2
      old: retry of B; interrupted; lines 2-4
      new: retry of B; interrupted; line 2; perhaps line 3

    From line 5
      old: A; passed; line 5
      new: no attempt

    """
}

test "the old reader interrupts an outer test when a subtest's parent lost its start" {
  input = """
    === RUN   A
    dots    === RUN   A/x
            === RUN   A/x/y
            --- PASS: A/x/y (0.01s)
        --- PASS: A/x (0.01s)
    --- PASS: A (0.01s)
    """
  first = compare(input)[0]
  expect first.first_line == 0
  expect first.old_reading?.outcome == :interrupted and first.new_reading?.outcome == :passed
}

test "a line that only the new reader attributes is a difference" {
  expect compare("=== RUN   A\n=== RUN   B\n=== RUN   C\n--- PASS: C (0.0s)\nlate\n").size == 2
}

test "both readers take a damaged line the same way" (position: u8, byte: u8?) {
  marker = each("[w1]     --- PASS: A/b (0.01s)\r", "    === RETRY A/b", "[w1] !!! CRASH: killed")
  var damaged = copy marker.bytes
  at = Int(position) % damaged.size
  if byte is some(new) { damaged[at] = new } else { damaged.truncate(at) }
  expect compare(concat([damaged, "\nmessage\n"])).is_empty()
}

// The tests of the match with the old reader rely on this.
test "a change to any part of an attempt is a difference" {
  input = "=== RUN   A\nmessage\n--- PASS: A (0.0s)\n"
  history = tracker.track(report.parse(input))
  same = OldAttempt { name: "A", is_retry: false, outcome: :passed, lines: [0, 1, 2] }
  expect differences([copy same], history).is_empty()

  changed = each(
    OldAttempt { ..same, name: "B" },
    OldAttempt { ..same, is_retry: true },
    OldAttempt { ..same, outcome: :skipped },
    OldAttempt { ..same, lines: [0, 2] },
  )
  expect differences([changed], history).map(found => found.first_line) == [0]
}
