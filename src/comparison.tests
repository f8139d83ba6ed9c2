import ./old_reader { OldReader }
import ./tracker

fn compare(input: [u8]) -> List<Difference> {
  differences(OldReader.read(input), tracker.track(report.parse(input)))
}

test "the old reader gives a parallel test's lines to another" {
  input = "[w1] === RUN   A\n[w2] === RETRY B\nshared\n[w1] from A\n[w1] --- PASS: A (0.0s)\n"
  expect describe(compare(input)) == """
    The readers disagree about 3 attempts.

    From line 1
      old: A; interrupted; line 1
      new: A; passed; lines 1, 4-5; perhaps line 3

    From line 2
      old: retry of B; interrupted; lines 2-4
      new: retry of B; interrupted; line 2; perhaps line 3

    From line 5
      old: A; passed; line 5
      new: no attempt

    """
}

test "a line that only the new reader attributes is a difference" {
  expect compare("=== RUN   A\n=== RUN   B\n=== RUN   C\n--- PASS: C (0.0s)\nlate\n").size == 2
}

test "both readers take a damaged line the same way" (position: u8, byte: u8?) {
  marker = each("[w1]     --- PASS: A/b (0.01s)\r", "    === RETRY A/b", "[w1] !!! CRASH: killed")
  var damaged = copy marker.bytes
  at = Int(position) % damaged.size
  if byte is some(new) { damaged[at] = new } else { damaged.truncate(at) }
  expect compare(concat([damaged, "\nmessage\n"])).is_empty()
}
