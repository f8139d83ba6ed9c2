// Makes reports for other tests, such as no sound runner would write.
import random

// The markers come in any order, and there are few names and workers, so that attempts often
// overlap.
pub fn jumbled_report(seed: u64) -> Text {
  var rng = random.new(seed), text = ""
  for _ in 0..rng.below(40) {
    tag = ["", "[w1] ", "[w2] "][rng.below(3)]
    name = ["A", "A", "A/x", "B"][rng.below(4)]
    line = match rng.below(15) {
      0..=2 => "=== RUN   {name}"
      3 | 4 => "=== RETRY {name}"
      5..=7 => "--- PASS: {name} (0.01s)"
      8 => "--- FAIL: {name} (0.01s)"
      9 => "--- SKIP: {name} (0.01s)"
      10 => "!!! CRASH: killed"
      11 => "working...--- FAIL: {name} (0.01s)"
      else => "message"
    }

    text += "{tag}{line}\n"
  }

  text
}

pub table Fragment | text: Str {
  tag_1            | "[w1] "
  tag_2            | "[w2] "
  run_a            | "=== RUN   A\n"
  run_b            | "=== RUN   B\r\n"
  subtest          | "    === RUN   A/x\n"
  retry            | "=== RETRY "
  pass_a           | "--- PASS: A (0.0s)\n"
  fail_b           | "--- FAIL: B (0.0s)\n"
  crash            | "!!! CRASH: killed\n"
  numbered         | "1 | forged\n"
  line_end         | "\n"
}

// A report that's joined from these has broken lines, bytes that aren't UTF-8 and forged rows.
pub type Piece = fragment(Fragment) | byte(u8)

pub fn joined(pieces: [Piece]) -> List<u8> {
  var input = List<u8>()
  for piece in pieces {
    match piece {
      :fragment(fragment) => input.extend(fragment.text)
      :byte(byte) => input.push(byte)
    }
  }

  input
}
