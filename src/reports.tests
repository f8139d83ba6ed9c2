// Makes reports for other tests. Their markers come in any order, as no sound runner would write
// them, and there are few names and workers, so that attempts often overlap.
import random

pub fn jumbled_report(seed: u64) -> Text {
  var rng = random.new(seed), text = ""
  for _ in 0..rng.below(40) {
    tag = ["", "[w1] ", "[w2] "][rng.below(3)]
    name = ["A", "A", "A/x", "B"][rng.below(4)]
    line = match rng.below(15) {
      0..=2 => "=== RUN   {name}"
      3 | 4 => "=== RETRY {name}"
      5..=7 => "--- PASS: {name} (0.01s)"
      8 => "--- FAIL: {name} (0.01s)"
      9 => "--- SKIP: {name} (0.01s)"
      10 => "!!! CRASH: killed"
      11 => "working...--- FAIL: {name} (0.01s)"
      else => "message"
    }

    text += "{tag}{line}\n"
  }

  text
}
