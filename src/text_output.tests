import system { FakeStdout }
import ./report
import ./tracker

with Stdout, Console = FakeStdout.new()

fn output_for(input: [u8]) -> List<u8> {
  lines = report.parse(input)
  history = tracker.track(lines)
  print(lines, history, verdicts.judge(history.attempts))
  copy Stdout.out
}

test "each way of being interrupted is explained" {
  input = "=== RUN   A\n=== RUN   A/x\n[w1] !!! CRASH: killed\n=== RETRY A\n--- SKIP: B (0.0s)"
  expect output_for(input).utf8_lossy() == """
    3 tests: 2 interrupted, 1 skipped
      interrupted      A (interrupted, then interrupted)
      interrupted      A/x
      skipped          B

    Worker w1 crashed at line 3
      unfinished, worker unknown: A (started at line 1)
      unfinished, worker unknown: A/x (started at line 2)

    == A (started at line 1): interrupted, and started again at line 4
    1 | === RUN   A

    == A/x (started at line 2): interrupted when its parent ended at line 4
    2 | === RUN   A/x
    3 | [w1] !!! CRASH: killed

    == A (retried at line 4): interrupted, with no finishing marker of its own
    4 | === RETRY A

    == B (unmatched marker at line 5): skipped
    5 | --- SKIP: B (0.0s)

    """
}

table Fragment | text: Str {
  tag_1        | "[w1] "
  tag_2        | "[w2] "
  run_a        | "=== RUN   A\n"
  run_b        | "=== RUN   B\r\n"
  subtest      | "    === RUN   A/x\n"
  retry        | "=== RETRY "
  pass_a       | "--- PASS: A (0.0s)\n"
  fail_b       | "--- FAIL: B (0.0s)\n"
  crash        | "!!! CRASH: killed\n"
  numbered     | "1 | forged\n"
  line_end     | "\n"
}

type Piece = fragment(Fragment) | byte(u8)

test "the numbered rows give back the report, each line once" (pieces: List<Piece>) {
  var input = List<u8>()
  for piece in pieces {
    match piece {
      :fragment(fragment) => input.extend(fragment.text)
      :byte(byte) => input.push(byte)
    }
  }

  output = output_for(input)
  var rows = List<(Int, List<u8>)>()
  for row in output.split('\n') {
    (number, some(text)) = row.cut_bytes(" | ") else continue
    rows.push((number.trim().to_int() else continue, concat([text, "\n"])))
  }

  rows.sort_by(row => row.0)
  expect rows.map(row => row.0) == List.filled_by(rows.size, at => at + 1)
  if not input.is_empty() and not input.ends_with("\n") { input.push('\n') }
  expect rows.flat_map(row => copy row.1) == input
}
