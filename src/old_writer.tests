import ./analysis

// The padding moves the quote across the place where the writer has to break the line.
test "no piece of a long logged line is a marker, or may hide one" {
  quote = each("--- FAIL: A/b/c (0.01s)", "[w2] === RUN   B/x/y", "!!! CRASH: no")
  worker: u8? = each(none, 1)
  actions = List.filled_by(64, k => Action.log("x".repeat(4040 + k) + quote))
  steps =
    ([Action.run("A")] + actions + [Action.finish(:passed)]).map(action => Step { worker, action })
  found = analysis.analyze(OldWriter.write(steps))
  expect found.lines.all(line => line.bytes.size <= 4096)
  expect found.history.attempts.size == 1 and found.status == :passed
}
