import ./analysis { Analysis }
import ./generators { jumbled_report }

fn output_for(input: [u8]) -> Text {
  Analysis { lines, history, tests, .. } = analysis.analyze(input)
  encode(lines, history, tests)
}

test "every field" {
  input = concat([
    "[w1] === RUN   A\n=== RUN   B\r\n",
    [0xff],
    "\n[w1] !!! CRASH: killed\n[w1] === RETRY A\n--- PASS: A (0.0s)",
  ])
  expect output_for(input)
    == [
      `{"tests":[{"name":"A","verdict":"passed_on_retry","attempts":[0,2]},`,
      `{"name":"B","verdict":"interrupted","attempts":[1]}],`,
      `"attempts":[{"name":"A","worker":"w1","start":"run","outcome":"interrupted",`,
      `"interrupted_by":"crash","ended_at":4,"lines":[1],"uncertain_lines":[3,4]},`,
      `{"name":"B","start":"run","outcome":"interrupted",`,
      `"interrupted_by":"end_of_report","lines":[2],"uncertain_lines":[3,4]},`,
      `{"name":"A","worker":"w1","start":"retry","outcome":"passed",`,
      `"ended_at":6,"lines":[5,6],"uncertain_lines":[]}],`,
      `"crashes":[{"line":4,"worker":"w1","victims":[0],"suspects":[1]}],"hidden_markers":[],`,
      `"missing_starts":[],"lines":[{"number":1,"owners":[0],"text":"[w1] === RUN   A\n"},`,
      `{"number":2,"owners":[1],"text":"=== RUN   B\r\n"},`,
      `{"number":3,"owners":[0,1],"base64":"/wo="},`,
      `{"number":4,"owners":[0,1],"text":"[w1] !!! CRASH: killed\n"},`,
      `{"number":5,"owners":[2],"text":"[w1] === RETRY A\n"},`,
      `{"number":6,"owners":[2],"text":"--- PASS: A (0.0s)"}]}`,
    ].join("")
}

test "the lines give back the report exactly" (pieces: List<List<u8>>) {
  input = pieces.join("\n".bytes)
  var restored = List<u8>()
  for line in json.decode<Document>(output_for(input)).lines {
    if line.text is some(text) { restored.extend(text) }
    if line.base64 is some(bytes) { restored.extend(bytes) }
  }

  expect restored == input
}

test "each attempt lists the lines that name it, and goes by its test's name" (seed: u64) {
  document = json.decode<Document>(output_for(jumbled_report(seed)))
  for id, attempt in document.attempts {
    own = document.lines.filter(line => line.owners.has(id))
    expect attempt.lines == own.filter(line => line.owners.size == 1).map(line => line.number)
    expect attempt.uncertain_lines
      == own.filter(line => line.owners.size > 1).map(line => line.number)
    expect (own[0].text else "").words().has(attempt.name)
    expect document.tests.filter(each => each.attempts.has(id)).map(each => copy each.name)
      == [copy attempt.name]
  }
}

test "the lines that may hide a marker are listed by number" {
  input = "x=== RUN   A\nmessage\n    --- FAIL: A (0.0s)\nx!!! CRASH: killed\n--- PASS: A (0."
  expect json.decode<Document>(output_for(input)).hidden_markers == [1, 4, 5]
}
