import random
import ./generators { jumbled_report }

fn event_of(text: Str) -> Event { parse_line(text).event }

test "each marker is recognized" {
  expect event_of("=== RUN   A\n") == :run("A")
  expect event_of("[w1] === RETRY A\r\n") == :retry("A")
  expect event_of("    --- PASS: A/b (0.01s)") == :finish("A/b", :passed)
  expect event_of("--- FAIL: A/b (12.5s)") == :finish("A/b", :failed)
  expect event_of("--- SKIP: a (1.0s) b (0.00s)") == :finish("a (1.0s) b", :skipped)
  expect event_of("[w2] !!! CRASH: signal: killed") == :crash
}

test "a line that only resembles a marker is a message" {
  text = each(
    "",
    "=== RUN   ",
    "    === RUN   A",
    "    --- PASS: A (0.01s)",
    "        --- PASS: A/b (0.01s)",
    "--- PASS:  (0.01s)",
    "--- PASS: A (fasts)",
    "--- PASS: A (0.01s) and more",
    "[INFO] --- PASS: A (0.01s)",
    "    !!! CRASH: logged",
  )
  expect event_of(text) == :message
}

test "a finishing marker that's cut short is a message" {
  marker = "[w1] --- PASS: TestCartTotal (0.01s)"
  expect event_of(marker[..each(0..marker.size)]) == :message
}

test "only a whole tag at the start names a worker" {
  expect parse_line("[w12]     hello").worker == "w12"
  expect parse_line(each("[w] a", "[w1]a", "[warn] a", " [w1] a", "[w1")).worker is none
}

test "a line ends at LF, and the last needs no ending" {
  expect parse("").is_empty()
  expect parse("a\r\n\nb\rc").map(line => line.bytes.utf8_lossy()) == ["a\r\n", "\n", "b\rc"]
}

test "byte order marks at the starts of lines change nothing but their bytes" (seed: u64) {
  plain = parse(jumbled_report(seed))
  var rng = random.new(~seed)
  marked = plain.map(line => {
    mark = if rng.below(2) == 0 { "\u{feff}" } else { "" }
    Line { ..line, bytes: concat([mark, line.bytes]) }
  })

  expect parse(marked.flat_map(line => copy line.bytes)) == marked
}

test "only one whole byte order mark is passed over, and only at the very start" {
  text = each("\u{feff}\u{feff}", "[w1] \u{feff}", " \u{feff}", "\u{fefe}", "\u{feff}    ")
  expect event_of("{text}=== RUN   A") == :message
}

test "a marker's words anywhere in a message may hide one, unless it's logged" {
  words = each("=== RUN   ", "=== RETRY ", "--- PASS: ", "--- FAIL: ", "--- SKIP: ", "!!! CRASH: ")
  start = each("", "[w1] ", "\u{feff}", "\u{feff}[w1] ")
  expect parse_line("{start}x{words}").may_hide_marker
  expect parse_line("{start}   {words}A\r\n").may_hide_marker
  expect parse_line("{start}\t{words}A").may_hide_marker
  expect not parse_line("{start}    {words}A").may_hide_marker
  expect not parse_line("{start}    x{words}A").may_hide_marker
  expect not parse_line("{start}x{words.trim_suffix(" ")}A").may_hide_marker
}

test "only a message may hide a marker" {
  expect not parse_line(each("=== RUN   A", "!!! CRASH: after --- FAIL: A")).may_hide_marker
  expect parse_line(each("=== RUN   \n", "--- FAIL: A (0.")).may_hide_marker
}
