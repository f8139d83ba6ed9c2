// How names and line numbers are shown to a reader.
import printf

pub fn name(bytes: [u8]) -> Text { printf.replace_control_chars(bytes.utf8_lossy()) }

// Readers count lines from 1.
pub fn line_number(at: Size) -> Int { at + 1 }

pub fn line(at: Size) -> Text { "line {line_number(at)}" }

// Describes ascending lines, as in "lines 2, 5-7". To begin a sentence, pass "Line".
pub fn lines(ascending: [Size], noun: Str = "line") -> Text {
  claim result.bytes.starts_with(noun.bytes)
  claim if not noun.bytes.has('\n') { not result.bytes.has('\n') }

  var ranges = List<Text>(), from = 0
  for index, at in ascending {
    if ascending.get(index + 1) == at + 1 { continue }
    first = line_number(ascending[from])
    ranges.push(if from == index { "{first}" } else { "{first}-{line_number(at)}" })
    from = index + 1
  }

  plural = if ascending.size == 1 { "" } else { "s" }
  "{noun}{plural} {ranges.join(", ")}"
}

expect lines([0]) == "line 1"
expect lines([1, 4, 5, 6, 8, 9]) == "lines 2, 5-7, 9-10"
expect lines([1, 2], noun: "Line") == "Lines 2-3"
expect name("a\x1b[2J") == "a\u{fffd}[2J"
