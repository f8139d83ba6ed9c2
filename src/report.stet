// The report format: splits a report into lines, and recognizes the markers.
part report_rules

// A test's full name, such as TestCart/coupon. Like the rest of a report, it needn't be UTF-8.
pub type Name = List<u8>

// A worker's name, such as w2.
pub type Worker = Text where not it.has('\n')

pub table Finish | marker: Str {
  passed         | "--- PASS: "
  failed         | "--- FAIL: "
  skipped        | "--- SKIP: "
}

pub type Event = run(Name) | retry(Name) | finish(Name, Finish) | crash | message

pub data Line {
  bytes: List<u8>,  // Exactly what the report had, with its line ending.
  worker: Worker?,
  event: Event,
  may_hide_marker: Bool,
}

const run_marker = "=== RUN   "
const retry_marker = "=== RETRY "
const crash_marker = "!!! CRASH: "
const indent_width = 4
const byte_order_mark = "\u{feff}"

pub fn parse(report: [u8]) -> List<Line> {
  // The lines make up the report, with nothing lost, added or moved.
  claim result.flat_map(line => line.bytes) == report
  claim every at, line in result { is_whole_line(line.bytes, at == result.size - 1) }
  claim every line in result { is_read_right(line) }
  claim every line in result { line.may_hide_marker == could_hide_a_marker(line) }

  var lines = List<Line>(), from = 0
  while from < report.size {
    invariant every at, line in lines {
      is_whole_line(line.bytes, at == lines.size - 1 and from == report.size)
    }

    end = if report[from..].find('\n') is some(at) { from + at + 1 } else { report.size }
    lines.push(parse_line(report[from..end]))
    from = end
  }

  lines
}

// Returns the lines that may hide a marker, in order.
pub fn hidden_markers(lines: [Line]) -> List<Size> {
  claim result == range_list(0, lines.size).filter(at => lines[at].may_hide_marker)

  var found = List<Size>()
  for at, line in lines {
    if line.may_hide_marker { found.push(at) }
  }

  found
}

pub fn parent_name(name: [u8]) -> [u8]? {
  claim if result is some(parent) {
    parent.size < name.size and name[..parent.size] == parent and name[parent.size] == '/'
  }

  claim if result is some(parent) { is_parent_name(parent, name) }
  claim every parent: Name {
    if is_parent_name(parent, name) { result == parent }
  }

  name[..try name.find_last('/')]
}

fn parse_line(bytes: [u8]) -> Line {
  claim result.bytes == bytes
  claim is_read_right(result)
  claim result.may_hide_marker == could_hide_a_marker(result)

  without_lf = bytes.strip_suffix("\n") else bytes
  without_cr = without_lf.strip_suffix("\r") else without_lf
  text = without_cr.strip_prefix(byte_order_mark) else without_cr
  (worker, rest) = cut_worker(text) else return line_of(bytes, none, text)
  line_of(bytes, worker, rest)
}

// `text` is what follows the line's tag, if it has one.
fn line_of(bytes: [u8], take worker: Worker?, text: [u8]) -> Line {
  event = parse_event(text)
  may_hide_marker = event is :message and not is_logged(text) and mentions_a_marker(text)
  Line { bytes, worker, event, may_hide_marker }
}

// The writer indents a logged message that quotes a marker, so that one hides nothing.
fn is_logged(text: [u8]) -> Bool { text.starts_with("    ") }

fn mentions_a_marker(text: [u8]) -> Bool {
  claim result == has_marker_words(text)

  text.contains(run_marker)
    or text.contains(retry_marker)
    or text.contains(crash_marker)
    or Finish.all.any(finish => text.contains(finish.marker))
}

// Only a tag like "[w2] " names a worker, so that "[INFO] " stays part of a message.
fn cut_worker(text: [u8]) -> (Worker, [u8])? {
  claim if result is some((worker, rest)) {
    has_tag(text, worker.bytes) and rest == text[worker.size + 3..]
  } else {
    every end in 1..=text.size { not has_tag(text, text[1..end]) }
  }

  (number, rest) = (try text.strip_prefix("[w")).cut(']')
  if not is_digits(number) { return none }
  ("w{try number.utf8()}", try (try rest).strip_prefix(" "))
}

fn parse_event(text: [u8]) -> Event {
  claim is_event_of(result, text)

  if text.starts_with(crash_marker) { return :crash }

  if marked_name(text, run_marker) is some(name) { return :run(name) }
  if marked_name(text, retry_marker) is some(name) { return :retry(name) }

  untimed = strip_duration(text) else return :message
  for finish in Finish.all {
    if marked_name(untimed, finish.marker) is some(name) { return :finish(name, finish) }
  }

  :message
}

fn marked_name(text: [u8], words: [u8]) -> [u8]? {
  proved require words.size > 0 and words[0] != ' '
  claim if result is some(name) { is_marker(text, words, name) }
  claim every name: Name {
    if is_marker(text, words, name) { result == name }
  }

  indent = text.skip(0, " ")
  name = try text[indent..].strip_prefix(words)
  if fits(name, indent) { name } else { none }
}

// A test's messages are indented further than its markers, so logging "--- PASS" can't pass it.
fn fits(name: [u8], indent: Int) -> Bool {
  not name.is_empty() and indent <= indent_width * name.count(byte => byte == '/')
}

// The duration is required. Otherwise a marker for TestCartTotal that a crash cut short could
// finish TestCart.
fn strip_duration(text: [u8]) -> [u8]? {
  claim if result is some(name) {
    name.size <= text.size and name == text[..name.size] and is_duration(text[name.size..])
  }

  claim every end in 0..=text.size {
    if is_duration(text[end..]) { result == text[..end] }
  }

  (name, seconds) = (try text.strip_suffix("s)")).cut_last('(')
  (whole, fraction) = (try seconds).cut('.')
  if is_digits(whole) and is_digits(try fraction) { name.strip_suffix(" ") } else { none }
}

fn is_digits(text: [u8]) -> Bool { not text.is_empty() and text.all(byte => byte.is_digit()) }
