// The format's grammar, written as what a line is made of. It shares no code with the parser.
part of report

// A line ends at its first LF, and only the last can end without one.
spec fn is_whole_line(bytes: [u8], is_last: Bool) -> Bool {
  bytes.size > 0
    and (every at in 0..bytes.size - 1 { bytes[at] != '\n' })
    and (is_last or bytes[bytes.size - 1] == '\n')
}

// The line has the worker and the event that its bytes spell.
pub spec fn is_read_right(line: Line) -> Bool {
  opaque
  text = without_byte_order_mark(without_ending(line.bytes))
  if line.worker is some(worker) {
    has_tag(text, worker.bytes) and is_event_of(line.event, text[worker.size + 3..])
  } else {
    (every end in 1..=text.size { not has_tag(text, text[1..end]) })
      and is_event_of(line.event, text)
  }
}

// A message that has a marker's words somewhere, and isn't indented as a logged one is.
pub spec fn could_hide_a_marker(line: Line) -> Bool {
  opaque
  text = without_byte_order_mark(without_ending(line.bytes))
  tag_size = if line.worker is some(worker) { worker.size + 3 } else { 0 }
  line.event is :message
    and tag_size <= text.size
    and not text[tag_size..].starts_with("    ")
    and has_marker_words(text[tag_size..])
}

spec fn has_marker_words(text: [u8]) -> Bool {
  text.contains("=== RUN   ")
    or text.contains("=== RETRY ")
    or text.contains("--- PASS: ")
    or text.contains("--- FAIL: ")
    or text.contains("--- SKIP: ")
    or text.contains("!!! CRASH: ")
}

spec fn without_ending(bytes: [u8]) -> [u8] {
  if bytes.ends_with("\r\n") { return bytes[..bytes.size - 2] }
  if bytes.ends_with("\n") or bytes.ends_with("\r") { bytes[..bytes.size - 1] } else { bytes }
}

spec fn without_byte_order_mark(text: [u8]) -> [u8] {
  if text.starts_with([0xef, 0xbb, 0xbf]) { text[3..] } else { text }
}

spec fn has_tag(text: [u8], worker: [u8]) -> Bool {
  worker.starts_with("w") and is_number(worker[1..]) and text.starts_with("[".bytes + worker + "] ")
}

// Each marker is recognized, and nothing else is.
spec fn is_event_of(event: Event, text: [u8]) -> Bool {
  (event is :crash) == text.starts_with("!!! CRASH: ") and every name: Name {
    (event == :run(name)) == is_marker(text, "=== RUN   ", name)
      and (event == :retry(name)) == is_marker(text, "=== RETRY ", name)
      and (event == :finish(name, :passed)) == is_timed_marker(text, "--- PASS: ", name)
      and (event == :finish(name, :failed)) == is_timed_marker(text, "--- FAIL: ", name)
      and (event == :finish(name, :skipped)) == is_timed_marker(text, "--- SKIP: ", name)
  }
}

// The words and a name, after at most four spaces for each level of that name.
spec fn is_marker(text: [u8], words: [u8], name: [u8]) -> Bool {
  indent = text.size - words.size - name.size
  name.size > 0
    and 0 <= indent <= 4 * name.count(byte => byte == '/')
    and text == repeated_byte(' ', indent) + words + name
}

spec fn is_timed_marker(text: [u8], words: [u8], name: [u8]) -> Bool {
  any end in 0..=text.size {
    is_marker(text[..end], words, name) and is_duration(text[end..])
  }
}

// As in " (0.01s)".
spec fn is_duration(text: [u8]) -> Bool {
  text.starts_with(" (") and text.ends_with("s)") and any point in 2..text.size - 2 {
    is_number(text[2..point]) and text[point] == '.' and is_number(text[point + 1..text.size - 2])
  }
}

spec fn is_number(text: [u8]) -> Bool {
  text.size > 0 and every byte in text { '0' <= byte <= '9' }
}

// A is the parent of A/x, but not of A/x/y.
pub spec fn is_parent_name(parent: [u8], name: [u8]) -> Bool {
  name.starts_with(parent + "/") and every at in parent.size + 1..name.size { name[at] != '/' }
}
