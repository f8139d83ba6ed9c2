// A stretch of the text output. Each of its lines is either a numbered row that quotes the report,
// or a note of ours that can't be mistaken for one.
import ./wording

pub type Page { pub readonly bytes: List<u8> }
  claim ends_a_line(@bytes)

pub spec fn ends_a_line(text: [u8]) -> Bool { text.size == 0 or text[text.size - 1] == '\n' }

// What a reader gets by keeping only the lines that begin like " 12 |" or " 12 ?".
pub spec fn rows_in(text: [u8]) -> List<List<u8>> {
  opaque
  text.parts('\n').filter(part => is_row(part))
}

pub spec fn is_row(text: [u8]) -> Bool {
  any bar, byte in text {
    byte is '|' | '?' and every at in 0..bar { text[at] is ' ' | '0'..='9' }
  }
}

// The row for line `at`: its number, and its bytes up to the LF.
pub spec fn row(at: Int, line: [u8], number_width: Int, is_uncertain: Bool) -> List<u8> {
  signed_decimal(at + 1).pad_start(number_width, ' ')
    + (if is_uncertain { " ? " } else { " | " })
    + (line.strip_suffix("\n") else line)
}

pub fn Page.new() -> Page {
  claim rows_in(result.bytes).is_empty()

  Page { bytes: [] }
}

pub fn Page.add_note(edit self, note: Str) {
  proved require not note.bytes.has('\n') and not is_row(note.bytes)
  claim rows_in(@bytes) == rows_in(old @bytes)

  proof one_more_line(@bytes, note.bytes)
  @bytes.extend(note)
  @bytes.push('\n')
}

pub fn Page.add_row(edit self, at: Size, line: [u8], number_width: Size, is_uncertain: Bool) {
  proved require every k in 0..line.size - 1 { line[k] != '\n' }
  claim rows_in(@bytes) == rows_in(old @bytes) + [row(at, line, number_width, is_uncertain)]

  number = "{wording.line_number(at)}".pad_start(number_width)
  prove row(at, line, number_width, is_uncertain)[number.size + 1] is '|' | '?'
  proof one_more_line(@bytes, row(at, line, number_width, is_uncertain))
  @bytes.extend(number)
  @bytes.extend(if is_uncertain { " ? " } else { " | " })
  @bytes.extend(line.strip_suffix("\n") else line)
  @bytes.push('\n')
}

pub proof fn rows_of_both(first: [u8], second: [u8]) {
  require ends_a_line(first)
  claim rows_in(first + second) == rows_in(first) + rows_in(second)

  if first.size > 0 {
    front = first[..first.size - 1]
    parts_join(front, '\n', second)
    parts_join(front, '\n', [])
    prove first == front + ['\n'] + [] and first + second == front + ['\n'] + second
  }
}

proof fn one_more_line(text: [u8], line: [u8]) {
  require ends_a_line(text) and not line.has('\n')
  claim rows_in(text + (line + ['\n'])) == rows_in(text) + if is_row(line) { [line] } else { [] }

  rows_of_both(text, line + ['\n'])
  parts_join(line, '\n', [])
}
