// The excerpt for a CI log: a shorter summary, and then just the lines that were asked for.
part of text_output

pub fn print_excerpt(choice: Choice, lines: [Line], history: History, tests: [Test]) {
  proved require are_single_lines(lines) and history.owners.size == lines.size

  listed =
    tests.filter(each => each.verdict is not :passed | :skipped or choice.names_test(each.name))
  top = summary(history, tests, listed, report.hidden_markers(lines))
  sections = excerpt.sections(choice, lines, history)
  bottom = footer(sections.sum(section => section.lines.size), lines.size)
  io.with_stdout(add => {
    add(top.bytes)
    for section in sections { add(excerpt_page(section, lines, history)) }
    add(bottom.bytes)
  })
}

fn excerpt_page(section: excerpt.Section, lines: [Line], history: History) -> List<u8> {
  proved require are_single_lines(lines)

  title = if section.attempt is some(id) { heading([id], history.attempts) } else { "Other lines" }
  var out = Page()
  out.add_note("")
  out.add_note("== {title}")
  number_width = "{lines.size}".size
  for at in section.lines {
    out.add_row(at, lines[at].bytes, number_width, history.is_uncertain(at))
  }

  if not section.shown_above.is_empty() {
    out.add_note("It may also have written {wording.lines(section.shown_above)}, shown above.")
  }

  for other in section.other_owners(history) {
    noun = if other.lines.size == 1 { "Line" } else { "Lines" }
    owner = label(history.attempts[other.attempt])
    out.add_note("{noun} {wording.line_numbers(other.lines)} may be from {owner}.")
  }

  out.bytes
}

fn footer(shown: Size, total: Size) -> Page {
  var out = Page()
  out.add_note("")
  out.add_note("Lines shown: {shown.with_commas()} of {total.with_commas()}")
  out
}
