// The excerpt for a CI log: a shorter summary, and then just the lines that were asked for.
part of text_output

pub fn print_excerpt(
  choice: Choice,
  lines: [Line],
  history: History,
  tests: [Test],
  known: Set<Name>,
) {
  proved require are_single_lines(lines) and excerpt.has_owners_for(history, lines)
  claim if succeeds {
    io.printed() is some(text) and shows_what_was_chosen(text, choice, lines, history)
  }

  listed =
    tests.filter(each => each.verdict is not :passed | :skipped or choice.names_test(each.name))
  top = summary(history, tests, listed, known, report.hidden_markers(lines))
  sections = excerpt.sections(choice, lines, history)
  bottom = footer(sections.sum(section => section.lines.size), lines.size)
  io.with_stdout(add => {
    add(top.bytes)
    for section in sections { add(excerpt_page(section, lines, history)) }
    add(bottom.bytes)
  })

  prove io.printed()
    == top.bytes
      + sections.flat_map(section => excerpt_page(section, lines, history))
      + bottom.bytes

  // Every page was made, so the proof can name them all.
  prove every section in sections { excerpt_page(section, lines, history) returns _ }
  spec pages = sections.map(section => excerpt_page(section, lines, history))

  // The text is those pages between two that have no rows.
  proof excerpt_rows_add_up(pages, sections, lines, history)
  proof page.rows_of_both(top.bytes + pages.flat_map(bytes => bytes), bottom.bytes)
  proof permutation_map(
    in_order(sections),
    excerpt.shown_lines(choice, lines, history),
    at => excerpt_row(at, lines, history),
  )
}

// The text's numbered rows are the lines that were asked for: each once, with its number and bytes.
pub spec fn shows_what_was_chosen(
  text: [u8],
  choice: Choice,
  lines: [Line],
  history: History,
) -> Bool {
  is_permutation(
    page.rows_in(text),
    excerpt.shown_lines(choice, lines, history).map(at => excerpt_row(at, lines, history)),
  )
}

spec fn excerpt_row(at: Int, lines: [Line], history: History) -> List<u8> {
  if lines.get(at) is some(line) and history.owners.get(at) is some(owners) {
    page.row(at, line.bytes, signed_decimal(lines.size).size, is_doubtful: owners.size > 1)
  } else {
    []
  }
}

fn excerpt_page(section: Section, lines: [Line], history: History) -> List<u8> {
  proved require are_single_lines(lines)
  claim page.ends_a_line(result)
  claim page.rows_in(result) == section.lines.map(at => excerpt_row(at, lines, history))

  title = if section.owners is [] {
    "Other lines"
  } else {
    heading(section.owners, history.attempts)
  }

  var out = Page()
  out.add_note("")
  out.add_note("== {title}")
  number_width = "{lines.size}".size
  for done, at in section.lines {
    invariant page.rows_in(out.bytes)
      == section.lines[..done].map(each => excerpt_row(each, lines, history))

    out.add_row(at, lines[at].bytes, number_width, history.is_uncertain(at))
  }

  if not section.elsewhere.is_empty() {
    out.add_note("It may also have written {wording.lines(section.elsewhere)}, shown above.")
  }

  for other in excerpt.other_owners(section, history) {
    noun = if other.lines.size == 1 { "Line" } else { "Lines" }
    owner = label(history.attempts[other.attempt])
    out.add_note("{noun} {wording.line_numbers(other.lines)} may be from {owner}.")
  }

  out.bytes
}

fn footer(shown: Size, total: Size) -> Page {
  claim page.rows_in(result.bytes).is_empty()

  var out = Page()
  out.add_note("")
  out.add_note("Lines shown: {shown.with_commas()} of {total.with_commas()}")
  out
}
