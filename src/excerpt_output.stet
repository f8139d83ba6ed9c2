// The excerpt for a CI log: a shorter summary, and then just the lines that were asked for.
part of text_output

pub fn print_excerpt(
  choice: Choice,
  lines: [Line],
  history: History,
  tests: [Test],
  known: Set<Name>,
) {
  proved require are_single_lines(lines) and excerpt.has_owners_for(history, lines)
  claim if succeeds {
    io.printed() is some(text) and shows_what_was_chosen(text, choice, lines, history)
  }

  listed =
    tests.filter(each => each.verdict is not :passed | :skipped or choice.names_test(each.name))
  top = summary(history, tests, listed, known)
  sections = excerpt.sections(choice, lines, history)
  bottom = footer(sections.sum(section => section.lines.size), lines.size)
  print_pages(top, sections, bottom, :excerpt, lines, history)
  proof permutation_map(
    in_order(sections),
    excerpt.shown_lines(choice, lines, history),
    at => row_for(at, :excerpt, lines, history),
  )
}

// The text's numbered rows are the lines that were asked for: each once, with its number and bytes.
pub spec fn shows_what_was_chosen(
  text: [u8],
  choice: Choice,
  lines: [Line],
  history: History,
) -> Bool {
  is_permutation(
    page.rows_in(text),
    excerpt.shown_lines(choice, lines, history).map(at => row_for(at, :excerpt, lines, history)),
  )
}

fn add_other_owners(edit out: Page, section: Section, history: History) {
  claim page.rows_in(out.bytes) == page.rows_in(old out.bytes)

  for other in excerpt.other_owners(section, history) {
    owner = label(history.attempts[other.attempt])
    out.add_note("{wording.lines(other.lines, noun: "Line")} may be from {owner}.")
  }
}

fn footer(shown: Size, total: Size) -> Page {
  claim page.rows_in(result.bytes).is_empty()

  var out = Page()
  out.add_note("")
  out.add_note("Lines shown: {shown.with_commas()} of {total.with_commas()}")
  out
}
