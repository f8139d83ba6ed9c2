// The output for people: a summary, and then every line of the report under its owners.
part excerpt_output, proofs/text_output

import io
import ./excerpt { Choice }
import ./history { Attempt, AttemptId, Gaps, History }
import ./page { Page }
import ./report { Line, Name }
import ./section { Section, in_order }
import ./transcripts
import ./verdicts { Test, Verdict }
import ./wording

const verdict_width = 17

// The full text's headings name all of a line's owners. An excerpt's name just the attempt that was
// chosen, so it marks an uncertain row, and names the other owners in notes.
table View | ownerless_heading: Str {
  full     | "Outside any test"
  excerpt  | "Other lines"
}

pub fn print(lines: [Line], history: History, tests: [Test], known: Set<Name>) {
  proved require are_single_lines(lines) and history.owners.size == lines.size
  claim if succeeds {
    io.printed() is some(text) and shows_each_line_once(text, lines, history)
  }

  top = summary(history, tests, tests, known)
  sections = transcripts.sections(history)
  print_pages(top, sections, Page(), :full, lines, history)
  proof permutation_map(
    in_order(sections),
    range_list(0, lines.size),
    at => row_for(at, :full, lines, history),
  )
}

// The text's numbered rows are the report's lines: each once, with its own number and bytes.
pub spec fn shows_each_line_once(text: [u8], lines: [Line], history: History) -> Bool {
  is_permutation(
    page.rows_in(text),
    range_list(0, lines.size).map(at => row_for(at, :full, lines, history)),
  )
}

pub spec fn are_single_lines(lines: [Line]) -> Bool {
  every line in lines {
    every at in 0..line.bytes.size - 1 { line.bytes[at] != '\n' }
  }
}

spec fn row_for(at: Int, view: View, lines: [Line], history: History) -> List<u8> {
  is_uncertain = view is :excerpt and history.owners.get(at) is some(owners) and owners.size > 1
  if lines.get(at) is some(line) {
    page.row(at, line.bytes, signed_decimal(lines.size).size, is_uncertain)
  } else {
    []
  }
}

// Prints the sections between two pages of notes.
fn print_pages(
  top: Page,
  sections: [Section],
  bottom: Page,
  view: View,
  lines: [Line],
  history: History,
) {
  proved require are_single_lines(lines)
  proved require page.rows_in(top.bytes).is_empty() and page.rows_in(bottom.bytes).is_empty()
  claim if succeeds {
    io.printed() is some(text)
      and page.rows_in(text) == in_order(sections).map(at => row_for(at, view, lines, history))
  }

  io.with_stdout(add => {
    add(top.bytes)
    for section in sections { add(section_page(section, view, lines, history)) }
    add(bottom.bytes)
  })

  prove io.printed()
    == top.bytes
      + sections.flat_map(section => section_page(section, view, lines, history))
      + bottom.bytes

  // Every page was made, so the proof can name them all.
  prove every section in sections { section_page(section, view, lines, history) returns _ }
  spec pages = sections.map(section => section_page(section, view, lines, history))

  // The text is those pages between two that have no rows.
  proof rows_add_up(pages, sections, view, lines, history)
  proof page.rows_of_both(top.bytes + pages.flat_map(bytes => bytes), bottom.bytes)
}

// The totals count all the tests, and those that are `listed` get a row.
fn summary(history: History, tests: [Test], listed: [Test], known: Set<Name>) -> Page {
  claim page.rows_in(result.bytes).is_empty()

  var out = Page()
  out.add_note(totals(tests))
  for each in listed { out.add_note(verdict_row(each, history.attempts, known)) }
  for crash in history.crashes {
    who = if crash.worker is some(worker) { "Worker {worker}" } else { "The runner" }
    out.add_note("")
    out.add_note("{who} crashed at {wording.line(crash.line)}")
    for id in crash.victims { out.add_note("  unfinished: {label(history.attempts[id])}") }
    for id in crash.suspects {
      out.add_note("  unfinished, worker unknown: {label(history.attempts[id])}")
    }
  }

  Gaps { hidden_markers, missing_starts } = history.gaps
  if not hidden_markers.is_empty() {
    out.add_note("")
    out.add_note("A marker may be hidden in {wording.lines(hidden_markers)}.")
  }

  if not missing_starts.is_empty() {
    out.add_note("")
    out.add_note("A start may be missing before {wording.lines(missing_starts)}.")
  }

  out
}

fn section_page(section: Section, view: View, lines: [Line], history: History) -> List<u8> {
  proved require are_single_lines(lines)
  claim page.ends_a_line(result)
  claim page.rows_in(result) == section.lines.map(at => row_for(at, view, lines, history))

  var out = Page()
  out.add_note("")
  out.add_note("== {heading(section.owners, view, history.attempts)}")
  number_width = "{lines.size}".size
  for done, at in section.lines {
    invariant page.rows_in(out.bytes)
      == section.lines[..done].map(each => row_for(each, view, lines, history))

    out.add_row(at, lines[at].bytes, number_width, view is :excerpt and history.is_uncertain(at))
  }

  if not section.elsewhere.is_empty() {
    place = if view is :excerpt { ", shown above" } else { "" }
    out.add_note("It may also have written {wording.lines(section.elsewhere)}{place}.")
  }

  if view is :excerpt { add_other_owners(edit out, section, history) }
  out.bytes
}

fn totals(tests: [Test]) -> Text {
  claim not result.bytes.has('\n') and not page.is_row(result.bytes)

  if tests.is_empty() { return "No tests" }
  counts = Verdict.all.filter_map(verdict => {
    count = tests.count(each => each.verdict == verdict)
    if count > 0 { "{count.with_commas()} {verdict.label}" } else { none }
  })

  "{tests.size.with_noun("test", "tests")}: {counts.join(", ")}"
}

fn verdict_row(judged: Test, attempts: [Attempt], known: Set<Name>) -> Text {
  claim not result.bytes.has('\n') and not page.is_row(result.bytes)

  row = "  {judged.verdict.label.pad_end(verdict_width)}{wording.name(judged.name)}"
  mark = if judged.is_known_failure(known) { " [known]" } else { "" }
  if judged.attempts.size == 1 { return "{row}{mark}" }
  "{row} ({judged.attempts.map(id => attempts[id].outcome().name).join(", then ")}){mark}"
}

fn heading(owners: [AttemptId], view: View, attempts: [Attempt]) -> Text {
  claim not result.bytes.has('\n')

  match owners {
    [] => view.ownerless_heading
    [id] => "{label(attempts[id])}: {ending(attempts[id])}"
    else => "Uncertain: {owners.map(id => label(attempts[id])).join(" or ")}"
  }
}

// The first line tells one attempt at a test from another.
fn label(attempt: Attempt) -> Text {
  claim not result.bytes.has('\n')

  start = match attempt.start {
    :run | :within_retry => "started"
    :retry => "retried"
    :missing => "unmatched marker"
  }

  place = if attempt.worker is some(worker) { " on {worker}" } else { "" }
  "{wording.name(attempt.name)} ({start}{place} at {wording.line(attempt.first_line)})"
}

fn ending(attempt: Attempt) -> Text {
  match attempt.ending {
    :finished(finish, _) => finish.name
    :open => "interrupted, with no finishing marker of its own"
    :cut_off(:crash, at) => "interrupted by the crash at {wording.line(at)}"
    :cut_off(:restart, at) => "interrupted, and started again at {wording.line(at)}"
    :cut_off(:parent_ended, at) => "interrupted when its parent ended at {wording.line(at)}"
    :cut_off(:moved_on, at) => "interrupted when its worker moved on at {wording.line(at)}"
  }
}
