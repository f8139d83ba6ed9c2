// Adds up the rows of all the pages.
part of text_output

proof fn rows_add_up(
  pages: [List<u8>],
  sections: [Section],
  view: View,
  lines: [Line],
  history: History,
) {
  require pages.size == sections.size
  require every k, bytes in pages {
    page.ends_a_line(bytes)
      and page.rows_in(bytes) == sections[k].lines.map(at => row_for(at, view, lines, history))
  }

  decreases pages.size
  claim page.ends_a_line(pages.flat_map(bytes => bytes))
  claim page.rows_in(pages.flat_map(bytes => bytes))
    == in_order(sections).map(at => row_for(at, view, lines, history))

  if pages.size > 0 {
    last = pages.size - 1
    rows_add_up(pages[..last], sections[..last], view, lines, history)
    page.rows_of_both(pages[..last].flat_map(bytes => bytes), pages[last])
  }
}
