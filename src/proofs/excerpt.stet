// Counts how often a line comes up in an excerpt's sections.
part of excerpt

proof fn line_is_counted_once(
  all: [Section],
  choice: Choice,
  lines: [Line],
  history: History,
  at: Int,
) {
  require all.all_distinct(section => section.attempt)
  require every section in all { has_its_lines(section, choice, lines, history) }
  decreases all.size
  claim in_order(all).count_of(at)
    == if is_shown(at, choice, lines, history)
        and any section in all { section.attempt == first_chosen_owner(at, choice, history) } {
          1
        } else {
          0
        }

  if all.last() is some(last) {
    line_is_counted_once(all[..all.size - 1], choice, lines, history, at)
    picked = last.lines.map(each => Int(each))
    prove picked.count_of(at) <= 1
  }
}

proof fn each_line_comes_once(all: [Section], choice: Choice, lines: [Line], history: History) {
  require all.all_distinct(section => section.attempt)
  require every section in all { has_its_lines(section, choice, lines, history) }
  require every at in 0..lines.size {
    if is_shown(at, choice, lines, history) {
      any section in all { section.attempt == first_chosen_owner(at, choice, history) }
    }
  }

  claim is_permutation(in_order(all), shown_lines(choice, lines, history))

  shown = shown_lines(choice, lines, history)
  prove every at in in_order(all) + shown { in_order(all).count_of(at) == shown.count_of(at) } by {
    line_is_counted_once(all, choice, lines, history, at)
    prove shown.has(at) == is_shown(at, choice, lines, history)
    prove shown.count_of(at) <= 1
  }
}
