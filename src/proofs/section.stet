// Counts how often a line comes up in the sections.
part of section

// No line is twice in one section, or in two of them.
pub spec fn share_no_line(all: [Section]) -> Bool {
  every k, section in all {
    section.lines.all_distinct(at => at) and every earlier in 0..k {
      every at in section.lines { not all[earlier].lines.has(at) }
    }
  }
}

proof fn line_is_counted_once(all: [Section], at: Size) {
  require share_no_line(all)
  decreases all.size
  claim in_order(all).count_of(at)
    == if any section in all { section.lines.has(at) } { 1 } else { 0 }

  if all.last() is some(last) {
    line_is_counted_once(all[..all.size - 1], at)
    picked = last.lines.map(line => Int(line))
    prove picked.count_of(at) <= 1
  }
}

// Sections that divide up the `shown` lines have each of them once.
pub proof fn each_line_comes_once(all: [Section], shown: [Int]) {
  require share_no_line(all) and shown.all_distinct(at => at)
  require every at in shown {
    any section in all {
      any line in section.lines { line == at }
    }
  }

  require every section in all {
    every at in section.lines { shown.has(at) }
  }

  claim is_permutation(in_order(all), shown)

  prove every at in in_order(all) + shown { in_order(all).count_of(at) == shown.count_of(at) } by {
    line_is_counted_once(all, at)
  }
}
