// Counts how often a line comes up in the sections.
part of transcripts

proof fn line_is_counted_once(all: [Section], owners: [List<AttemptId>], at: Int) {
  require all.all_distinct(section => section.owners)
  require every section in all {
    section.lines == range_list(0, owners.size).filter(each => owners[each] == section.owners)
  }

  decreases all.size
  claim in_order(all).count_of(at)
    == if 0 <= at < owners.size and any section in all { section.owners == owners[at] } {
      1
    } else {
      0
    }

  if all.last() is some(last) {
    line_is_counted_once(all[..all.size - 1], owners, at)
    prove in_order(all) == in_order(all[..all.size - 1]) + last.lines
    picked = range_list(0, owners.size).filter(each => owners[each] == last.owners)
    prove picked.has(at) == (0 <= at < owners.size and last.owners == owners[at])
    prove picked.count_of(at) <= 1
  }
}
