// Sorts a report's lines by who could have written them.
import ./history { History }
import ./section { Section, each_line_comes_once, in_order }

// Returns the full text's sections, each with all the lines that have exactly its owners. The
// transcripts, which have one owner, come first, then the uncertain lines, and then those outside
// any test.
pub fn sections(history: History) -> List<Section> {
  // Each line is in one section, once: the one that names its owners.
  claim every ids in history.owners {
    any section in result { section.owners == ids }
  }

  claim result.all_distinct(section => section.owners)
  claim every section in result {
    section.lines
      == range_list(0, history.owners.size).filter(at => history.owners[at] == section.owners)
  }

  // So the sections, one after another, are the report's lines in another order.
  claim is_permutation(in_order(result), range_list(0, history.owners.size))

  owners = history.owners
  lines = List.filled_by(owners.size, at => Size(at))
  prove lines == range_list(0, owners.size)
  groups = lines.group_by(at => copy owners[at])
  var all = groups.map((ids, group) => Section { owners: ids, lines: group })
  var attempts = lines_by_attempt(history)
  for edit section in all {
    if section.owners is [id] { section.elsewhere = replace(edit attempts[id].uncertain, []) }
  }

  prove every at in 0..owners.size { lines[at] == at and groups.has(owners[at]) }
  prove every ids in owners {
    any section in all { section.owners == ids }
  }

  prove all.all_distinct(section => section.owners)
  prove every ids, group in groups { group == lines.filter(at => owners[at] == ids) }
  prove every section in all {
    section.lines == lines.filter(at => owners[at] == section.owners)
  }

  prove every section in all {
    section.lines == range_list(0, owners.size).filter(at => owners[at] == section.owners)
  }

  all.sort_by(section => (section.owners.is_empty(), section.owners.size > 1))
  proof each_line_comes_once(all, range_list(0, owners.size))
  all
}

// The lines that only this attempt could have written, and those that others could have too.
pub data AttemptLines { certain: List<Size> = [], uncertain: List<Size> = [] }

pub fn lines_by_attempt(history: History) -> List<AttemptLines> {
  var all = List.filled(history.attempts.size, AttemptLines {})
  for at, owners in history.owners {
    is_uncertain = history.is_uncertain(at)
    for id in owners {
      if is_uncertain { all[id].uncertain.push(at) } else { all[id].certain.push(at) }
    }
  }

  all
}

pub spec fn names_no_owner_twice(history: History) -> Bool {
  every ids in history.owners { ids.all_distinct(id => id) }
}

// Returns, for each attempt, every line that it could have written.
pub fn possible_lines(history: History) -> List<List<Size>> {
  claim result.size == history.attempts.size
  claim if names_no_owner_twice(history) {
    every id, own in result {
      own == range_list(0, history.owners.size).filter(at => history.owners[at].has(id))
    }
  }

  var lines = List.filled(history.attempts.size, List<Size>())
  for at, owners in history.owners {
    invariant if names_no_owner_twice(history) {
      every id, own in lines {
        own == range_list(0, at).filter(each => history.owners[each].has(id))
      }
    }

    spec before = lines
    for done, id in owners {
      invariant if names_no_owner_twice(history) {
        every k, own in lines {
          own == if owners[..done].has(k) { before[k] + [at] } else { before[k] }
        }
      }

      lines[id].push(at)
    }
  }

  lines
}
