// Sorts a report's lines by who could have written them.
part proofs/transcripts

import ./history { AttemptId, History }

// All the lines that have exactly these possible owners. With one owner, it's a transcript.
pub data Section { owners: List<AttemptId>, lines: List<Size> }

pub spec fn in_order(all: [Section]) -> List<Int> {
  all.flat_map(section => section.lines.map(at => Int(at)))
}

// Returns the transcripts, then the uncertain lines, and then the lines outside any test.
pub fn sections(owners: [List<AttemptId>]) -> List<Section> {
  // Each line is in one section, once: the one that names its owners.
  claim every ids in owners {
    any section in result { section.owners == ids }
  }

  claim result.all_distinct(section => section.owners)
  claim every section in result {
    section.lines == range_list(0, owners.size).filter(at => owners[at] == section.owners)
  }

  // So the sections, one after another, are the report's lines in another order.
  claim is_permutation(in_order(result), range_list(0, owners.size))

  lines = List.filled_by(owners.size, at => Size(at))
  prove lines == range_list(0, owners.size)
  groups = lines.group_by(at => copy owners[at])
  var all = groups.map((ids, group) => Section { owners: ids, lines: group })
  prove every at in 0..owners.size { lines[at] == at and groups.has(owners[at]) }
  prove every ids in owners {
    any section in all { section.owners == ids }
  }

  prove all.all_distinct(section => section.owners)
  prove every ids, group in groups { group == lines.filter(at => owners[at] == ids) }
  prove every section in all {
    section.lines == lines.filter(at => owners[at] == section.owners)
  }

  prove every section in all {
    section.lines == range_list(0, owners.size).filter(at => owners[at] == section.owners)
  }

  all.sort_by(section => (section.owners.is_empty(), section.owners.size > 1))
  prove every at in in_order(all) + range_list(0, owners.size) {
    in_order(all).count_of(at) == range_list(0, owners.size).count_of(at)
  } by {
    line_is_counted_once(all, owners, at)
  }

  all
}

pub spec fn names_no_owner_twice(history: History) -> Bool {
  every ids in history.owners { ids.all_distinct(id => id) }
}

// Returns, for each attempt, every line that it could have written.
pub fn possible_lines(history: History) -> List<List<Size>> {
  claim result.size == history.attempts.size
  claim if names_no_owner_twice(history) {
    every id, own in result {
      own == range_list(0, history.owners.size).filter(at => history.owners[at].has(id))
    }
  }

  var lines = List.filled(history.attempts.size, List<Size>())
  for at, owners in history.owners {
    invariant if names_no_owner_twice(history) {
      every id, own in lines {
        own == range_list(0, at).filter(each => history.owners[each].has(id))
      }
    }

    spec before = lines
    for done, id in owners {
      invariant if names_no_owner_twice(history) {
        every k, own in lines {
          own == if owners[..done].has(k) { before[k] + [at] } else { before[k] }
        }
      }

      lines[id].push(at)
    }
  }

  lines
}
