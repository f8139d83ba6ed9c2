// Picks the attempts and the lines that an excerpt shows.
part excerpt_rules

import ./analysis
import ./history { Attempt, AttemptId, History }
import ./naming { is_named_by }
import ./report { Line, Name }
import ./section { Section, each_line_comes_once, in_order }
import ./tracker
import ./transcripts

// What the reader asked to see.
pub data Choice { failures: Bool, names: Set<Name> }

// An attempt that could have written these lines of a section that isn't its own.
pub data OtherOwner { attempt: AttemptId, lines: List<Size> }

fn Choice.has(self, attempt: Attempt) -> Bool {
  claim result == is_chosen(attempt, self)

  (@failures and attempt.outcome() is :failed | :interrupted) or @names_test(attempt.name)
}

pub fn Choice.names_test(self, name: Name) -> Bool {
  claim result == any wanted in @names { is_named_by(name, wanted) }

  not naming.covering(name, @names).is_empty()
}

// Returns the first of the names that chooses no attempt.
pub fn Choice.name_without_a_test(self, attempts: [Attempt]) -> Name? {
  claim result == @names.keys()
    .first_where(wanted => attempts.all(attempt => not is_named_by(attempt.name, wanted)))

  used = Set.of(attempts.flat_map(attempt => naming.covering(attempt.name, @names)))
  @names.keys().first_where(name => not used.has(name))
}

// Returns a section for each chosen attempt, in the order that they began, and then one with no
// owner for any other lines.
pub fn sections(choice: Choice, lines: [Line], history: History) -> List<Section> {
  proved require has_owners_for(history, lines)
  claim every section in result { has_its_lines(section, choice, lines, history) }
  claim every id, attempt in history.attempts {
    is_chosen(attempt, choice) == any section in result { section.owners == [id] }
  }

  claim is_permutation(in_order(result), shown_lines(choice, lines, history))

  chosen = history.attempts.map(attempt => choice.has(attempt))

  // Each line goes under the first of its owners that's chosen.
  homes: List<AttemptId?> = history.owners.map(ids => ids.first_where(id => chosen[id]))
  prove every at in 0..lines.size { homes[at] == first_chosen_owner(at, choice, history) }
  possible_lines = transcripts.possible_lines(history)
  prove every id, own in possible_lines {
    tracker.is_ascending(own) and every at: Size {
      own.has(at) == (at < lines.size and history.owners[at].has(id))
    }
  }

  ids = List.filled_by(chosen.size, id => AttemptId(id))
  var all = ids.filter(id => chosen[id]).map(id => Section {
    owners: [id],
    lines: possible_lines[id].filter(at => homes[at] == id),
    elsewhere: possible_lines[id].filter(at => homes[at] != id),
  })

  prove every section in all { tracker.is_ascending(section.lines) }
  prove every section in all {
    section.owners is [id] and every at: Size {
      section.lines.has(at) == (at < lines.size and homes[at] == id)
    }
  }

  // So each chosen attempt has a section, with the lines that the rules give it.
  prove every section in all { has_its_lines(section, choice, lines, history) }
  prove every id, attempt in history.attempts {
    is_chosen(attempt, choice) == any section in all { section.owners == [id] }
  }

  if choice.failures {
    is_wanted = may_explain_a_failure(lines, history)
    other_lines =
      List.filled_by(lines.size, at => Size(at)).filter(at => homes[at] is none and is_wanted[at])
    prove has_its_lines(Section { owners: [], lines: other_lines }, choice, lines, history)
    if not other_lines.is_empty() { all.push(Section { owners: [], lines: other_lines }) }
  }

  // So the sections divide up just the lines that are to be shown.
  prove every at in 0..lines.size {
    if is_shown(at, choice, lines, history) {
      any section in all {
        section.owners.first() == homes[at] and section.lines.has(at)
      }
    }
  }

  spec shown = shown_lines(choice, lines, history)
  prove every at in 0..lines.size { shown.has(at) == is_shown(at, choice, lines, history) }
  prove every section in all { has_its_lines(section, choice, lines, history) }
  prove every section in all {
    every at in section.lines { at < lines.size and is_shown(at, choice, lines, history) }
  }

  proof each_line_comes_once(all, shown)
  all
}

// Says of each line whether --failures shows it, whoever wrote it. A build error belongs to no
// test, and a crash or a gap can come while only tests that passed are open.
fn may_explain_a_failure(lines: [Line], history: History) -> List<Bool> {
  claim result.size == lines.size and every at: Size {
    if at < lines.size {
      result[at]
        == (history.owners[at].is_empty()
          or lines[at].event is :crash
          or history.gaps.hidden_markers.has(at)
          or history.gaps.missing_starts.has(at))
    }
  }

  var answers =
    List.filled_by(lines.size, at => history.owners[at].is_empty() or lines[at].event is :crash)
  for at in history.gaps.lines() { answers[at] = true }
  answers
}

// Returns the other attempts that could have written some of the section, in the order they began.
pub fn other_owners(section: Section, history: History) -> List<OtherOwner> {
  claim every at in section.lines {
    every id in history.owners[at] {
      id == section.owners.first()
        or any other in result { other.attempt == id and other.lines.has(at) }
    }
  }

  claim every other in result {
    other.attempt != section.owners.first() and every at in other.lines {
      section.lines.has(at) and history.owners[at].has(other.attempt)
    }
  }

  heading_owner = section.owners.first()
  var lines = Map<AttemptId, List<Size>>()
  for at in section.lines {
    for id in history.owners[at] {
      if id != heading_owner { lines.get_or_insert(id, []).push(at) }
    }
  }

  // This step keeps the proof of the second claim quick.
  prove every id, own in lines {
    id != heading_owner and every at in own { section.lines.has(at) and history.owners[at].has(id) }
  }

  var others = lines.map((id, own) => OtherOwner { attempt: id, lines: own })
  prove every other in others { other.attempt != section.owners.first() }
  others.sort_by(other => other.attempt)
  others
}
