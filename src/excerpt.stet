// Picks the attempts and the lines that an excerpt shows.
import ./history { Attempt, AttemptId, History }
import ./report { Name }
import ./transcripts

// What the reader asked to see.
pub data Choice { names: Set<Name> }

// The lines that are shown under an attempt's heading.
pub data Section {
  attempt: AttemptId,
  lines: List<Size>,
  shown_above: List<Size>,  // The attempt's other lines, which are in earlier sections.
}

// An attempt that could have written these lines of a section that isn't its own.
pub data OtherOwner { attempt: AttemptId, lines: List<Size> }

pub fn Choice.names_test(self, name: Name) -> Bool { not @names_for(name).is_empty() }

// Returns the first of the names that chooses no attempt.
pub fn Choice.unknown_name(self, attempts: [Attempt]) -> Name? {
  known = Set.of(attempts.flat_map(attempt => @names_for(attempt.name)))
  @names.keys().first_where(name => not known.has(name))
}

// Returns the names that choose this test. Its own name and those above it are looked up, so that
// a long list of names costs no more than a short one.
fn Choice.names_for(self, name: Name) -> List<Name> {
  var found = List<Name>()
  for end in 0..name.size + 1 {
    if (end == name.size or name[end] == '/') and @names.has(name[..end]) {
      found.push(name[..end])
    }
  }

  found
}

// Returns a section for each chosen attempt, in the order that they began.
pub fn sections(choice: Choice, history: History) -> List<Section> {
  is_chosen = history.attempts.map(attempt => choice.names_test(attempt.name))

  // Each line goes under the first of its owners that's chosen.
  homes: List<AttemptId?> = history.owners.map(ids => ids.first_where(id => is_chosen[id]))
  possible_lines = transcripts.possible_lines(history)
  ids = List.filled_by(is_chosen.size, id => AttemptId(id))
  ids.filter(id => is_chosen[id]).map(id => Section {
    attempt: id,
    lines: possible_lines[id].filter(at => homes[at] == id),
    shown_above: possible_lines[id].filter(at => homes[at] != id),
  })
}

// Returns the other attempts that could have written some of the section, in the order they began.
pub fn Section.other_owners(self, history: History) -> List<OtherOwner> {
  var lines = Map<AttemptId, List<Size>>()
  for at in @lines {
    for id in history.owners[at] {
      if id != @attempt { lines.get_or_insert(id, []).push(at) }
    }
  }

  var others = lines.map((id, own) => OtherOwner { attempt: id, lines: own })
  others.sort_by(other => other.attempt)
  others
}
