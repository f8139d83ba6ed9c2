// Sorts a report's lines by who could have written them.
import ./history { AttemptId, History }

// All the lines that have exactly these possible owners. With one owner, it's a transcript.
pub data Section { owners: List<AttemptId>, lines: List<Size> }

// Returns the transcripts, then the uncertain lines, and then the lines outside any test.
pub fn sections(owners: [List<AttemptId>]) -> List<Section> {
  lines = List.filled_by(owners.size, at => Size(at))
  var all =
    lines.group_by(at => copy owners[at]).map((ids, group) => Section { owners: ids, lines: group })
  all.sort_by(section => (section.owners.is_empty(), section.owners.size > 1))
  all
}

// Returns, for each attempt, every line that it could have written.
pub fn possible_lines(history: History) -> List<List<Size>> {
  var lines = List.filled(history.attempts.size, List<Size>())
  for at, owners in history.owners {
    for id in owners { lines[id].push(at) }
  }

  lines
}
