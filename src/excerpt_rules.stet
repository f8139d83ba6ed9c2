// What an excerpt has to show. It shares no code with what picks the lines.
part of excerpt

pub spec fn is_chosen(attempt: Attempt, choice: Choice) -> Bool {
  opaque
  (choice.failures and attempt.ending is not :finished(:passed | :skipped, _))
    or any wanted in choice.names { is_named_by(attempt.name, wanted) }
}

// The first chosen attempt that could have written the line.
spec fn first_chosen_owner(at: Int, choice: Choice, history: History) -> AttemptId? {
  (try history.owners.get(at)).first_where(
    id => history.attempts.get(id) is some(attempt) and is_chosen(attempt, choice)
  )
}

pub spec fn is_shown(at: Int, choice: Choice, lines: [Line], history: History) -> Bool {
  opaque
  lines.get(at) is some(line)
    and history.owners.get(at) is some(owners)
    and ((any id in owners {
      history.attempts.get(id) is some(attempt) and is_chosen(attempt, choice)
    })
      or (choice.failures
        and (owners.size == 0
          or line.event is :crash
          or (any gap in history.gaps.hidden_markers { gap == at })
          or any gap in history.gaps.missing_starts { gap == at })))
}

pub spec fn shown_lines(choice: Choice, lines: [Line], history: History) -> List<Int> {
  range_list(0, lines.size).filter(at => is_shown(at, choice, lines, history))
}

// A section has, in order, the lines that are shown and whose first chosen owner is its attempt.
spec fn has_its_lines(section: Section, choice: Choice, lines: [Line], history: History) -> Bool {
  section.owners.size <= 1 and tracker.is_ascending(section.lines) and every at: Size {
    section.lines.has(at)
      == (is_shown(at, choice, lines, history)
        and first_chosen_owner(at, choice, history) == section.owners.first())
  }
}

// Each line has a list of owners, with none in it twice.
pub spec fn has_owners_for(history: History, lines: [Line]) -> Bool {
  history.owners.size == lines.size and transcripts.names_no_owner_twice(history)
}

// The harm that --failures must never do is to hide the reason that a run is red.
pub proof fn failures_leave_out_no_trouble(input: [u8], choice: Choice) {
  require choice.failures
  claim if analysis.analyze(input) returns found {
    every at, line in found.lines {
      is_shown(at, choice, found.lines, found.history)
        or is_harmless(line, at, found.history.owners[at], found.history.attempts)
    }
  }
}

spec fn is_harmless(line: Line, at: Int, owners: [AttemptId], attempts: [Attempt]) -> Bool {
  line.event is not :crash | :finish(_, :failed)
    and not report.could_hide_a_marker(line)
    and not tracker.lacks_a_start(line, at, attempts)
    and owners.size > 0
    and every id in owners {
      attempts.get(id)?.ending is some(:finished(:passed | :skipped, _))
    }
}
