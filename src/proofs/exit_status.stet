// Links the attempts and verdicts that an exit code goes by to the report's own lines.
part of exit_status

proof fn starts_are_paired(lines: [Line], history: History) {
  require tracker.every_attempt_has_a_marker(history.attempts, lines)
  require tracker.every_start_is_owned(history.owners, history.attempts, lines, lines.size)
  require tracker.only_own_markers_finish(history.attempts, lines)
  require tracker.no_marker_is_shared(history.attempts)
  require every attempt in history.attempts { attempt.ending is :finished(:passed | :skipped, _) }
  claim every_start_has_its_own_finish(lines, history)
}

proof fn no_trouble_without_a_marker(lines: [Line], attempts: [Attempt]) {
  require tracker.every_attempt_has_a_marker(attempts, lines)
  require tracker.only_own_markers_finish(attempts, lines)
  require every line in lines { line.event is not :finish(_, :failed) | :retry(_) }
  require every attempt in attempts { attempt.ending is :finished(_, _) }
  claim every attempt in attempts { not verdicts.shows_trouble(attempt) }
}

proof fn missing_starts_tell_all(lines: [Line], history: History) {
  require tracker.every_attempt_has_a_marker(history.attempts, lines)
  require tracker.missing_starts_are_listed(
    history.gaps.missing_starts, history.attempts, lines, lines.size,
  )
  claim history.gaps.missing_starts.is_empty() == no_line_lacks_a_start(lines, history.attempts)
  claim if history.gaps.missing_starts.is_empty() { shows_every_beginning(lines) }

  // An attempt that's open at a later line was begun by a start marker.
  prove every attempt in history.attempts {
    started_name(lines[attempt.first_line]) == attempt.name
      or attempt.ending.line() == attempt.first_line
  }
}

proof fn no_other_trouble_is_left(tests: [Test], attempts: [Attempt], known: Set<Name>) {
  require verdicts.are_judged(tests, attempts)
  claim if every each in tests { not makes_the_run_red(each, known) } {
    only_known_trouble_is_left(attempts, known)
  }
}
