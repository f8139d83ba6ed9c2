// The output for people: a summary, and then every line of the report under its owners.
import ./history { Attempt, AttemptId, Crash, History }
import ./report { Line }
import ./transcripts
import ./verdicts { Test, Verdict }
import ./wording

const verdict_width = 17

pub fn write<E>(lines: [Line], history: History, tests: [Test], add: fn([u8]) fails E) {
  add("{totals(tests)}\n")
  for each in tests { add("{verdict_row(each, history.attempts)}\n") }
  for crash in history.crashes { add("\n{crash_summary(crash, history.attempts)}") }

  possible_lines = transcripts.possible_lines(history)
  number_width = "{lines.size}".size
  for section in transcripts.sections(history.owners) {
    add("\n== {heading(section.owners, history.attempts)}\n")
    for at in section.lines {
      add("{"{wording.line_number(at)}".pad_start(number_width)} | ")
      add(lines[at].bytes)
      if not lines[at].bytes.ends_with("\n") { add("\n") }
    }

    if section.owners is [id] {
      uncertain = possible_lines[id].filter(at => history.is_uncertain(at))
      if not uncertain.is_empty() {
        add("It may also have written {wording.lines(uncertain)}.\n")
      }
    }
  }
}

fn totals(tests: [Test]) -> Text {
  if tests.is_empty() { return "No tests" }
  counts = Verdict.all.filter_map(verdict => {
    count = tests.count(each => each.verdict == verdict)
    if count > 0 { "{count.with_commas()} {verdict.label}" } else { none }
  })

  "{tests.size.with_noun("test", "tests")}: {counts.join(", ")}"
}

fn verdict_row(judged: Test, attempts: [Attempt]) -> Text {
  row = "  {judged.verdict.label.pad_end(verdict_width)}{wording.name(judged.name)}"
  if judged.attempts.size == 1 { return row }
  "{row} ({judged.attempts.map(id => attempts[id].outcome().name).join(", then ")})"
}

fn crash_summary(crash: Crash, attempts: [Attempt]) -> Text {
  who = if crash.worker is some(worker) { "Worker {worker}" } else { "The runner" }
  var summary = "{who} crashed at {wording.line(crash.line)}\n"
  for id in crash.victims { summary += "  unfinished: {label(attempts[id])}\n" }
  for id in crash.suspects {
    summary += "  unfinished, worker unknown: {label(attempts[id])}\n"
  }

  summary
}

fn heading(owners: [AttemptId], attempts: [Attempt]) -> Text {
  match owners {
    [] => "Outside any test"
    [id] => "{label(attempts[id])}: {ending(attempts[id])}"
    else => "Uncertain: {owners.map(id => label(attempts[id])).join(" or ")}"
  }
}

// The first line tells one attempt at a test from another.
fn label(attempt: Attempt) -> Text {
  start = match attempt.start {
    :run | :within_retry => "started"
    :retry => "retried"
    :missing => "unmatched marker"
  }

  place = if attempt.worker is some(worker) { " on {worker}" } else { "" }
  "{wording.name(attempt.name)} ({start}{place} at {wording.line(attempt.first_line)})"
}

fn ending(attempt: Attempt) -> Text {
  match attempt.ending {
    :finished(finish, _) => finish.name
    :open => "interrupted, with no finishing marker of its own"
    :cut_off(:crash, at) => "interrupted by the crash at {wording.line(at)}"
    :cut_off(:restart, at) => "interrupted, and started again at {wording.line(at)}"
    :cut_off(:parent_ended, at) => "interrupted when its parent ended at {wording.line(at)}"
  }
}
