# untangle

Reads a test runner's report, works out which of the parallel tests could have written each line,
and prints a transcript for each attempt at a test. It tells failures, successful retries and
interrupted tests apart, and names the tests that a crash left unfinished. It replaces the
sequential Go reader in legacy/.

## Build and run
The build needs Go 1.23 or later and a C compiler. Ship the whole of out/.

    stet release -o out/untangle
    out/untangle samples/parallel.txt
    out/untangle --failures samples/parallel.txt
    out/untangle --test TestSync samples/parallel.txt
    out/untangle --known TestTax samples/parallel.txt
    out/untangle --json < samples/parallel.txt
    out/untangle --compare samples/parallel.txt

The first run prints [this](samples/parallel.expected.txt), shortened here:

    4 tests: 1 passed on retry, 1 failed, 2 interrupted
      passed on retry  TestCart (failed, then passed)
      interrupted      TestSync
      interrupted      TestSync/upload
      failed           TestTax

    Worker w2 crashed at line 9
      unfinished: TestSync (started on w2 at line 3)
      unfinished: TestSync/upload (started on w2 at line 4)

    == TestCart (started on w1 at line 2): failed
     2 | [w1] === RUN   TestCart
     6 | [w1]     want 5, got 6
     7 | [w1] --- FAIL: TestCart (0.02s)
    It may also have written line 5.

    == Uncertain: TestCart (started on w1 at line 2) or TestSync/upload (started on w2 at line 4)
     5 | connection reset

`--json` prints `tests`, `attempts`, `crashes`, `hidden_markers`, `missing_starts` and `lines`, with the
fields in [src/json_output.stet](src/json_output.stet). Each line has its `owners`, as indexes into
`attempts`, and its exact `text`, or `base64` if it isn't UTF-8.

`--compare` also runs the old Go reader, and lists the attempts that the two read differently. It
exits with 0 if they agree and 1 if they don't. Otherwise the exit code is:

| Code | Meaning |
|-|-|
| 0 | Every test passed or was skipped. |
| 1 | A test was interrupted or still running at the end, one failed that `--known` doesn't cover, something crashed, or there were no tests. |
| 2 | An option was wrong, a `--test` chose nothing, the report couldn't be read, or the output couldn't be written. |
| 3 | A test needed a retry or is a known failure, and nothing else is wrong. |
| 4 | It would be 0 or 3, but a line may hide a marker or lacks a start. |
| 141 | The output went to a pipe that closed early, as with `head`. |

## Known failures
`--known NAME` covers the test NAME and its subtests, as `--test` does, and may be repeated. It doesn't
cover NAME's parent, so if that fails too, it has to be named. A NAME that covers nothing is no error.

A *known failure* is a covered test whose verdict is "failed". It's still reported as failed, with all
of its output, and its row in the summary ends with `[known]`:

      failed           Tax (failed, then failed) [known]

If known failures and retries are all that's wrong, the run exits with 3 in place of 1, or with 4 if a
line may hide a marker or lacks a start. A crash, an interrupted test or an attempt that's still open
when the report ends gives 1, whatever is covered.

The option works with `--failures` and `--test`, and chooses no attempt and drops none. With `--json`
it changes only the exit code, and it doesn't go with `--compare`.

## Excerpts
Two options choose attempts, and print an excerpt for a CI log in place of the full text. They can
be used together, but not with `--json` or `--compare`. The exit code is still the whole report's.
- `--failures` chooses every attempt that failed or was interrupted, even if a retry made up for it.
- `--test NAME` chooses every attempt at NAME and at its subtests, and may be repeated.

`out/untangle --failures samples/parallel.txt` prints [this](samples/parallel.failures.txt),
shortened here:

    4 tests: 1 passed on retry, 1 failed, 2 interrupted
      passed on retry  TestCart (failed, then passed)
      interrupted      TestSync
      interrupted      TestSync/upload
      failed           TestTax

    == TestCart (started on w1 at line 2): failed
     2 | [w1] === RUN   TestCart
     5 ? connection reset
     6 | [w1]     want 5, got 6
     7 | [w1] --- FAIL: TestCart (0.02s)
    Line 5 may be from TestSync/upload (started on w2 at line 4).

    == TestSync/upload (started on w2 at line 4): interrupted by the crash at line 9
     4 | [w2]     === RUN   TestSync/upload
     9 | [w2] !!! CRASH: signal: killed
    10 ? cache is warm
    It may also have written line 5, shown above.
    Line 10 may be from TestCart (retried on w1 at line 8).

    == Other lines
     1 | starting 2 workers

    Lines shown: 11 of 13

The summary is the whole report's, but lists a test that passed or was skipped only if `--test`
chose it. The chosen attempts follow in the order that they began, each with every line that it
could have written and that isn't shown above. A `?` marks a line with several possible owners, and
the notes name the others. `--failures` adds "Other lines" for any crash, line that may hide a marker,
line that lacks a start or line with no possible owner that's still not shown.

## The format
Any line may begin with a worker's tag, such as `[w2] `. One UTF-8 byte order mark before that, at the
very start of the line, is passed over.

| Line | Meaning |
|-|-|
| `=== RUN   NAME` | A test starts. A subtest is named `PARENT/NAME`, and is indented four spaces a level. |
| `=== RETRY NAME` | Another attempt starts. |
| `--- PASS: NAME (0.01s)` | It finishes. `FAIL` and `SKIP` are the other results. |
| `!!! CRASH: REASON` | The tagged worker died, or with no tag, the whole runner. |
| anything else | A message. It could be from any open test that isn't on another worker or waiting for a subtest. |

A worker runs one test at a time, with its subtests. So with a tagged `RUN` or `RETRY` of a name that
has no `/`, the worker has *moved on*, and every open attempt that's known to be on it is interrupted.
In JSON, `interrupted_by` is then `moved_on`, and `ended_at` is that line.

A dead worker's stack trace can follow its crash line, with no tag. So from a crash line up to the next
start or finishing marker, of any worker, each owner of the crash line is also a possible owner of
every untagged message. But a message that no open test could have written stays outside any test.

A marker that follows a color code, or output with no newline, is a message. So a message *may hide
a marker* if it has `=== RUN   `, `=== RETRY `, `--- PASS: `, `--- FAIL: `, `--- SKIP: ` or
`!!! CRASH: ` anywhere, and doesn't begin with four spaces after any tag, as a logged message does.
The summary then has a note such as `A marker may be hidden in lines 2, 5-6.`, and
`hidden_markers` has the same numbers.

A line *lacks a start* if it's a finishing marker that fits no open attempt, or a subtest's start when
no open attempt could be its parent, as in a report that lost its top. The summary then ends with a
note such as `A start may be missing before lines 3, 5.`, and `missing_starts` has the same numbers.
This changes no verdict or owner.

Workers may share a pipe, which keeps a write of up to 4,096 bytes whole. So the writer's `Log` breaks
a longer line, counting its tag, indent and newline, into logged lines within that size. It loses no
byte and splits no UTF-8 character, and each piece is indented so that it can't read as a marker.

## Limits
- A marker that a test prints directly is taken as real, and can pass another test.
- Tests that share a name are one test.
- A report that's cut between tests, at either end, looks complete.
- A test whose start is lost owns no earlier line. What it wrote goes to the other open tests that
  could have written it, or to none, so `--failures` can leave it out.
- The search for hidden markers misses one after output that begins with four spaces. It also points
  out a directly printed line that only quotes one.
- On a shared pipe, another worker's line can still land inside a write of more than 4,096 bytes that
  isn't logged: what a test prints directly, as with `Print`, or a marker with a very long name or
  crash reason. So can it inside a shorter one, on a system whose `PIPE_BUF` is less than Linux's
  (512 bytes on macOS), or on an output that doesn't keep writes whole, such as a socket.
- `--failures` leaves out a message whose possible owners all passed or were skipped.
- A stack trace, or the rest of one, that comes after any worker's next start or finishing marker goes
  only to the tests that are open then. `--test` on the test that crashed drops it, and so does
  `--failures` if those tests all passed or were skipped.
- A trace that comes while no test is open is outside any test. `--failures` shows it, and `--test`
  doesn't.
- `--known` goes by a test's name and verdict. So it lets a covered test through whatever it failed
  for, and even if an earlier attempt at it was interrupted without a crash, so long as that attempt
  ended before the report did.

## How it's checked
Proved, for every report:
- **Markers.** The lines make up the report byte for byte, split at each LF. A line is read as a tag,
  a start, a result or a crash just when it fits the grammar in
  [src/report_rules.stet](src/report_rules.stet). It's taken to hide a marker just as
  "The format" says.
- **Attempts.** Each start marker begins one attempt, which owns that line. An attempt is only
  finished by a marker that has its name, comes from no other worker and fits no other open attempt.
  Between its two markers, neither the runner nor a worker that they name has crashed. Any other
  finishing marker is kept as an attempt of its own.
- **Interruptions.** An attempt is cut off by a crash of its worker or the runner, a new start of its
  test on what could be the same worker, its parent's end or its worker moving on, and by nothing else.
- **Moving on.** Once a worker has moved on, the attempts known to be on it are over and own no later
  line. A test that it left unfinished never gets the verdict `passed` or `skipped`.
- **Owners.** A message or a crash line is given to exactly the attempts that were open, not on
  another worker and not waiting for a subtest. If there are any, an untagged message also goes to
  the owners of each crash line since the last start or finishing marker. A finishing marker is given
  to those that it fits, and to its own attempt if it's unmatched.
- **Missing starts.** Exactly the lines that lack a start are found.
- **Crashes.** Each is recorded once, with exactly the attempts that were open, could have been on
  that worker, and never finished.
- **Verdicts.** A test is `passed` only if an attempt passed and none failed or was interrupted. It's
  `passed on retry` only if it passed in a retry, and every attempt that went wrong had ended by the
  time that retry began. Every FAIL marker stays on record as a failed attempt of its test.
- **Exit codes,** without `--compare`. The choice among 0, 1, 3 and 4 follows the table, going by each
  test's verdict. It's always 1 if the report ends with an attempt open.
  - It's never 0 if there's a FAIL marker, a crash, or a start with no finishing marker of its own.
  - It's 0 if tests ran and all finished, with no failure, retry, crash, line that may hide a marker
    or line that lacks a start.
  - It's 3 only if each FAIL marker is a covered test's, or is followed by a retry and a pass.
  - It's never 0 or 3 if a line may hide a marker or lacks a start. So it's neither if a result has no
    earlier start of its test, or a subtest's start has none of its parent.
- **Known failures.** `--known` changes no verdict. It can only change the exit code from 1 to 3 or 4,
  and only if a covered test failed. A crash or the verdict `interrupted` always gives 1. So does any
  failed or interrupted attempt at a test that isn't covered, unless a retry made up for it. But a
  covered test whose verdict is `failed` can give 3 even if one of its attempts was cut off earlier.
- **The full text** that's printed has one numbered row for each line, with its bytes, and nothing else
  that begins like a row.
- **An excerpt** that's printed has one numbered row, with its bytes, for each line that a chosen
  attempt could have written. With `--failures` it also has one for each crash, line that may hide a
  marker, line that lacks a start and line with no possible owner, so no FAIL marker is left out. It
  has no other rows. A row has `?` just when its line has several possible owners, and exactly those
  are found for its heading and notes.
- **The JSON** that's printed reads back with each line once, in order, with its bytes and owners,
  and with every verdict, outcome and crash, and exactly the lines that may hide a marker or lack a
  start.

The proofs go from the bytes that were read to the bytes given to standard output, with these gaps:
- In the full text and in excerpts, only the numbered rows are proved. The verdicts, owners and
  crashes are proved as they're worked out, but printing them there is only tested.
- They take the format and the rules in NOTES.md as right, so all of "Limits" still applies. A marker
  that's hidden counts as a message, and a line's owners can miss its real writer. For example, if a
  subtest's result is lost, its parent's next messages are given to the subtest alone.
- They don't rule out stopping with an error (code 2), a panic or running out of memory.

Only tested:
- The rest of the text: the summary with its notes of hidden markers and missing starts, the headings,
  which heading a row is under, and "may also have written". Each is checked on generated
  reports.
- The rest of an excerpt: its summary and verdicts, the headings, the order of sections and rows, the
  notes and the count. The whole of it is compared with a slow model on generated reports.
- The `[known]` in a row, and that `--known` changes nothing else that's printed. Text, excerpts and
  JSON are compared with a slow model on generated reports.
- The rest of the JSON: names, and an attempt's fields other than its outcome.
- The options and their NAMEs, which file is read, and exit codes 2 and 141.
- `--compare`, and all of the Go code. The breaking of long lines is checked on generated messages,
  and with four processes that share a pipe.
- The match with the old reader, on sequential runs that are simulated and reported by the Go writer,
  on those that lose starts, apart from the exception in NOTES.md's rule 6, and on one worker's tagged
  runs in which top-level tests go silent.
- That the rules fit what a runner does. Simulated parallel runs, with tags dropped at random, check
  the owners, outcomes and verdicts against what really happened. When a finishing marker is lost,
  they check the owners again from that worker's next marker on. A run that went wrong isn't green
  when every marker that shows it is hidden behind a color code or unindented output. A dead worker's
  trace is in both excerpts, within the limits above. A tagged run that would exit with 0 or 3, and
  is cut at any line while a test is running, gives 4 if it lost its top and 1 if it lost its end.

The report is held in memory. A million lines from 16 workers take under a second and about 400 MB,
or 700 MB as JSON. With `--failures` they take half as long if few tests fail, and about a second if
all of them do. Each line takes time for every test that's open, even if it has one owner: a million
lines from 1,000 workers take 3 s, and 40,000 tests that are all open at once take 10 to 20 s.
Memory and output grow too if lines are untagged, since each names them all. A test on an unknown
worker stays open if it goes silent or is only suspected of a crash, and 400 tests that stayed open
among 40,000 made 400 MB of text.
