# untangle

When tests run in parallel, their output is mixed together in one report. untangle reads that report
and prints each test's lines under its own heading. It tells you which tests failed, which passed only
on a retry, and which were left unfinished when a worker crashed. If it can't tell who wrote a line, it
names every test that could have. It replaces the Go reader in legacy/, which assumes that tests run
one at a time.

## Build it and try it
You need Stet, Go 1.23 or later and a C compiler.

    stet release -o out/untangle

Ship the whole of out/. No run starts without the Go helper's folder, untangle.foreign/, beside the
program, even though only `--compare` calls Go.

Give the program a report's file name, or pipe the report to it. In this report, two workers named w1
and w2 run a test each:

```console
$ cat samples/short.txt
[w1] === RUN   Cart
[w2] === RUN   Sync
connection reset
[w1]     want 5, got 6
[w1] --- FAIL: Cart (0.02s)
[w2] !!! CRASH: signal: killed
[w1] === RETRY Cart
[w1] --- PASS: Cart (0.01s)
$ out/untangle samples/short.txt
2 tests: 1 passed on retry, 1 interrupted
  passed on retry  Cart (failed, then passed)
  interrupted      Sync

Worker w2 crashed at line 6
  unfinished: Sync (started on w2 at line 2)

== Cart (started on w1 at line 1): failed
1 | [w1] === RUN   Cart
4 | [w1]     want 5, got 6
5 | [w1] --- FAIL: Cart (0.02s)
It may also have written line 3.

== Sync (started on w2 at line 2): interrupted by the crash at line 6
2 | [w2] === RUN   Sync
6 | [w2] !!! CRASH: signal: killed
It may also have written line 3.

== Cart (retried on w1 at line 7): passed
7 | [w1] === RETRY Cart
8 | [w1] --- PASS: Cart (0.01s)

== Uncertain: Cart (started on w1 at line 1) or Sync (started on w2 at line 2)
3 | connection reset
```

The output begins with a summary. Then comes every line of the report, once, with its line number.
Line 3 doesn't name a worker, and both tests were running, so it could be from either of them. This
run exits with 1, because a worker crashed.

The rest of this page uses these words:
- A *marker* is a line that says that a test started or finished, or that something crashed. Any other
  line is a *message*. A prefix such as `[w1] ` is a *tag*, and names the worker that wrote the line.
- An *attempt* is one run of a test, so Cart has two. Its *transcript* is the lines under its heading.
- An attempt is *open* from its start until it finishes or is known to be over. If it gets no
  finishing marker of its own, it was *interrupted*.
- A line's *owners* are the attempts that could have written it. A line with several is *uncertain*.
- A test's *verdict* sums up all of its attempts. It is "passed", "passed on retry", "failed",
  "interrupted" or "skipped".

## Exit codes
| Code | Meaning |
|-|-|
| 0 | Every test passed or was skipped. |
| 1 | A test was interrupted or still running at the end, one failed that `--known` doesn't cover, something crashed, or there were no tests. |
| 2 | An option was wrong, a `--test` chose nothing, the report couldn't be read, the output couldn't be written, or the Go helper is missing. |
| 3 | A test needed a retry or is a known failure, and nothing else is wrong. |
| 4 | It would be 0 or 3, but the report has a [gap](#gaps): a line may hide a marker or lacks a start. |
| 141 | The output went to a pipe that closed early, as with `head`. |

`--compare` has its own meanings for 0 and 1.

## Options
### Excerpts
For a CI log, two options print an excerpt in place of the full text. You can use them together, but
not with `--json` or `--compare`. The exit code is still the whole report's.
- `--failures` chooses every attempt that failed or was interrupted, even if a retry made up for it.
- `--test NAME` chooses every attempt at NAME and at its subtests, and may be repeated.

```console
$ out/untangle --failures samples/short.txt
2 tests: 1 passed on retry, 1 interrupted
  passed on retry  Cart (failed, then passed)
  interrupted      Sync

Worker w2 crashed at line 6
  unfinished: Sync (started on w2 at line 2)

== Cart (started on w1 at line 1): failed
1 | [w1] === RUN   Cart
3 ? connection reset
4 | [w1]     want 5, got 6
5 | [w1] --- FAIL: Cart (0.02s)
Line 3 may be from Sync (started on w2 at line 2).

== Sync (started on w2 at line 2): interrupted by the crash at line 6
2 | [w2] === RUN   Sync
6 | [w2] !!! CRASH: signal: killed
It may also have written line 3, shown above.

Lines shown: 6 of 8
```

The summary is the whole report's, but it lists a test that passed or was skipped only if `--test`
chose it. The chosen attempts follow in the order that they began, each with every line that it could
have written and that isn't shown above. A `?` marks an uncertain line, and the notes name its other
owners. `--failures` ends with "Other lines" if any crash, gap or line with no owner is still not shown.

### Known failures
If you already know that a test fails, `--known NAME` lets CI tell that from new trouble. It *covers*
the test NAME and its subtests, and may be repeated. It doesn't cover NAME's parent, so if that fails
too, you have to name it. A NAME that covers nothing is no error.

A *known failure* is a covered test whose verdict is "failed". It's still reported as failed, with all
of its output, and its row in the summary ends with `[known]`:

```console
$ printf '=== RUN   Tax\n--- FAIL: Tax (0.02s)\n' | out/untangle --known Tax; echo "exit code $?"
1 test: 1 failed
  failed           Tax [known]

== Tax (started at line 1): failed
1 | === RUN   Tax
2 | --- FAIL: Tax (0.02s)
exit code 3
```

If known failures and retries are all that's wrong, the run exits with 3 in place of 1, or with 4 if
the report has a gap. A crash, an interrupted test or an attempt that's still open when the report ends
gives 1, whatever is covered.

The option works with `--failures` and `--test`, and doesn't change which attempts they show. With
`--json` it changes only the exit code, and it doesn't go with `--compare`.

### JSON
`--json` prints one object for other programs to read. It has `tests`, `attempts`, `crashes`,
`hidden_markers`, `missing_starts` and `lines`, whose fields are listed in
[src/json_output.stet](src/json_output.stet). Each line has its `owners`, as indexes into `attempts`,
and its exact `text`, or `base64` if it isn't UTF-8.

### Comparing with the old reader
`--compare` also runs the old Go reader, and lists the attempts that the two read differently. It
exits with 0 if they agree and 1 if they don't. It doesn't go with any other option.

## The format
The format is the one that the Go writer in legacy/ writes. Any line may begin with a worker's tag,
such as `[w2] `. One UTF-8 byte order mark before that, at the very start of the line, is passed over.

| Line | Meaning |
|-|-|
| `=== RUN   NAME` | A test starts. A subtest is named `PARENT/NAME`, and is indented four spaces a level. |
| `=== RETRY NAME` | Another attempt starts. |
| `--- PASS: NAME (0.01s)` | It finishes. `FAIL` and `SKIP` are the other results. |
| `!!! CRASH: REASON` | The tagged worker died, or with no tag, the whole runner. That interrupts its open tests. |
| anything else | A message. It could be from any open test that isn't on another worker or waiting for a subtest. |

A worker runs one test at a time, with its subtests. So with a tagged `RUN` or `RETRY` of a name that
has no `/`, the worker has *moved on*, and every open attempt that's known to be on it is interrupted.
In JSON, `interrupted_by` is then `moved_on`, and `ended_at` is that line.

A dead worker's stack trace can follow its crash line, with no tag. So from a crash line up to the next
start or finishing marker, of any worker, each owner of the crash line is also an owner of every
untagged message. But a message that no open test could have written stays outside any test.

Workers may share a pipe, which keeps a write of up to 4,096 bytes whole. So the writer's `Log` breaks
a longer line, counting its tag, indent and newline, into logged lines within that size. It loses no
byte and splits no UTF-8 character, and each piece is indented so that it can't read as a marker.

### Gaps
A *gap* is a line which suggests that a marker was lost. It changes no verdict or owner, but the
summary points it out, and the run can't exit with 0 or 3. There are two kinds.

A marker that follows a color code, or output with no newline, is read as a message. So a message *may
hide a marker* if it has `=== RUN   `, `=== RETRY `, `--- PASS: `, `--- FAIL: `, `--- SKIP: ` or
`!!! CRASH: ` anywhere, and doesn't begin with four spaces after any tag, as a logged message does.
The summary then has a note such as `A marker may be hidden in lines 2, 5-6.`, and the JSON's
`hidden_markers` has the same numbers.

A line *lacks a start* if it's a finishing marker that fits no open attempt, or a subtest's start when
no open attempt could be its parent, as in a report that lost its top. The summary then ends with a
note such as `A start may be missing before lines 3, 5.`, and `missing_starts` has the same numbers.

## Limits
### What it can get wrong
- A marker or a tag that a test prints directly is taken as real, so one test can pass another.
- Tests that share a name, as in two packages, are one test. If both fail, one retry that passes makes
  them "passed on retry".
- A report that's cut between tests, at either end, looks complete and can exit with 0.
- A test whose start is lost owns no earlier line. What it wrote goes to the other open tests that
  could have written it, or to none, so `--failures` can leave it out.
- The search for hidden markers misses one after output that begins with four spaces. It also points
  out a directly printed line that only quotes one.
- On a shared pipe, another worker's line can still land inside a write of more than 4,096 bytes that
  isn't logged: what a test prints directly, as with `Print`, or a marker with a very long name or
  crash reason. It can land inside a shorter one too, on a system whose `PIPE_BUF` is less than Linux's
  (512 bytes on macOS), or on an output that doesn't keep writes whole, such as a socket.
- `--failures` leaves out a message whose owners all passed or were skipped.
- A stack trace, or the rest of one, that comes after any worker's next start or finishing marker goes
  only to the tests that are open then. `--test` on the test that crashed drops it, and so does
  `--failures` if those tests all passed or were skipped.
- A trace that comes while no test is open is outside any test. `--failures` shows it, and `--test`
  doesn't.
- `--known` goes by a test's name and verdict. So it lets a covered test through whatever it failed
  for, and even if an earlier attempt at it was interrupted without a crash, so long as that attempt
  ended before the report did.

### Time and memory
The report is held in memory. A million lines from 16 workers take under a second and about 400 MB,
or 700 MB as JSON. With `--failures` they take half as long if few tests fail, and about a second if
all of them do.

Each line takes time for every test that's open, even if it has one owner. A million lines from 1,000
workers take 3 s, and 40,000 tests that are all open at once take 10 to 20 s.

Memory and output grow too when many open tests could have written each line, since all are named.
That happens with or without tags:
- An untagged line could be from any open test, and a test on an unknown worker stays open if it goes
  silent or is only suspected of a crash. 400 tests that stayed open among 40,000 made 400 MB of text.
- A subtest whose result is hidden stays open until its parent ends, even if every line is tagged.
  With colored results, 2,000 subtests of one parent (0.45 MB) took 380 MB and printed 105 MB.

## What is proved, and what is only tested
Stet's prover checks the program's claims for every possible report. These things are proved:
- **Markers.** The lines make up the report byte for byte, split at each LF. A line is read as a tag,
  a start, a result or a crash just when it fits the grammar in
  [src/report_rules.stet](src/report_rules.stet).
- **Attempts.** Each start marker begins one attempt, which owns that line. An attempt is only
  finished by a marker that has its name, comes from no other worker and fits no other open attempt.
  Between its two markers, neither the runner nor a worker that they name has crashed. Any other
  finishing marker is kept as an attempt of its own.
- **Interruptions.** An attempt is cut off by a crash of its worker or the runner, a new start of its
  test on what could be the same worker, its parent's end or its worker moving on, and by nothing else.
- **Moving on.** Once a worker has moved on, the attempts known to be on it are over and own no later
  line. A test that it left unfinished never gets the verdict "passed" or "skipped".
- **Owners.** A message or a crash line is given to exactly the attempts that were open, not on
  another worker and not waiting for a subtest. If there are any, an untagged message also goes to
  the owners of each crash line since the last start or finishing marker. A finishing marker is given
  to those that it fits, and to its own attempt if it finishes none of them.
- **Gaps.** Exactly the lines that may hide a marker or lack a start are found.
- **Crashes.** Each is recorded once, with exactly the attempts that were open, could have been on
  that worker, and never finished.
- **Verdicts.** A test is "passed" only if an attempt passed and none failed or was interrupted. It's
  "passed on retry" only if it passed in a retry, and every attempt that went wrong had ended by the
  time that retry began. Every FAIL marker stays on record as a failed attempt of its test.
- **Exit codes.** Without `--compare`, the choice among 0, 1, 3 and 4 follows the table above, going
  by each test's verdict.
  - It's never 0 if there's a FAIL marker, a crash, or a start with no finishing marker of its own.
  - It's 0 if tests ran and all finished, with no failure, retry, crash or gap.
  - It's 3 only if each FAIL marker is a covered test's, or is followed by a retry and a pass.
  - It's never 0 or 3 if a result has no earlier start of its test, or a subtest's start has none of
    its parent.
- **Known failures.** `--known` changes no verdict. It can only change the exit code from 1 to 3 or 4,
  and only if a covered test failed. Any failed or interrupted attempt at a test that isn't covered
  gives 1, unless a retry made up for it.
- **The full text.** What's printed has one numbered row for each line, with its bytes, and nothing
  else that begins like a row.
- **Excerpts.** What's printed has one numbered row, with its bytes, for each line that a chosen
  attempt could have written. With `--failures` it also has one for each crash, gap and line with no
  owner, and no FAIL marker is left out. It has no other rows. A row has `?` just when its line is
  uncertain, and exactly that line's owners are found for its heading and notes.
- **JSON.** What's printed reads back with each line once, in order, with its bytes and owners, and
  with every verdict, outcome, crash and gap.

The proofs go from the bytes that were read to the bytes given to standard output, but they leave some
things out:
- In the full text and in excerpts, only the numbered rows are proved. The verdicts, owners and
  crashes are proved as they're worked out, but printing them there is only tested.
- The proofs take the format and the rules in NOTES.md as right, so all of "Limits" still applies. A
  marker that's hidden counts as a message, and a line's owners can miss its real writer. For example,
  if a subtest's result is lost, its parent's next messages are given to the subtest alone.
- They don't rule out stopping with an error (code 2), a panic or running out of memory.

These things are only tested:
- The full text's summary, notes and headings, and which heading a row is under, are checked on
  generated reports.
- An excerpt's summary, headings, order, notes and count are compared with a slow model on generated
  reports. Another slow model checks the `[known]` in a row, and that `--known` changes nothing else
  that's printed.
- The JSON's names, and an attempt's fields other than its outcome, are checked on examples, and in
  part on generated reports.
- The options and their NAMEs, which file is read, and exit codes 2 and 141 are checked on examples.
- `--compare` and all of the Go code have only tests. The breaking of long lines is checked on
  generated messages, and with four processes that share a pipe.
- The match with the old reader is checked on simulated sequential runs that the Go writer reports.
  They include runs that lose starts, apart from the exception in NOTES.md's rule 6, and one worker's
  tagged runs in which top-level tests go silent.
- Simulated parallel runs check that the rules fit what a runner does:
  - With tags dropped at random, the owners, outcomes and verdicts are compared with what really
    happened. When a finishing marker is lost, the owners are checked again from that worker's next
    marker on.
  - A run that went wrong doesn't exit with 0 or 3 when every marker that shows it is hidden behind a
    color code or unindented output.
  - A dead worker's trace is in both excerpts, within the limits above.
  - A tagged run that would exit with 0 or 3, and is cut at any line while a test is running, gives 4
    if it lost its top and 1 if it lost its end.

To run the proofs and the tests, use `stet prove --thorough` and `stet test --thorough --scripts`.
