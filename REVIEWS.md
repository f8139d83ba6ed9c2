# Reviews

## 2027-01-09, at 7553ad4: no bug found

### What I tried, on the built program
- The 24 given cases, byte for byte.
- 12,000 runs from a simulator of my own, with up to three tagged or untagged workers, subtests,
  retries, crashes, silent tests, odd names, logged markers and CR LF. I checked owners and outcomes
  against what really happened, and also the headings, the rows, `--failures` and `--known`.
- `--compare` on 6,000 sequential runs that were cut at either end or joined. The readers agreed.
- NAMEs that are empty, look like options, differ only slightly from a test's, or aren't UTF-8.
- Links, folders, slow and nonblocking pipes, closed streams, signals, and its own output as input.
- Five million lines (7 s at worst), a 100 MB line, and 300,000 retries, crashes or subtests.
  40,000 subtests that are open at once took 19 s, as README.md says.

### For the owner to decide
README.md or NOTES.md allows each of these, but each could hurt a user. In the reports, `;` stands
for a line break, and a marker's punctuation and duration are left out.

1. **`--known` can let through a run that was cut short with a test still running.** With
   `--known Tax`, `[w1] RUN Tax; [w2] RUN Tax; [w2] FAIL Tax` exits with 3, though w1 never finished.
   Swap the two starts, and it exits with 1. The ticket keeps an interrupted test red because the run
   may have been cut short, so I'd give 1 whenever an attempt is still open at the end. This is the
   open question in NOTES.md.
2. **A known subtest can't be let through alone if its parent fails with it.** With
   `RUN Sync; RUN Sync/upload; FAIL Sync/upload; FAIL Sync`, `--known Sync/upload` exits with 1.
   `--known Sync` gives 3, but still does when `Sync/new` begins to fail, and that's the kind of
   failure that the ticket wants noticed.
3. **A dead worker's stack trace is given to a test that passed.** In
   `[w1] RUN A; [w2] RUN B; [w2] CRASH; goroutine 1 [running]:; [w1] PASS A`, the trace is shown as
   surely A's. Both `--failures` and `--test B` leave it out, so the CI log lacks the crash's cause.
4. **After a subtest's result is hidden, its parent's lines are given to the subtest alone.** In
   `RUN A; RUN A/x; bye PASS A/x; want 5, got 6; FAIL A`, A's "want 5, got 6" is shown as surely
   A/x's, though NOTES.md's rule 3 asks for every possible owner. The old reader does the same, the
   run is red, and the hidden marker is pointed out.

You've accepted the gaps below already. They behave as described, and each gets a bad run past CI:
- A report that's cut off between tests, or early in a start marker (`[w1] === RU`), exits with 0.
  With `--known`, one that stops just after a known failure now exits with 3. That matters if the
  runner is ever told to stop at its first failure.
- `    done[w2] !!! CRASH: killed`, with its four spaces and no test open on w2, exits with 0.
- If B goes silent on w2 and another test prints `--- PASS: B (0.01s)`, B passes and the code is 0.
- If two tests named A both fail and only one passes on a retry, the code is 3.

## 2027-01-09, at fbbabb7: one bug found

### Bug: long log lines on a shared pipe can turn a failing run green, or a passing one red
**Input.** Worker processes write with `legacy.NewWorkerWriter(os.Stdout, n)` to one pipe, which
legacy/writer.go says they may share without splitting each other's lines. They only call `Run`, `Log`
and `Finish`. Worker 1 runs A, which logs 100 lines of 5,000 bytes and passes. Meanwhile worker 2
starts B, and fails it 20 ms later. The pipe is drained at 4 KB a millisecond, as a slow CI log might
be, and passed on to `untangle`. Shortened, the report can then be:

    [w1] === RUN   A
    [w1]     xxxx[w2] === RUN   B
    xxxx
    [w1]     xxxx[w2] --- FAIL: B (0.00s)
    xxxx
    [w1] --- PASS: A (0.00s)

**Right answer.** B failed, so the code is 1, as it is when the same workers write to a file. At the
least it's 4, with lines 2 and 4 pointed out. It can't be 0.

**What happened.** In 37 of 100 runs, and always on the six lines above, it printed `1 test: 1 passed`
and exited with 0, with no note of a hidden marker. `--failures` shows no line.

The reverse needs no slow reader. Four workers each pass 50 tests that log one line of 10,000 bytes,
piped straight into `untangle`. In 22 of 100 runs the code was 1, as with `199 passed, 1 interrupted`
and no such note. With lines of 4,000 bytes, or with a file in place of the pipe, every run was right.

README.md's limits do say that a marker is missed after output that begins with four spaces. I count
this as a bug all the same, since no test prints anything directly, and the writer promises whole lines.

### For the owner to decide
The notation is the last review's.

1. **A report that has lost its top can exit with 0, even where that shows.** `[w1] PASS A` alone
   gives 0. So does `[w1] RUN A/x; [w1] PASS A/x`, though A must have begun and never finished. That's
   what `tail` can leave of a killed run. I'd give 4 for a result with no start, or a subtest with no
   parent.
2. **A test whose start is lost also loses its untagged lines.** In
   `[w1] RUN A; [w2] still going; want 5, got 6; [w2] FAIL B; [w1] PASS A`, "want 5, got 6" is shown as
   surely A's, and `--failures` leaves it out.
3. **Colored result markers make a small sequential report very costly.** With 10,000 untagged tests of
   ten lines (1.2 MB), the text took 21 s and 8 GB, and was 2.4 GB long. `--failures` took 15 GB.
   NOTES.md accepts the cost of open tests, but README.md only warns of memory for untagged lines, and
   tags don't help subtests: 5,000 of one parent (1 MB, every line tagged) took 2 GB and printed 650 MB.
4. **NOTES.md's rule 6 has an exception that it doesn't give.** In
   `RUN A; dots RUN A/x; RUN A/x/y; PASS A/x/y; PASS A/x; PASS A`, which is sequential as NOTES.md
   defines it, the old reader has A interrupted, and this one has it passed and exits with 4. This
   reader is right, so I'd change the rule.
5. **Every run needs the Go helper,** though package.stet says that only `--compare` starts it. If
   untangle.foreign/ is missing, or its `run` has lost its execute bit, a plain run exits with 2 and
   says why.

### What else I tried, on a release built as README.md says
- Running it through a link, from PATH, renamed, moved, with no environment and on a terminal.
- Misspelled and repeated options, odd paths, and process substitution.
- 10,000 reports of jumbled markers, odd names and random bytes. Python read the JSON back to the same
  bytes, and each attempt's lines, each row's heading and the exit codes agreed with it.
- `--compare` on 8,000 sequential runs with one marker hidden. They differed after a hidden result or
  crash, which leaves a test silent, and as in 4 above.
- Text, `--json`, `--test` and `--compare` on reports of up to 2 GB (8 s at worst).
