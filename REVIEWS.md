# Reviews

## 2027-01-09, at 7553ad4: no bug found

### What I tried, on the built program
- The 24 given cases, byte for byte.
- 12,000 runs from a simulator of my own, with up to three tagged or untagged workers, subtests,
  retries, crashes, silent tests, odd names, logged markers and CR LF. I checked owners and outcomes
  against what really happened, and also the headings, the rows, `--failures` and `--known`.
- `--compare` on 6,000 sequential runs that were cut at either end or joined. The readers agreed.
- NAMEs that are empty, look like options, differ only slightly from a test's, or aren't UTF-8.
- Links, folders, slow and nonblocking pipes, closed streams, signals, and its own output as input.
- Five million lines (7 s at worst), a 100 MB line, and 300,000 retries, crashes or subtests.
  40,000 subtests that are open at once took 19 s, as README.md says.

### For the owner to decide
README.md or NOTES.md allows each of these, but each could hurt a user. In the reports, `;` stands
for a line break, and a marker's punctuation and duration are left out.

1. **`--known` can let through a run that was cut short with a test still running.** With
   `--known Tax`, `[w1] RUN Tax; [w2] RUN Tax; [w2] FAIL Tax` exits with 3, though w1 never finished.
   Swap the two starts, and it exits with 1. The ticket keeps an interrupted test red because the run
   may have been cut short, so I'd give 1 whenever an attempt is still open at the end. This is the
   open question in NOTES.md.
2. **A known subtest can't be let through alone if its parent fails with it.** With
   `RUN Sync; RUN Sync/upload; FAIL Sync/upload; FAIL Sync`, `--known Sync/upload` exits with 1.
   `--known Sync` gives 3, but still does when `Sync/new` begins to fail, and that's the kind of
   failure that the ticket wants noticed.
3. **A dead worker's stack trace is given to a test that passed.** In
   `[w1] RUN A; [w2] RUN B; [w2] CRASH; goroutine 1 [running]:; [w1] PASS A`, the trace is shown as
   surely A's. Both `--failures` and `--test B` leave it out, so the CI log lacks the crash's cause.
4. **After a subtest's result is hidden, its parent's lines are given to the subtest alone.** In
   `RUN A; RUN A/x; bye PASS A/x; want 5, got 6; FAIL A`, A's "want 5, got 6" is shown as surely
   A/x's, though NOTES.md's rule 3 asks for every possible owner. The old reader does the same, the
   run is red, and the hidden marker is pointed out.

You've accepted the gaps below already. They behave as described, and each gets a bad run past CI:
- A report that's cut off between tests, or early in a start marker (`[w1] === RU`), exits with 0.
  With `--known`, one that stops just after a known failure now exits with 3. That matters if the
  runner is ever told to stop at its first failure.
- `    done[w2] !!! CRASH: killed`, with its four spaces and no test open on w2, exits with 0.
- If B goes silent on w2 and another test prints `--- PASS: B (0.01s)`, B passes and the code is 0.
- If two tests named A both fail and only one passes on a retry, the code is 3.
