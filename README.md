# untangle

Reads a test runner's report, works out which of the parallel tests could have written each line,
and prints a transcript for each attempt at a test. It tells failures, successful retries and
interrupted tests apart, and names the tests that a crash left unfinished. It replaces the
sequential Go reader in legacy/.

## Build and run
The build needs Go 1.23 or later and a C compiler. Ship the whole of out/.

    stet release -o out/untangle
    out/untangle samples/parallel.txt
    out/untangle --json < samples/parallel.txt
    out/untangle --compare samples/parallel.txt

The first run prints [this](samples/parallel.expected.txt), shortened here:

    4 tests: 1 passed on retry, 1 failed, 2 interrupted
      passed on retry  TestCart (failed, then passed)
      interrupted      TestSync
      interrupted      TestSync/upload
      failed           TestTax

    Worker w2 crashed at line 9
      unfinished: TestSync (started on w2 at line 3)
      unfinished: TestSync/upload (started on w2 at line 4)

    == TestCart (started on w1 at line 2): failed
     2 | [w1] === RUN   TestCart
     6 | [w1]     want 5, got 6
     7 | [w1] --- FAIL: TestCart (0.02s)
    It may also have written line 5.

    == Uncertain: TestCart (started on w1 at line 2) or TestSync/upload (started on w2 at line 4)
     5 | connection reset

`--json` prints `tests`, `attempts`, `crashes` and `lines`, with the fields in
[src/json_output.stet](src/json_output.stet). Each line has its `owners`, as indexes into `attempts`,
and its exact `text`, or `base64` if it isn't UTF-8.

`--compare` also runs the old Go reader, and lists the attempts that the two read differently. It
exits with 0 if they agree and 1 if they don't. Otherwise the exit code is:

| Code | Meaning |
|-|-|
| 0 | Every test passed or was skipped. |
| 1 | A test failed or was interrupted, something crashed, or there were no tests. |
| 2 | An option was wrong, the report couldn't be read, or the output couldn't be written. |
| 3 | Nothing is still failing, but a test needed a retry. |

## The format
Any line may begin with a worker's tag, such as `[w2] `.

| Line | Meaning |
|-|-|
| `=== RUN   NAME` | A test starts. A subtest is named `PARENT/NAME`, and is indented four spaces a level. |
| `=== RETRY NAME` | Another attempt starts. |
| `--- PASS: NAME (0.01s)` | It finishes. `FAIL` and `SKIP` are the other results. |
| `!!! CRASH: REASON` | The tagged worker died, or with no tag, the whole runner. |
| anything else | A message. It could be from any open test that isn't on another worker or waiting for a subtest. |

## How it's checked
Proved, for every report:
- An attempt only passes by a PASS marker with its name, from no other worker, and no marker finishes
  two attempts. A test is `passed` only if an attempt passed and none failed or was interrupted.
- Every FAIL marker stays on record as a failed attempt of its test, whatever follows. The test is
  `passed on retry` only if a retry passed, and the run's status is 0 only if every test is `passed`
  or `skipped`.
- The lines make up the report byte for byte, and each is put in exactly one section, under its owners.
- A message's owners include every test that was open and not on another worker, unless it had a
  subtest open. They include no test that wasn't open.
- Each crash lists every attempt that was open, could have been on that worker, and never finished.

Only tested: recognizing tags and markers, who owns a start or finishing marker's line, which worker
a subtest inherits, when an attempt counts as cut off, which verdict wins when several fit, printing
the text and the JSON, and all of the Go code. So is the match with the old reader, on sequential
runs that are simulated and reported by the Go writer. Simulated parallel runs, with tags dropped at
random, check the owners and outcomes against what really happened.

The report is held in memory. A million lines from 16 workers take under a second and about 400 MB,
or 700 MB as JSON. Time, memory and output grow with the number of tests that are open at once,
since an untagged line names them all.
