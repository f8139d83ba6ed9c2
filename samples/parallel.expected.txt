4 tests: 1 passed on retry, 1 failed, 2 interrupted
  passed on retry  TestCart (failed, then passed)
  interrupted      TestSync
  interrupted      TestSync/upload
  failed           TestTax

Worker w2 crashed at line 9
  unfinished: TestSync (started on w2 at line 3)
  unfinished: TestSync/upload (started on w2 at line 4)

== TestCart (started on w1 at line 2): failed
 2 | [w1] === RUN   TestCart
 6 | [w1]     want 5, got 6
 7 | [w1] --- FAIL: TestCart (0.02s)
It may also have written line 5.

== TestSync (started on w2 at line 3): interrupted by the crash at line 9
 3 | [w2] === RUN   TestSync

== TestSync/upload (started on w2 at line 4): interrupted by the crash at line 9
 4 | [w2]     === RUN   TestSync/upload
 9 | [w2] !!! CRASH: signal: killed
It may also have written lines 5, 10.

== TestCart (retried on w1 at line 8): passed
 8 | [w1] === RETRY TestCart
11 | [w1] --- PASS: TestCart (0.01s)
It may also have written line 10.

== TestTax (started on w1 at line 12): failed
12 | [w1] === RUN   TestTax
13 | [w1] --- FAIL: TestTax (0.30s)

== Uncertain: TestCart (started on w1 at line 2) or TestSync/upload (started on w2 at line 4)
 5 | connection reset

== Uncertain: TestSync/upload (started on w2 at line 4) or TestCart (retried on w1 at line 8)
10 | cache is warm

== Outside any test
 1 | starting 2 workers
