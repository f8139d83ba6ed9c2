4 tests: 1 passed on retry, 1 failed, 2 interrupted
  passed on retry  TestCart (failed, then passed)
  interrupted      TestSync
  interrupted      TestSync/upload
  failed           TestTax

Worker w2 crashed at line 9
  unfinished: TestSync (started on w2 at line 3)
  unfinished: TestSync/upload (started on w2 at line 4)

== TestCart (started on w1 at line 2): failed
 2 | [w1] === RUN   TestCart
 5 ? connection reset
 6 | [w1]     want 5, got 6
 7 | [w1] --- FAIL: TestCart (0.02s)
Line 5 may be from TestSync/upload (started on w2 at line 4).

== TestSync (started on w2 at line 3): interrupted by the crash at line 9
 3 | [w2] === RUN   TestSync

== TestSync/upload (started on w2 at line 4): interrupted by the crash at line 9
 4 | [w2]     === RUN   TestSync/upload
 9 | [w2] !!! CRASH: signal: killed
10 ? cache is warm
It may also have written line 5, shown above.
Line 10 may be from TestCart (retried on w1 at line 8).

== TestTax (started on w1 at line 12): failed
12 | [w1] === RUN   TestTax
13 | [w1] --- FAIL: TestTax (0.30s)

== Other lines
 1 | starting 2 workers

Lines shown: 11 of 13
