starting 2 workers
[w1] === RUN   TestCart
[w2] === RUN   TestSync
[w2]     === RUN   TestSync/upload
connection reset
[w1]     want 5, got 6
[w1] --- FAIL: TestCart (0.02s)
[w1] === RETRY TestCart
[w2] !!! CRASH: signal: killed
cache is warm
[w1] --- PASS: TestCart (0.01s)
[w1] === RUN   TestTax
[w1] --- FAIL: TestTax (0.30s)
