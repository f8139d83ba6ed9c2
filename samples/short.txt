[w1] === RUN   Cart
[w2] === RUN   Sync
connection reset
[w1]     want 5, got 6
[w1] --- FAIL: Cart (0.02s)
[w2] !!! CRASH: signal: killed
[w1] === RETRY Cart
[w1] --- PASS: Cart (0.01s)
