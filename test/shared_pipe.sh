#!/bin/sh
# Workers that share a slowly drained pipe get the same verdicts as with a file, however long their
# logged lines are.
set -eu
export GOCACHE="$PWD/go-cache" GOTOOLCHAIN=local
worker="$PWD/worker"
(cd "$(dirname "$0")/.." && go build -buildvcs=false -o "$worker" ./test/worker)

run_workers() {
  for number in 1 2 3 4; do "$worker" "$number" "$1" & done
  wait
}

# The rows are sorted, since the order in which tests begin is up to the scheduler.
verdicts() {
  status=0
  "$PROGRAM" "$1" > output || status=$?
  echo "exit code $status"
  sed '/^== /,$d' output | sort
}

for size in 4000 5000 10000 70000; do
  : > file
  run_workers "$size" >> file
  verdicts file > expected
  grep -qx 'exit code 1' expected
  grep -qx '200 tests: 180 passed, 20 failed' expected

  # Small reads keep the pipe full.
  run_workers "$size" | dd bs=128 of=piped 2> /dev/null
  verdicts piped > actual
  diff expected actual
done
