#!/bin/sh
# Runs the built program on the sample, and on reports of a million lines.
set -eu
samples="$(dirname "$0")/../samples"

status=0
"$PROGRAM" "$samples/parallel.txt" > output || status=$?
test "$status" = 1
cmp output "$samples/parallel.expected.txt"

# Output that's lost mustn't look like a passing run.
if test -w /dev/full; then
  printf '=== RUN   A\n--- PASS: A (0.0s)\n' > passing
  for option in '' --json --compare --failures --test=A; do
    status=0
    "$PROGRAM" $option passing > /dev/full 2> errors || status=$?
    test "$status" = 2
  done
fi

# A name needn't be UTF-8, and is matched by its bytes.
printf '=== RUN   A\376\n--- PASS: A\376 (0.0s)\n=== RUN   A\377\n--- PASS: A\377 (0.0s)\n' > binary
"$PROGRAM" --test "$(printf 'A\377')" binary > output
test "$(grep -a -o '^[0-9] |' output | tr -d '\n')" = '3 |4 |'
LC_ALL=C sed 's/PASS/FAIL/' < binary > binary_failing
status=0
"$PROGRAM" --known "$(printf 'A\377')" binary_failing > output || status=$?
test "$status" = 1
test "$(grep -a -n 'known' output | cut -d : -f 1)" = 3

# Writes 100,000 passing tests of ten lines each, running on $1 workers.
generate() {
  awk -v workers="$1" 'BEGIN {
    for (round = 0; round < 100000 / workers; round++) {
      for (w = 1; w <= workers; w++) printf "[w%d] === RUN   Test%d_%d\n", w, round, w
      for (k = 0; k < 4; k++) {
        for (w = 1; w <= workers; w++) printf "[w%d]     logged %d\nprinted %d\n", w, k, k
      }
      for (w = 1; w <= workers; w++) printf "[w%d] --- PASS: Test%d_%d (0.01s)\n", w, round, w
    }
  }'
}

generate 16 > parallel
"$PROGRAM" < parallel > output
test "$(head -n 1 output)" = '100,000 tests: 100,000 passed'
grep '^ *[0-9]* | ' output | sort -n | cut -d '|' -f 2- | cut -c 2- | cmp - parallel

# A reader that stops early ends the program as it would any other, and not with a verdict's code.
{ "$PROGRAM" parallel || echo $? > status; } | head -n 1 > /dev/null
test "$(cat status)" = 141

"$PROGRAM" --json parallel > output
test "$(grep -o '"number":' output | wc -l)" -eq 1000000

# An excerpt leaves out a run that passed, and has each line of one in which every test failed.
test "$("$PROGRAM" --failures parallel | tail -n 1)" = 'Lines shown: 0 of 1,000,000'
test "$("$PROGRAM" --test Test7_1 parallel | tail -n 1)" = 'Lines shown: 70 of 1,000,000'
sed 's/PASS/FAIL/' parallel > failing
status=0
"$PROGRAM" --failures failing > output || status=$?
test "$status" = 1
test "$(tail -n 1 output)" = 'Lines shown: 1,000,000 of 1,000,000'
grep '^ *[0-9]* [|?] ' output | sort -n | cut -c 11- | cmp - failing
test "$(grep -c '^Lines .* may be from ' output)" = $((6250 * 15))

# With 10,000 known failures, one more failure still makes the run red.
sed 's/PASS\(: Test[0-9]*0_\)/FAIL\1/' parallel > broken
known=$(sed -n 's/.*FAIL: \([^ ]*\).*/--known=\1/p' broken)
status=0
"$PROGRAM" $known broken > output || status=$?
test "$status" = 3
test "$(head -n 1 output)" = '100,000 tests: 90,000 passed, 10,000 failed'
test "$(grep -c '^  failed .* \[known\]$' output)" = 10000
printf '=== RUN   New\n--- FAIL: New (0.01s)\n' >> broken
status=0
"$PROGRAM" --failures $known broken > output || status=$?
test "$status" = 1

# Half of the messages may hide a marker, and each is named.
sed 's/^printed/x!!! CRASH: /' parallel > hiding
status=0
"$PROGRAM" hiding > output || status=$?
test "$status" = 4
grep -n '^x' hiding | cut -d : -f 1 > expected
sed -n 's/^A marker may be hidden in lines \(.*\)\.$/\1/p' output | tr -d ' ' | tr , '\n' | cmp - expected

# Every start is lost, and each result is named.
grep -v '=== RUN' parallel > topless
status=0
"$PROGRAM" --failures topless > output || status=$?
test "$status" = 4
test "$(tail -n 1 output)" = 'Lines shown: 900,000 of 900,000'
test "$(grep '^A start may be missing before lines 129-144, ' output | tr , '\n' | wc -l)" -eq 6250

# One test in a hundred goes silent, which spoils no later transcript.
generate 16 | grep -v -e printed -e 'PASS: Test[0-9]*00_' > silent
status=0
"$PROGRAM" silent > output || status=$?
test "$status" = 1
test "$(head -n 1 output)" = '100,000 tests: 99,008 passed, 992 interrupted'
test "$(grep -c 'interrupted when its worker moved on' output)" = 992
test "$(grep -c '^== Uncertain' output)" = 0

# A crash's trace has a million lines, and each is kept.
{
  printf '[w1] === RUN   A\n[w2] === RUN   B\n[w2] !!! CRASH: panic\n'
  seq 1000000
  printf '[w1] --- PASS: A (0.01s)\n'
} > crashed
status=0
"$PROGRAM" --failures crashed > output || status=$?
test "$status" = 1
test "$(tail -n 1 output)" = 'Lines shown: 1,000,002 of 1,000,004'

generate 1 > sequential
test "$("$PROGRAM" --compare sequential)" = 'The readers agree.'
