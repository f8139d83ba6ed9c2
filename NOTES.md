# Notes

## Open questions about the spec
None.

## Rules that must always hold
1. A test is never reported as passed without a finishing marker of its own.
2. Every line of the report comes out exactly once, byte for byte. The exception is an excerpt
   (`--failures` or `--test`), which leaves lines out on request and shows none twice.
3. If several tests could have written a line, all of them are named.
4. A successful retry never erases the earlier failure.
5. Every test that a crash left unfinished is named.
6. On a sequential run, the transcripts and outcomes are the old reader's, unless a line begins with
   a byte order mark, which only this reader passes over. There's one other exception: a subtest
   starts while an outer test is open, but its own parent's start was lost. The old reader wrongly has
   the outer test interrupted there.
7. A report with a line that may hide a marker, or that lacks a start, never exits with 0 or 3, except
   under `--compare`, and every such line is named.
8. Once a worker has moved on, the attempts known to be on it own no later line, and a test that it
   left unfinished is never plainly passed.
9. An excerpt shows every line that a chosen attempt could have written, once, byte for byte, and
   names all the possible owners of each line that it shows.
10. `--failures` leaves a line out only if it has possible owners, they all passed or were skipped,
    and it isn't a crash, a line that may hide a marker or one that lacks a start.
11. An excerpt has the same verdicts and exit code as the full text.
12. A known failure, which is a test that `--known` covers and whose verdict is "failed", is still
    reported as failed, and a run that has one never exits with 0.
13. A crash, an attempt that's still open when the report ends, an interrupted test, or a failed test
    that no `--known` covers makes the exit code 1, except under `--compare`.
14. However long their logged lines, workers that share a pipe get the same verdicts as with a file.

## Other rules
- The format is the one that legacy/ writes.
- Nothing marks a piece of a long logged line as continued, so the reader takes each as a line. A
  piece's indent goes by its own text. It's less than its test's only if that leaves no room, about
  a thousand subtests deep.
- A test doesn't write while one of its subtests runs. The subtest runs on its parent's worker, and
  the parent waits.
- One test runs twice at once only if both starts name their workers, and the workers differ.
  Otherwise a second start means that the first attempt is over, and it counts as interrupted.
- Tests that share a name, as in two packages, are one test. If both fail, one retry that passes makes
  them "passed on retry".
- Only its start shows a test's worker, and not a tag on its subtest or on a message that only it
  could have written. So if an untagged test dies in a named worker's crash, it's a possible owner of
  later lines, even where the old reader is right that it's over.
- A crash line that names no worker is the whole runner's, and interrupts every open test.
- A crash line is no message, so it doesn't get the owners of an earlier crash line, and doesn't end
  that one's trace. Nor does a line that only may hide a marker.
- A marker or a tag that a test prints directly is taken as real. An untagged marker can finish a
  test whose start has a tag.
- A retry on one worker doesn't replace an attempt that's still open on another, since that attempt
  may yet fail. The test is "interrupted".
- Successful retries and known failures share an exit code, so CI can choose whether they fail the
  build.
- A run whose only failures are known exits with 4, and not 3, if a line may hide a marker or lacks a
  start (rule 7).
- A report needs no first or last line, so one that's cut between tests, at either end, can exit with 0.
- Any start of a name with a `/` is a subtest's, even a `RETRY`. A line lacks no start if several open
  attempts fit it, or if the one that fits began before a crash of the line's worker.
- The cost of many tests that are open at once, which README.md gives, is accepted.
- A marker has to begin its line, after any byte order mark, tag and indent. It's a message if it's
  indented further than its name's depth, or if it's a finishing marker with no duration.
- A finishing marker that fits no open attempt, or several, finishes none of them. Nor does it finish
  one that began before a crash of the marker's worker. It's listed as an attempt of its own, an
  "unmatched marker". The attempts that it fits may be over, so from then on their parents can own
  messages too.
- Once another subtest of the same parent starts, an earlier one may be over without a marker. It
  stays a possible owner, but no longer keeps its parent from being one too.
- A subtest belongs to a parent only if just one open attempt could have started it. It takes that
  parent's worker if it names none, but a parent never takes its subtest's.
- An attempt that its worker moved on from is over like any other: a later crash doesn't list it, a
  late result is an unmatched marker, and a later retry can make up for it. If the worker starts the
  same test, the attempt was "started again" instead, and its subtests end with their parent.
- When a test ends, the open subtests that belong to it are interrupted. A parent's result is its own
  marker's, whatever its subtests did.
- A failed or interrupted test only becomes "passed on retry" by a retry of it, or of a parent that
  runs it again. The retry has to pass, and every attempt that went wrong has to be over by its
  marker. A plain second run that passes, or a retry that's skipped, changes nothing.
- If several attempts went wrong and no retry made up for them, the one that began last decides
  between "failed" and "interrupted".
- A retry that passes is "passed on retry" even if the report has lost the attempt before it.
- If a named worker crashes, a test whose worker is unknown stays open. It's listed under that crash
  unless it goes on to finish.
- A run is sequential if each test ends before an unrelated one starts, by its marker or by a crash
  that's known to be its worker's, and no other worker writes in the meantime. If it just goes
  silent, the old reader takes it to be over at the next unrelated start. This one keeps it as a
  possible owner until its parent ends, it's started again, or its worker is known to have crashed
  or moved on.
- The text output keeps a line's bytes, including color codes, and adds a newline to a last line that
  has none. Headings replace a name's control characters, and both outputs replace its invalid UTF-8.
- `--test` and `--known` compare NAME with a name's bytes in the report, and not with what a heading
  shows. The next argument is the NAME even if it begins with a dash, and a `/` at its end is part of
  it.
- A `--test` that chooses nothing is an error even if `--failures` or another `--test` chooses
  something.
