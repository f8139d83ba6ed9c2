# Notes
The words here, such as "attempt", "owner" and "gap", are explained in README.md.

## Open questions about the spec
None.

## Rules that must always hold
1. A test is never reported as passed without a finishing marker of its own.
2. Every line of the report comes out exactly once, byte for byte. Only an excerpt leaves lines out,
   and it still has the full text's verdicts and exit code, and every line that a chosen attempt could
   have written. `--failures` leaves a line out only if it has owners, they all passed or were
   skipped, and it's neither a crash nor a gap.
3. If several tests could have written a line that's shown, all of them are named.
4. A successful retry never erases the earlier failure.
5. Every test that a crash left unfinished is named.
6. On a sequential run, the transcripts and outcomes are the old reader's, unless a line begins with
   a byte order mark, which only this reader passes over. There's one other exception: a subtest
   starts while an outer test is open, but its own parent's start was lost. The old reader wrongly has
   the outer test interrupted there.
7. Except under `--compare`, the exit code never hides trouble. A crash, an attempt that's still open
   when the report ends, an interrupted test, or a failed test that no `--known` covers makes it 1.
   Otherwise a gap makes it 4. Failing that, a known failure or a successful retry makes it 3, so that
   CI can choose whether they fail the build. Whatever the code, every gap is named, and a known
   failure is still reported as failed.
8. Once a worker has moved on, the attempts known to be on it own no later line, and a test that it
   left unfinished is never plainly passed.
9. However long their logged lines, workers that share a pipe get the same verdicts as with a file.

## Other rules
### Lines and markers
- A marker has to begin its line, after any byte order mark, tag and indent. It's a message if it's
  indented further than its name's depth, or if it's a finishing marker with no duration.
- Nothing marks a piece of a long logged line as continued, so the reader takes each as a line. A
  piece's indent goes by its own text. It's less than its test's only if that leaves no room, about
  a thousand subtests deep.
- An untagged marker can finish a test whose start has a tag.
- A finishing marker that fits no open attempt, or several, finishes none of them. Nor does it finish
  one that began before a crash of the marker's worker. It's listed as an attempt of its own, an
  "unmatched marker", but it lacks a start only if it fits none.

### Workers and subtests
- One test runs twice at once only if both starts name their workers, and the workers differ.
  Otherwise a second start means that the first attempt is over, and it counts as interrupted.
- Any start of a name with a `/` is a subtest's, even a `RETRY`. It belongs to a parent only if just
  one open attempt could have started it, and lacks a start only if none could. It takes that parent's
  worker if it names none.
- Only its start shows a test's worker, and not a tag on its subtest or on a message that only it
  could have written. So if an untagged test dies in a named worker's crash, it's an owner of later
  lines, even where the old reader is right that it's over.
- A parent waits while its subtest runs, unless the subtest may be over. That's so once an unmatched
  marker has fitted it, or another subtest of the same parent has started. From then on, both can own
  messages.
- When a test ends, the open subtests that belong to it are interrupted. A parent's result is its own
  marker's, whatever its subtests did.
- An attempt that its worker moved on from is over like any other: a later crash doesn't list it, a
  late result is an unmatched marker, and a later retry can make up for it. If the worker starts the
  same test, the attempt was "started again" instead, and its subtests end with their parent.
- For rule 6, a run is sequential if each test ends before an unrelated one starts, by its marker or by
  a crash that's known to be its worker's, and no other worker writes in the meantime. If a test just
  goes silent, the old reader takes it to be over at the next unrelated start. This one keeps it as an
  owner until its parent ends, it's started again, or its worker is known to have crashed or moved on.

### Crashes
- If a named worker crashes, a test whose worker is unknown stays open. It's listed under that crash
  unless it goes on to finish.
- A crash line is no message, so it doesn't get the owners of an earlier crash line. It doesn't end
  that one's trace, and nor does a line that only may hide a marker.

### Verdicts
- A failed or interrupted test only becomes "passed on retry" by a retry of it, or of a parent that
  runs it again. The retry has to pass, and every attempt that went wrong has to be over by its
  marker. So a test is "interrupted" if an attempt stays open on one worker while a retry passes on
  another. A plain second run that passes, or a retry that's skipped, changes nothing.
- If several attempts went wrong and no retry made up for them, the one that began last decides
  between "failed" and "interrupted".
- A retry that passes is "passed on retry" even if the report has lost the attempt before it.

### Output and options
- The text output keeps a line's bytes, including color codes, and adds a newline to a last line that
  has none. Headings replace a name's control characters, and both outputs replace its invalid UTF-8.
- `--test` and `--known` compare NAME with a name's bytes in the report, and not with what a heading
  shows. The next argument is the NAME even if it begins with a dash, and a `/` at its end is part of
  it.
- A `--test` that chooses nothing is an error even if `--failures` or another `--test` chooses
  something.
