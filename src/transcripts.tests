import ./report
import ./tracker

test "transcripts come first, and a shared line is in none of them" {
  history = tracker.track(report.parse("""
    banner
    [w1] === RUN   A
    [w2] === RUN   B
    shared
    [w1] own
    shared
    [w3] === RUN   C
    [w4] idle
    """))
  expect sections(history) == [
    Section { owners: [0], lines: [1, 4], elsewhere: [3, 5] },
    Section { owners: [1], lines: [2], elsewhere: [3, 5] },
    Section { owners: [2], lines: [6] },
    Section { owners: [0, 1], lines: [3, 5] },
    Section { owners: [], lines: [0, 7] },
  ]
}

test "a shared line is possible for each of its owners" {
  history = tracker.track(report.parse("[w1] === RUN   A\n[w2] === RUN   B\nshared\n[w1] own\n"))
  expect possible_lines(history) == [[0, 2, 3], [1, 2]]
  expect lines_by_attempt(history) == [
    AttemptLines { certain: [0, 3], uncertain: [2] },
    AttemptLines { certain: [1], uncertain: [2] },
  ]
}
