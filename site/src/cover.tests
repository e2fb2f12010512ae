import ./helpers { cover_of }

test "overlapping arcs count each millimeter once" {
  expect cover_of(100, [(10, 20), (20, 20), (12, 3), (10, 20)]).length() == 30
  expect cover_of(100, [(95, 10), (0, 10)]).length() == 15
  expect cover_of(100, []).length() == 0
}

expect cover_of(6, [(5, 2), (2, 1)]).loads(3) == [2, 1, 1, 1, 2, 2]
expect cover_of(6, [(5, 2), (2, 1)]).loads(6) == [3, 3, 3, 3, 3, 3]

test "arcs that touch are one run, even across the zero mark" {
  runs = cover_of(100, [(0, 5), (40, 5), (90, 10), (46, 1)]).runs()
  expect runs.map(run => (run.start, run.length)) == [(40, 5), (46, 1), (90, 15)]
}

test "a ring that's covered all round is one run" {
  expect cover_of(100, [(30, 60), (80, 60)]).runs() == [Arc { start: 30, length: 100 }]
}

test "the runs add up to the covered length" (spans: List<(u8, u8)>) {
  cover = cover_of(256, spans.map(((start, size)) => (Mm(start), Mm(size / 4 + 1))))
  expect cover.runs().sum(run => Int(run.length)) == cover.length()
}
