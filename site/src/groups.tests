import ./helpers { arc, cover_of }

fn groups(spans: [(Mm, Mm)], gap: Mm) -> List<Arc> {
  flawed = cover_of(1000, spans)
  flawed.arcs.map(flaw => group_of(flawed, gap, flaw))
}

test "flaws merge at exactly the gap, and not a millimeter more" {
  expect groups([(100, 20), (130, 5)], 10) == [arc(100, 35), arc(100, 35)]
  expect groups([(100, 20), (131, 5)], 10) == [arc(100, 20), arc(131, 5)]
}

test "a chain merges across the zero mark, in whatever order it was recorded" {
  expect groups([(15, 5), (985, 10), (2, 5)], 10) == List.filled(3, arc(985, 35))
}

test "a flaw inside another doesn't shorten the group" {
  expect groups([(100, 50), (110, 5), (158, 2)], 10) == List.filled(3, arc(100, 60))
}

test "a chain that meets itself is the whole ring" {
  expect groups([(0, 495), (500, 495)], 5) == [arc(0, 1000), arc(500, 1000)]
  expect groups([(0, 495), (500, 494)], 5) == [arc(0, 994), arc(0, 994)]
}

test "a lone flaw is the whole ring if its two ends are within the gap, the long way round" {
  expect groups([(100, 5)], 995) == [arc(100, 1000)]
  expect groups([(100, 5)], 994) == [arc(100, 5)]
}
