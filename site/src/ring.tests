const small = Ring { girth: 100 }
const over_zero = Arc { start: 95, length: 10 }

test "an arc runs on past the zero mark" {
  expect [94, 95, 99, 0, 4, 5].map(place => small.covers(over_zero, place))
    == [false, true, true, true, true, false]
  expect small.end(over_zero) == 5
  expect small.end(Arc { start: 90, length: 10 }) == 100
}

test "arcs that only touch don't overlap" {
  expect small.overlap(over_zero, Arc { start: 4, length: 1 })
  expect not small.overlap(over_zero, Arc { start: 5, length: 90 })
}

test "widening stops at the whole ring" {
  expect small.widened(Arc { start: 2, length: 6 }, 5, 3) == Arc { start: 97, length: 14 }
  expect small.widened(over_zero, 500, 500).length == 100
}

expect small.reread(over_zero, 96) == Arc { start: 99, length: 10 }
