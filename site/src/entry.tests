test "a depth is read to a tenth, and can't be more than the wall" {
  expect ["1.5", " 1,5 ", "0", "9.5"].map(text => read_depth(text, 9.5).units) == [15, 15, 0, 95]
  expect read_depth(each("", "deep", "-1", "9.6", "0.95", "1,500"), 9.5) fails Problem { .. }
}

fn typed(start: Str, length: Str) -> Entry { Entry { ..Entry.untouched(Joint()), start, length } }

test "a position has to be on the tape, and a length has to fit the ring" {
  ring = Ring { girth: 100 }
  expect typed(" 99", "100 ").arc(ring) == Arc { start: 99, length: 100 }
  expect typed(each("", "-1", "100", "1.5", "99999999999999999999"), "5").arc(ring) fails Problem {
    field: :start,
    ..,
  }

  expect typed("0", each("", "0", "101")).arc(ring) fails Problem { field: :length, .. }
}
