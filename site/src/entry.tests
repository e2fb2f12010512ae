test "a depth is read to a tenth, and can't be more than the wall" {
  expect ["1.5", " 1,5 ", "0", "9.5"].map(text => read_depth(text, 9.5).units) == [15, 15, 0, 95]
  expect read_depth(each("", "deep", "-1", "9.6", "0.95", "1,500"), 9.5) fails Problem { .. }
}

fn typed(start: Str, length: Str) -> Entry { Entry { ..Entry.untouched(Joint()), start, length } }

test "a position has to be on the tape, and a length has to fit the ring" {
  ring = Ring { girth: 100 }
  expect typed(" 99", "100 ").arc(ring) == Arc { start: 99, length: 100 }
  expect typed(each("", "-1", "100", "1.5", "99999999999999999999"), "5").arc(ring) fails Problem {
    field: :start,
    ..,
  }

  expect typed("0", each("", "0", "101")).arc(ring) fails Problem { field: :length, .. }
}

test "every depth reads as it's typed, with a point or a comma" {
  for tenths in 0..=1000 {
    for mark in [".", ","] {
      expect read_depth("{tenths / 10}{mark}{tenths % 10}", 100.0).units == tenths
    }
  }
}

fn sized(diameter: Str, wall: Str) -> Entry { Entry { name: "", diameter, wall } }

test "a pipe's size is read exactly or refused, and never guessed" {
  expect sized("20", " 1").pipe() == Pipe { diameter: 20.0, wall: 1.0 }
  expect sized("3000", "100,0").pipe() == Pipe { diameter: 3000.0, wall: 100.0 }
  for diameter in ["", "wide", "19.9", "3000.1", "-300", "323.95", "1,200", "1.200", "12in"] {
    expect sized(diameter, "9.5").pipe() fails Problem { field: :diameter, .. }
  }

  for wall in ["", "thick", "0.9", "100.1", "-9.5", "9.53", "3/8"] {
    expect sized("323.9", wall).pipe() fails Problem { field: :wall, .. }
  }
}
