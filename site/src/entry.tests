test "a depth is read to a tenth, and can't be more than the wall" {
  expect ["1.5", " 1,5 ", "0", "9.5"].map(text => read_depth(text, 9.5).units) == [15, 15, 0, 95]
  expect read_depth(each("", "deep", "-1", "9.6", "0.95", "1,500"), 9.5) fails Problem { .. }
}
