expect tape_marks(1018) == [0, 100, 200, 300, 400, 500, 600, 700, 800, 900]
expect tape_marks(63) == [0, 10, 20, 30, 40, 50]

expect sector(Sweep { from: 0.25, turns: 0.25 }, 1.0, 2.0).starts_with("M2.00 ")

test "labels that crowd each other move apart, across the top too, and the rest stay" {
  placed = spread([0.999, 0.5, 1.001], 0.02)
  expect placed.map(angle => angle.to_fixed(3)) == ["0.990", "0.500", "0.010"]
  expect spread([], 0.02).is_empty()
}
