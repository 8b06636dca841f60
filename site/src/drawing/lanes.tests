fn heights(nights: [(Int, Int)]) -> List<(F64, F64)> {
  placed = place(nights.map(((slope, bearing)) => some(Angles { bearing, slope })))
  placed.filter_map(it => it).map(mark => (mark.slope_height, mark.bearing_height))
}

expect marks([:too_few, :scatter]).all(mark => mark is none)
expect heights([(10, 100), (50, 60), (20, 90)]) == [(0.0, 1.0), (1.0, 0.0), (0.25, 0.75)]

test "crossing north, the horizontal or the vertical is a small step" {
  expect heights([(20, 358), (20, 2)]) == [(0.5, 0.375), (0.5, 0.625)]
  expect heights([(2, 220), (2, 44)]) == [(0.375, 0.375), (0.625, 0.625)]
  expect heights([(88, 270), (88, 90)]) == [(0.625, 0.5), (0.375, 0.5)]
}
