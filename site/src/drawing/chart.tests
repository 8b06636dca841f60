test "every position is on the map, with north up and one scale both ways" (
  positions: List<Position>,
) {
  frame = frame_of(positions)
  for a in positions {
    at = frame.plot(a)
    expect at.x.abs() <= width / 2.0 - 29.0 and at.y.abs() <= height / 2.0 - 29.0

    first = frame.plot(positions[0])
    expect (at.x - first.x).is_near(F64(a.easting - positions[0].easting) * frame.scale, 0.001)
    expect (first.y - at.y).is_near(F64(a.northing - positions[0].northing) * frame.scale, 0.001)
  }
}

test "the scale bar is of a fair length at any zoom" (positions: List<Position>) {
  frame = frame_of(positions)
  for zoom in [1.0, 1.7, frame.most_zoom()] {
    expect 39.9 <= F64(frame.bar_metres(zoom)) * frame.scale * zoom <= 100.1
  }
}

expect symbol_size(19, 1.0) == 12.0
  and symbol_size(1000, 1.0) < 5.0
  and symbol_size(1000, 4.0) == 12.0

test "a hinge's arrows move along it to miss an outcrop, but stay on the map" {
  (middle, top) = (Point { x: 0.0, y: 0.0 }, Point { x: 0.0, y: -120.0 })
  expect clear_spot(middle, 0, [top]) == 0.0 and clear_spot(middle, 45, [middle]) == 30.0
  expect clear_spot(top, 0, [top]) == -30.0
}
