fn easting_of(text: Str) -> Int? {
  Coordinates { easting: text, northing: "0" }.position()?.easting
}

expect easting_of(each("1200", " 1200.4 ", "1199.5", "1200,4", "1,200", "+1,200.4")) == 1200
expect easting_of(each("-350", "−350", "-349.5", "-350,40")) == -350
expect easting_of(each("512345,678", "512,345.678")) == 512_346
expect easting_of(each("0", "-0.4", "0,123")) == 0
expect easting_of(each("99,999,999", "99999999.4")) == 99_999_999
expect easting_of("-99999999") == -99_999_999

expect easting_of(
  each("100,000,000", "99999999.5", "-100000000", "1e300", "NaN", "inf", "56°N", "1,20,000", ",")
) fails Mistake { field: :easting, .. }

test "half a position is refused, and a blank one is no position" {
  expect Coordinates { easting: "5", northing: " " }.position() fails Mistake {
    field: :northing,
    ..,
  }

  expect Coordinates { northing: "5" }.position() fails Mistake { field: :easting, .. }
  expect Coordinates { easting: " " }.position() is none
}

test "a position that's shown and saved again is unchanged" (known: Position?) {
  expect Coordinates.of(known).position() == known
}
