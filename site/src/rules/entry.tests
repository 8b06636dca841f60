import ./helpers { june, taken }

fn typed(dip: Str, bearing: Str, notation: Notation = :dip_direction) -> Layer {
  Entry { day: none, dip, bearing }.layer(notation)
}

expect typed("35", "090") == Layer { dip: 35, direction: 90 }
expect typed(" 34,6° ", "360") == Layer { dip: 35, direction: 0 }
expect typed("90", "359.7") == Layer { dip: 90, direction: 0 }
expect typed("35", "300", notation: :strike) == Layer { dip: 35, direction: 30 }
expect typed("0", "") == Layer { dip: 0, direction: 0 }
expect typed(each("", "90.1", "-1", "steep", "NaN", "inf"), "10") fails Mistake { field: :dip, .. }
expect typed("1", each("", "361", "-5", "north")) fails Mistake { field: :bearing, .. }

test "a reading needs an outcrop, and a date that has come" {
  good = Entry { day: june(2), outcrop: " Crag ", dip: "35", bearing: "90" }
  expect good.reading(:dip_direction, june(2)) == taken(2, "Crag", 35, 90)
  expect good.reading(:dip_direction, june(1)) fails Mistake { field: :day, .. }
  undated = Entry { ..good, day: each(none, Date.of(26, 6, 1), Date.of(202, 6, 1)) }
  expect undated.reading(:dip_direction, june(2)) fails Mistake { field: :day, .. }
  unnamed = Entry { ..good, outcrop: each(" ", "\u{200b}") }
  expect unnamed.reading(:dip_direction, june(2)) fails Mistake { field: :outcrop, .. }
}

test "a reading that's opened and saved again is unchanged" (measured: Layer, notation: Notation) {
  reading = taken(1, "Crag", measured.dip, measured.direction)
  expect Entry.of(reading, notation).reading(notation, june(1)) == reading
}

fn easting_of(text: Str) -> Int? {
  Coordinates { easting: text, northing: "0" }.position()?.easting
}

expect easting_of(each("1200", " 1200.4 ", "1199.5", "1200,4", "1,200", "+1,200.4")) == 1200
expect easting_of(each("-350", "−350", "-349.5", "-350,40")) == -350
expect easting_of(each("512345,678", "512,345.678")) == 512_346
expect easting_of(each("0", "-0.4", "0,123")) == 0
expect easting_of(each("99,999,999", "99999999.4")) == 99_999_999
expect easting_of("-99999999") == -99_999_999

expect easting_of(
  each("100,000,000", "99999999.5", "-100000000", "1e300", "NaN", "inf", "56°N", "1,20,000", ",")
) fails Mistake { field: :easting, .. }

test "half a position is refused, and a blank one is no position" {
  expect Coordinates { easting: "5", northing: " " }.position() fails Mistake {
    field: :northing,
    ..,
  }

  expect Coordinates { northing: "5" }.position() fails Mistake { field: :easting, .. }
  expect Coordinates { easting: " " }.position() is none
}

test "a position that's shown and saved again is unchanged" (known: Position?) {
  expect Coordinates.of(known).position() == known
}
