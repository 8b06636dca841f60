import ./helpers { june, taken }

fn typed(dip: Str, bearing: Str, notation: Notation = :dip_direction) -> Layer {
  Entry { day: none, dip, bearing }.layer(notation)
}

expect typed("35", "090") == Layer { dip: 35, direction: 90 }
expect typed(" 34,6° ", "360") == Layer { dip: 35, direction: 0 }
expect typed("90", "359.7") == Layer { dip: 90, direction: 0 }
expect typed("35", "300", notation: :strike) == Layer { dip: 35, direction: 30 }
expect typed("0", "") == Layer { dip: 0, direction: 0 }
expect typed(each("", "90.1", "-1", "steep", "NaN", "inf"), "10") fails Mistake { field: :dip, .. }
expect typed("1", each("", "361", "-5", "north")) fails Mistake { field: :bearing, .. }

test "a reading needs an outcrop, and a date that has come" {
  good = Entry { day: june(2), outcrop: " Crag ", dip: "35", bearing: "90" }
  expect good.reading(:dip_direction, june(2)) == taken(2, "Crag", 35, 90)
  expect good.reading(:dip_direction, june(1)) fails Mistake { field: :day, .. }
  undated = Entry { ..good, day: each(none, Date.of(26, 6, 1), Date.of(202, 6, 1)) }
  expect undated.reading(:dip_direction, june(2)) fails Mistake { field: :day, .. }
  unnamed = Entry { ..good, outcrop: each(" ", "\u{200b}") }
  expect unnamed.reading(:dip_direction, june(2)) fails Mistake { field: :outcrop, .. }
}

test "a reading that's opened and saved again is unchanged" (measured: Layer, notation: Notation) {
  reading = taken(1, "Crag", measured.dip, measured.direction)
  expect Entry.of(reading, notation).reading(notation, june(1)) == reading
}
