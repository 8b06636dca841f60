import ../rules/layer { Layer }
import ../rules/names { key_of }
import ../rules/position { Position }

fn written(eastings: [Int], mean: Layer, zoom: F64) -> Text {
  sites = eastings.map(easting => {
    Site {
      key: key_of("At {easting}"),
      name: "At {easting}",
      position: Position { easting, northing: 0 },
      mean,
      is_stray: false,
    }
  })

  labels_of(sites, chart.frame_of(sites.map(it => it.position)), zoom, 12.0)
    .map(it => it.text)
    .join(", ")
}

test "a lone outcrop has its dip and its name, whichever way it dips" {
  for direction in 0..360 {
    expect written([0], Layer { dip: 45, direction }, 1.0) == "45, At 0"
  }

  expect written([0], Layer { dip: each(0, 90), direction: 0 }, 1.0) == "At 0"
}

// A huddle has room for one dip above it, and for a name on each of its other three sides.
test "labels that would overlap are left out until she zooms in" {
  (eastings, mean) = ([0, 500, 501, 502, 503, 1000], Layer { dip: 45, direction: 0 })
  expect written(eastings, mean, 1.0) == "45, 45, 45, At 0, At 500, At 501, At 502, At 1000"
  expect written(eastings, mean, 256.0)
    == "45, ".repeat(6) + "At 0, At 500, At 501, At 502, At 503, At 1000"
}
