import ./helpers { taken }

test "an outcrop is the same however its name is typed, and keeps its first spelling" {
  found = by_outcrop([
    taken(1, "Gully 2", 10, 0),
    taken(1, "Gully 3", 20, 0),
    taken(2, " gully  2 ", 30, 0),
    taken(2, "GULLY2", 40, 0),
  ]).values()
  expect found.map(outcrop => outcrop.name) == ["Gully 2", "Gully 3"]
  expect found[0].layers.map(it => it.dip) == [10, 30, 40]
}
