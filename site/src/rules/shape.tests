import ./layer { Layer }

fn mean_of(layers: [Layer]) -> Layer {
  shape_of(fabric.average(layers.map(fabric.of_layer))).most.direction.as_layer()
}

test "the shape is three eigenvectors at right angles, in order" (first: Layer, rest: List<Layer>) {
  whole = fabric.average((rest + [first]).map(fabric.of_layer))
  Shape { most, middle, least } = shape_of(whole)
  expect most.share >= middle.share >= least.share
  expect (most.share + middle.share + least.share).is_near(1.0, 2e-5)
  for (a, b) in [(most, middle), (middle, least), (least, most)] {
    expect a.direction.length().is_near(1.0, 1e-9)
    expect a.direction.dot(b.direction).is_near(0.0, 1e-9)
    expect coupling(whole, a.direction, b.direction).is_near(0.0, 1e-9)
  }
}

test "directions on either side of north average to north" {
  for dip in 1..=90 {
    for offset in 1..45 {
      mean = mean_of([Layer { dip, direction: offset }, Layer { dip, direction: 360 - offset }])
      expect mean.direction == 0
    }
  }
}

test "layers that lean to either side of vertical average to vertical" {
  for direction in 0..180 {
    sides = [Layer { dip: 87, direction }, Layer { dip: 87, direction: direction + 180 }]
    expect mean_of(sides) == Layer { dip: 90, direction }
  }
}

test "the mean of one layer is that layer" (measured: Layer) {
  expect mean_of([measured]) == measured.standard()
}
