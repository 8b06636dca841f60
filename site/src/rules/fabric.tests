import ./helpers { outcrop_of }

test "nine readings at one outcrop weigh the same as one at another" {
  flat = outcrop_of(List.filled(9, Layer { dip: 0, direction: 0 }))
  upright = outcrop_of([Layer { dip: 90, direction: 90 }])
  expect of_area([flat, upright]) == Fabric { nn: 0, ee: 500_000, dd: 500_000, ne: 0, nd: 0, ed: 0 }
}

test "agreement is the squared cosine of the angle between two layers" (a: Layer, b: Layer) {
  (dip_a, dip_b) = (F64(a.dip).to_radians(), F64(b.dip).to_radians())
  turned = F64(a.direction - b.direction).to_radians()
  cosine = dip_a.cos() * dip_b.cos() + dip_a.sin() * dip_b.sin() * turned.cos()
  expect (F64(agreement(of_layer(a), of_layer(b))) / 1e12).is_near(cosine * cosine, 2e-5)
}

// The claims about close layers share this limit with the code.
expect (F64(within_20_degrees) / 1e12).sqrt().acos().to_degrees().is_near(20.0, 0.005)

test "the limit for a tight cluster takes in 20°, and not 21°" {
  for dip in 0..70 {
    for direction in 0..360 by 7 {
      first = of_layer(Layer { dip, direction })
      expect agreement(first, of_layer(Layer { dip: dip + 20, direction })) >= within_20_degrees
      expect agreement(first, of_layer(Layer { dip: dip + 21, direction })) < within_20_degrees
    }
  }
}
