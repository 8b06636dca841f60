expect toward(40.0, 20.0).as_line() == Line { plunge: 20, trend: 40 }
expect toward(40.0, -20.0).as_line() == Line { plunge: 20, trend: 220 }
expect toward(359.7, 20.0).as_line() == Line { plunge: 20, trend: 0 }
expect toward(220.0, 0.2).as_line() == Line { plunge: 0, trend: 40 }
expect toward(220.0, 89.8).as_line() == Line { plunge: 90, trend: 0 }

// An axis that tips through the horizontal has hardly moved, though its trend is reversed.
expect toward(40.0, 1.0).angle_to(toward(220.0, 1.0)).is_near(2.0, 1e-9)

test "every layer is read back from its pole" {
  for dip in 0..=90 {
    for direction in 0..360 {
      measured = Layer { dip, direction }
      expect pole_of(measured).as_layer() == measured.standard()
    }
  }
}

test "the crosswise directions of a pole are the layer's strike and dip" (measured: Layer) {
  pole = pole_of(measured)
  (level, steep) = pole.crosswise()
  expect level.down == 0.0
  expect steep.plunge().is_near(F64(measured.dip), 0.001)
  expect [pole.dot(level), pole.dot(steep), level.dot(steep)].all(dot => dot.is_near(0.0, 1e-9))
}
