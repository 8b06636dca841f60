import ../rules/layer { Layer }
import ../rules/vector { pole_of, toward }

expect limbs([60.0, -70.0, 10.0]) == (-70.0, 60.0)
expect limbs([60.0, 85.0, -85.0, -60.0]) == (60.0, 120.0)

test "a tilted slab lies in its layer" (measured: Layer) {
  pole = pole_of(measured)
  slab = tilted(pole)
  for rib in 0..=strips { expect slab.point(rib, 0, 1.0).dot(pole).is_near(0.0, 1e-9) }
}

test "a folded slab ends in the measured limbs, and an arch is highest in the middle" {
  is_arch = each(true, false)
  west = pole_of(Layer { dip: 60, direction: 270 })
  east = pole_of(Layer { dip: 30, direction: 90 })
  ribs = folded(toward(0.0, 0.0), [east, west], is_arch).ribs
  (western, middle, eastern) = (ribs[0], ribs[strips / 2], ribs[strips])
  expect western.at.east < eastern.at.east
  expect western.outward.angle_to(if is_arch { west } else { east }) < 0.001
  expect eastern.outward.angle_to(if is_arch { east } else { west }) < 0.001
  expect (middle.at.down < western.at.down) == is_arch
}
