// Directions on either side of north average to north, proved of a whole area's fabric. The lemmas
// come last.
import ./fabric { Fabric, Outcrop, average, of_area, of_layer, of_outcrop }
import ./layer { Bearing, Layer, Pole, Slope, cosine, sine }

// Whether one outcrop's readings are the other's mirrored across north, in any order.
spec fn are_twins(one: Outcrop, other: Outcrop) -> Bool {
  is_permutation(
    other.layers.map(it => it.standard()),
    one.layers.map(it => Layer { ..it, direction: (360 - it.direction) % 360 }.standard()),
  )
}

// An area in which each outcrop has a twin, which may be itself, leans neither east nor west.
pub proof fn mirrored_outcrops_cancel(outcrops: [Outcrop], twins: [Outcrop]) {
  require outcrops.size > 0, twins.size == outcrops.size, is_permutation(twins, outcrops)
  require every i in 0..outcrops.size { are_twins(outcrops[i], twins[i]) }
  claim of_area(outcrops).ne == 0 and of_area(outcrops).ed == 0

  spec parts = outcrops.map(of_outcrop)
  prove every i in 0..outcrops.size {
    of_outcrop(twins[i]) == mirrored(of_outcrop(outcrops[i]))
  } by {
    twins_have_mirrored_fabrics(outcrops[i], twins[i])
  }

  average_of_mirrored(parts, twins.map(of_outcrop), parts)
}

// That alone would allow a mean to the south, or a line running east and west. But layers that all
// dip within 45° of north have their poles on the south side, and no more of them east and west.
pub proof fn northward_layers_average_northward(outcrops: [Outcrop]) {
  require outcrops.size > 0
  require every outcrop in outcrops {
    every it in outcrop.layers { it.direction <= 45 or it.direction >= 315 }
  }

  claim is_northward(of_area(outcrops))

  prove every outcrop in outcrops { is_northward(of_outcrop(outcrop)) } by {
    prove every it in outcrop.layers { is_northward(of_layer(it)) } by { layer_is_northward(it) }
    average_stays_northward(outcrop.layers.map(of_layer))
  }

  // What holds within each outcrop then holds across them.
  average_stays_northward(outcrops.map(of_outcrop))
}

spec fn is_northward(it: Fabric) -> Bool { it.nd <= 0 and it.ee <= it.nn }

spec fn mirrored(it: Fabric) -> Fabric { Fabric { ..it, ne: -it.ne, ed: -it.ed } }

proof fn twins_have_mirrored_fabrics(one: Outcrop, other: Outcrop) {
  require are_twins(one, other)
  claim of_outcrop(other) == mirrored(of_outcrop(one))

  spec seen = other.layers.map(it => it.standard())
  spec images =
    one.layers.map(it => Layer { ..it, direction: (360 - it.direction) % 360 }.standard())
  prove every i, it in one.layers { of_layer(images[i]) == mirrored(of_layer(it)) } by {
    fabrics_mirror_across_north(it.dip, it.direction)
  }

  prove identical(seen.map(of_layer), other.layers.map(of_layer))
  permutation_map(seen, images, of_layer)
  average_of_mirrored(one.layers.map(of_layer), images.map(of_layer), other.layers.map(of_layer))
}

// Two layers that lean equally to either side of north differ only in their lean east or west.
proof fn fabrics_mirror_across_north(dip: Slope, offset: Bearing) {
  spec east = of_layer(Layer { dip, direction: offset })
  spec west = of_layer(Layer { dip, direction: (360 - offset) % 360 })
  claim west == Fabric { ..east, ne: -east.ne, ed: -east.ed }

  spec one = Layer { dip, direction: offset }
  spec other = Layer { dip, direction: (360 - offset) % 360 }
  if dip < 90 { poles_mirror_across_north(dip, offset) }

  // A vertical layer's pole may be the far end of the mirrored line, which has the same fabric.
  prove are_mirrored(one.pole(), other.pole())
  mirrored_poles_mirror_fabrics(one, other)
}

spec fn are_mirrored(a: Pole, b: Pole) -> Bool {
  b == Pole { ..a, east: -a.east } or b == Pole { ..a, north: -a.north, down: -a.down }
}

proof fn mirrored_poles_mirror_fabrics(one: Layer, other: Layer) {
  require are_mirrored(one.pole(), other.pole())

  spec first = of_layer(one)
  claim of_layer(other) == Fabric { ..first, ne: -first.ne, ed: -first.ed }
}

proof fn poles_mirror_across_north(dip: Slope, offset: Bearing) {
  require dip < 90

  spec east = Layer { dip, direction: offset }.pole()
  spec west = Layer { dip, direction: (360 - offset) % 360 }.pole()
  claim east.north == west.north and east.east == -west.east and east.down == west.down
}

proof fn average_of_mirrored(parts: [Fabric], images: [Fabric], reordered: [Fabric]) {
  require parts.size > 0, images.size == parts.size, reordered.size == parts.size
  require every i in 0..parts.size { images[i] == mirrored(parts[i]) }
  require is_permutation(reordered, images)
  claim average(reordered) == mirrored(average(parts))

  sums_mirror(parts, images)
  permutation_sum(reordered, images, it => it.nn)
  permutation_sum(reordered, images, it => it.ee)
  permutation_sum(reordered, images, it => it.dd)
  permutation_sum(reordered, images, it => it.nd)

  // The two entries that change sign have to round alike.
  rounding_is_symmetric(parts.sum(it => it.ne), reordered.sum(it => it.ne), parts.size)
  rounding_is_symmetric(parts.sum(it => it.ed), reordered.sum(it => it.ed), parts.size)
}

// Division rounds toward zero. Rounding down would tip every area a little to one side.
proof fn rounding_is_symmetric(total: Int, opposite: Int, count: Int) {
  require count > 0, opposite == -total
  claim opposite / count == -(total / count)
}

proof fn sums_mirror(parts: [Fabric], images: [Fabric]) {
  require images.size == parts.size, every i in 0..parts.size { images[i] == mirrored(parts[i]) }
  claim images.sum(it => it.nn) == parts.sum(it => it.nn)
    and images.sum(it => it.ee) == parts.sum(it => it.ee)
    and images.sum(it => it.dd) == parts.sum(it => it.dd)
    and images.sum(it => it.nd) == parts.sum(it => it.nd)
    and images.sum(it => it.ne) == -parts.sum(it => it.ne)
    and images.sum(it => it.ed) == -parts.sum(it => it.ed)

  if parts.size > 0 { sums_mirror(parts[1..], images[1..]) }
}

proof fn layer_is_northward(measured: Layer) {
  require measured.direction <= 45 or measured.direction >= 315
  claim is_northward(of_layer(measured))

  pole_of_northward_layer(measured)
}

// A vertical layer's pole may be at either end of its line.
proof fn pole_of_northward_layer(measured: Layer) {
  require measured.direction <= 45 or measured.direction >= 315

  spec pole = measured.pole()
  claim pole.east.abs() <= pole.north.abs()
  claim pole.down == 0 or (pole.north <= 0 and pole.down > 0)

  spec direction = measured.standard().direction
  prove sine(direction).abs() <= cosine(direction).abs()
}

proof fn average_stays_northward(parts: [Fabric]) {
  require parts.size > 0, every part in parts { is_northward(part) }
  claim is_northward(average(parts))

  sum_le(parts, part => part.ee, part => part.nn)
}
