// A vertical layer is the same from either side.
import ./fabric { Outcrop, of_layer, of_outcrop }
import ./layer { Bearing, Layer }
import ./verdict { judge }
import ./weight_proofs { only_averages_count }

pub proof fn vertical_layer_has_one_pole(direction: Bearing) {
  spec one_side = Layer { dip: 90, direction }
  spec other_side = Layer { dip: 90, direction: (direction + 180) % 360 }
  claim one_side.pole() == other_side.pole()
}

// Any number of vertical layers can be measured from their other side, and the verdict is the same.
pub proof fn verdict_is_the_same_from_either_side(a: [Outcrop], b: [Outcrop]) {
  require a.size == b.size, every i in 0..a.size { differ_only_in_side(a[i].layers, b[i].layers) }
  claim identical(judge(a), judge(b))

  prove every i in 0..a.size { of_outcrop(a[i]) == of_outcrop(b[i]) } by {
    prove identical(a[i].layers.map(of_layer), b[i].layers.map(of_layer))
  }

  only_averages_count(a, b)
}

spec fn differ_only_in_side(a: [Layer], b: [Layer]) -> Bool {
  a.size == b.size and every i in 0..a.size {
    a[i] == b[i]
      or (a[i].dip == 90 and b[i].dip == 90 and (a[i].direction - b[i].direction).abs() == 180)
  }
}
