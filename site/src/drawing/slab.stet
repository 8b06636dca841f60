// A slab of layered rock in three dimensions, tilted and bent to fit the readings.
import ../rules/vector { Vector }

// How many flat strips stand for the curve.
pub const strips = 40

pub const beds = 4

const width = 2.2
const length = 1.5
const bed_thickness = 0.09

// The ribs run across the slab. Each is a point on its inner surface, and the way out from there.
pub data Slab { axis: Vector, ribs: List<Rib> }
pub data Rib { at: Vector, outward: Vector }

pub fn tilted(pole: Vector) -> Slab {
  (strike, _) = pole.crosswise()
  bent(strike, roll_of(pole, strike), roll_of(pole, strike))
}

// The same dips fit an arch and a trough. They just come in the opposite order. A fold that's known
// to be upright bends through the level, however steep its limbs are.
pub fn folded(axis: Vector, poles: [Vector], is_arch: Bool, is_upright: Bool = false) -> Slab {
  rolls = poles.map(pole => roll_of(pole, axis)).sorted()
  (from, to) = if is_upright { (rolls[0], rolls[rolls.size - 1]) } else { limbs(rolls) }
  if is_arch { bent(axis, from, to) } else { bent(axis, to, from) }
}

// How far round the axis a layer is from the crest, from -90° to 90°.
fn roll_of(pole: Vector, axis: Vector) -> F64 {
  (level, steep) = axis.crosswise()
  inward = pole.facing(steep)
  (-inward.dot(level)).atan2(inward.dot(steep)).to_degrees()
}

// The two ends of the arc, which are on either side of its widest gap. Layers are seldom
// overturned, so the gap that takes in the vertical counts four times over.
fn limbs(rolls: [F64]) -> (F64, F64) {
  sorted = rolls.sorted()
  var ends = (sorted[0], sorted[sorted.size - 1])
  var widest = 4.0 * (180.0 - (ends.1 - ends.0))
  for i in 1..sorted.size {
    if sorted[i] - sorted[i - 1] <= widest { continue }
    widest = sorted[i] - sorted[i - 1]
    ends = (sorted[i], sorted[i - 1] + 180.0)
  }

  ends
}

fn bent(axis: Vector, from: F64, to: F64) -> Slab {
  (level, steep) = axis.crosswise()
  to_outside = if from <= to { -90.0 } else { 90.0 }
  var ribs = List<Rib>(), at = vector.zero, total = vector.zero
  for i in 0..=strips {
    roll = from + (to - from) * bend(F64(i))
    ribs.push(Rib { at, outward: level.turned(steep, roll + to_outside) })
    total = total.plus(at)
    onward = level.turned(steep, from + (to - from) * bend(F64(i) + 0.5))
    at = at.plus(onward.times(width / F64(strips)))
  }

  to_middle = total.times(-1.0 / F64(ribs.size))
  Slab { axis, ribs: ribs.map(rib => Rib { ..rib, at: rib.at.plus(to_middle) }) }
}

// How much of the bending is done by this strip, from 0 to 1. Most of it is at the hinge.
fn bend(strip: F64) -> F64 {
  along = (strip / F64(strips) * 1.6 - 0.3).clamp(0.0, 1.0)
  along * along * (3.0 - 2.0 * along)
}

// `bed` counts outward from the inner surface, and `end` is from -1 to 1 along the axis.
pub fn Slab.point(self, rib: Int, bed: Int, end: F64) -> Vector {
  Rib { at, outward } = @ribs[rib]
  at.plus(outward.times(F64(bed) * bed_thickness)).plus(@axis.times(end * length / 2.0))
}

// A point along the hinge, on whichever surface is uppermost.
pub fn Slab.hinge(self, end: F64) -> Vector {
  @point(strips / 2, if @ribs[strips / 2].outward.down < 0.0 { beds } else { 0 }, end)
}
