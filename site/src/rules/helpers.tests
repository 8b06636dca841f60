// Rocks whose structure is known, for the tests to measure.
import ./fabric { Outcrop }
import ./layer { Layer }
import ./vector { Vector }

// One outcrop for each (dip, direction).
pub fn outcrops_of(angles: [(Int, Int)]) -> List<Outcrop> {
  angles.map(((dip, direction)) => measured_once(Layer { dip, direction }))
}

pub fn measured_once(measured: Layer) -> Outcrop { Outcrop { name: "Crag", layers: [measured] } }

// The pole of the layer that is `roll` degrees round a fold from its crest.
pub fn pole_on_fold(axis: Vector, roll: F64) -> Vector {
  (level, steep) = axis.crosswise()
  steep.turned(level, roll)
}
