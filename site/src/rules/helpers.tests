// Rocks whose structure is known, for the tests to measure.
import time { Date }
import ./fabric { Outcrop }
import ./layer { Layer }
import ./reading { Reading }
import ./vector { Vector }

// One outcrop for each (dip, direction).
pub fn outcrops_of(angles: [(Int, Int)]) -> List<Outcrop> {
  angles.map(((dip, direction)) => measured_once(Layer { dip, direction }))
}

pub fn outcrop_of(layers: [Layer]) -> Outcrop { Outcrop { key: "crag", name: "Crag", layers } }

pub fn measured_once(measured: Layer) -> Outcrop { outcrop_of([measured]) }

// The pole of the layer that is `roll` degrees round a fold from its crest.
pub fn pole_on_fold(axis: Vector, roll: F64) -> Vector {
  (level, steep) = axis.crosswise()
  steep.turned(level, roll)
}

pub fn june(day: Int) -> Date { Date.of(2026, 6, day) else panic("June has no such day") }

pub fn taken(day: Int, outcrop: Str, dip: Int, direction: Int) -> Reading {
  Reading { day: june(day), outcrop, layer: Layer { dip, direction } }
}
