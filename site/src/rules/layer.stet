// The tilt of a rock layer. Its pole is worked out in whole millionths, and not in floats, so that
// the symmetries of the compass are exact and can be proved.
import json { Json }

pub const million = 1_000_000

// A number from -1 to 1.
pub type Millionths = Int where -million <= it <= million

// Whole degrees clockwise from north.
pub type Bearing = Int where 0 <= it < 360

// Whole degrees down from the horizontal.
pub type Slope = Int where 0 <= it <= 90

// A layer that slopes down by `dip`, toward `direction`.
pub data Layer { dip: Slope, direction: Bearing }
Layer is Json

// The line at right angles to a layer, pointing into the ground.
pub data Pole { north: Millionths, east: Millionths, down: Millionths }

const quarter_sines = List.filled_by(91, degrees => rounded_sine(degrees))

fn rounded_sine(degrees: Int) -> Int {
  (F64(degrees).to_radians().sin() * F64(million)).round().to_int_clamped(0, million)
}

pub fn sine(degrees: Bearing) -> Millionths {
  match degrees {
    0..=90 => quarter_sines[degrees]
    91..=180 => quarter_sines[180 - degrees]
    181..=270 => -quarter_sines[degrees - 180]
    else => -quarter_sines[360 - degrees]
  }
}

pub fn cosine(degrees: Bearing) -> Millionths { sine(turn(degrees, 90)) }

pub fn turn(from: Bearing, clockwise: Int) -> Bearing { (from + clockwise).floor_mod(360) }

pub fn times(a: Millionths, b: Millionths) -> Millionths { a * b / million }

// A vertical layer can be written in two ways, and a flat one in 360. This picks one of them.
pub fn Layer.standard(self) -> Layer {
  match @dip {
    0 => Layer { dip: 0, direction: 0 }
    90 => Layer { dip: 90, direction: @direction % 180 }
    else => self
  }
}

pub fn Layer.pole(self) -> Pole {
  Layer { dip, direction } = @standard()
  Pole {
    north: -times(sine(dip), cosine(direction)),
    east: -times(sine(dip), sine(direction)),
    down: cosine(dip),
  }
}
