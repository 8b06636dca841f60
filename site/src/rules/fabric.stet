// The fabric of a set of layers is their orientation tensor: the average of each pole multiplied by
// itself. Everything that the page concludes about an area is read from it. It never averages
// bearings, so north is no seam, and it's the same for either end of a pole, so nor is the
// vertical.
import ./layer { Layer, Millionths, million, times }
import ./names { OutcropKey }

// The six entries of a symmetric matrix, whose rows and columns are north, east and down.
pub data Fabric {
  nn: Millionths,
  ee: Millionths,
  dd: Millionths,
  ne: Millionths,
  nd: Millionths,
  ed: Millionths,
}

// All that was measured under one key. `name` is its first spelling, which is the one that's shown.
pub data Outcrop { key: OutcropKey, name: Text, layers: List<Layer> } where layers.size > 0

// The squared cosine of 20°, in the units of `agreement`, less a little to allow for rounding.
pub const within_20_degrees = 883_000 * million

// How much an agreement can lose when an average is rounded.
pub const rounding = 9 * million

pub fn of_layer(measured: Layer) -> Fabric {
  pole = measured.pole()
  Fabric {
    nn: times(pole.north, pole.north),
    ee: times(pole.east, pole.east),
    dd: times(pole.down, pole.down),
    ne: times(pole.north, pole.east),
    nd: times(pole.north, pole.down),
    ed: times(pole.east, pole.down),
  }
}

pub fn of_outcrop(outcrop: Outcrop) -> Fabric { average(outcrop.layers.map(of_layer)) }

pub fn of_each(outcrops: [Outcrop]) -> List<Fabric> { outcrops.map(of_outcrop) }

// Each outcrop is averaged by itself first, which is what gives them all the same weight.
pub fn of_area(outcrops: [Outcrop]) -> Fabric {
  require outcrops.size > 0

  average(of_each(outcrops))
}

pub fn average(parts: [Fabric]) -> Fabric {
  require parts.size > 0

  Fabric {
    nn: parts.sum(part => part.nn) / parts.size,
    ee: parts.sum(part => part.ee) / parts.size,
    dd: parts.sum(part => part.dd) / parts.size,
    ne: parts.sum(part => part.ne) / parts.size,
    nd: parts.sum(part => part.nd) / parts.size,
    ed: parts.sum(part => part.ed) / parts.size,
  }
}

// For two layers, this is the squared cosine of the angle between them, in millionths of
// millionths. For two sets of layers, it's the average of that over every pair.
pub fn agreement(a: Fabric, b: Fabric) -> Int {
  a.nn * b.nn + a.ee * b.ee + a.dd * b.dd + 2 * (a.ne * b.ne + a.nd * b.nd + a.ed * b.ed)
}

// Whether two of its layers, picked at random, are typically within 20° of each other.
pub fn Fabric.is_tight(self) -> Bool { agreement(self, self) >= within_20_degrees - 4 * rounding }
