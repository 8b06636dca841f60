// Directions in space, and the two ways that a geologist writes one down.
import ./layer { Bearing, Layer, Slope }

pub data Vector { north: F64, east: F64, down: F64 }

// A line that goes down by `plunge`, toward `trend`.
pub data Line { plunge: Slope, trend: Bearing }

pub const zero = Vector { north: 0.0, east: 0.0, down: 0.0 }
pub const straight_down = Vector { north: 0.0, east: 0.0, down: 1.0 }

// Here and below, angles are in degrees.
pub fn toward(trend: F64, plunge: F64) -> Vector {
  level = plunge.to_radians().cos()
  Vector {
    north: level * trend.to_radians().cos(),
    east: level * trend.to_radians().sin(),
    down: plunge.to_radians().sin(),
  }
}

pub fn pole_of(measured: Layer) -> Vector {
  pole = measured.pole()
  Vector { north: F64(pole.north), east: F64(pole.east), down: F64(pole.down) }.unit()
}

pub fn Vector.plus(self, other: Vector) -> Vector {
  Vector { north: @north + other.north, east: @east + other.east, down: @down + other.down }
}

pub fn Vector.times(self, factor: F64) -> Vector {
  Vector { north: @north * factor, east: @east * factor, down: @down * factor }
}

pub fn Vector.dot(self, other: Vector) -> F64 {
  @north * other.north + @east * other.east + @down * other.down
}

pub fn Vector.cross(self, other: Vector) -> Vector {
  Vector {
    north: @east * other.down - @down * other.east,
    east: @down * other.north - @north * other.down,
    down: @north * other.east - @east * other.north,
  }
}

pub fn Vector.length(self) -> F64 { @dot(self).sqrt() }

pub fn Vector.unit(self) -> Vector { @times(1.0 / @length()) }

// Whichever end of this line is nearer to `other`.
pub fn Vector.facing(self, other: Vector) -> Vector {
  if @dot(other) < 0.0 { @times(-1.0) } else { self }
}

// Turns toward `other`, which has to be at right angles to this one.
pub fn Vector.turned(self, other: Vector, degrees: F64) -> Vector {
  @times(degrees.to_radians().cos()).plus(other.times(degrees.to_radians().sin()))
}

// Two directions at right angles to this one and to each other. The first is level, and the second
// goes down as steeply as it can.
pub fn Vector.crosswise(self) -> (Vector, Vector) {
  level = toward(@trend() + 90.0, 0.0)
  (level, @cross(level).facing(straight_down))
}

// The angle between two lines. It's at most 90°, since a line runs both ways.
pub fn Vector.angle_to(self, other: Vector) -> F64 {
  @cross(other).length().atan2(@dot(other).abs()).to_degrees()
}

fn Vector.trend(self) -> F64 { @east.atan2(@north).to_degrees() }

fn Vector.plunge(self) -> F64 { @down.atan2(@north.hypot(@east)).to_degrees() }

pub fn whole(degrees: F64) -> Int { degrees.round().to_int() else panic("an angle is finite") }

// The layer that this is the pole of, to the nearest degree.
pub fn Vector.as_layer(self) -> Layer {
  lower = @facing(straight_down)
  Layer {
    dip: 90 - whole(lower.plunge()),
    direction: layer.turn(180, whole(lower.trend())),
  }.standard()
}

// To the nearest degree. Like a layer, a level or upright line is always written in the same way.
pub fn Vector.as_line(self) -> Line {
  across = @as_layer()
  is_level_or_upright = across.dip == 90 or across.dip == 0
  trend = if is_level_or_upright { across.direction } else { layer.turn(across.direction, 180) }
  Line { plunge: 90 - across.dip, trend }
}
