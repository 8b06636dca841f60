// The circular plot: a lower hemisphere, equal-area (Schmidt) net, with north at the top.
import ../rules/vector { Vector, straight_down }
import ../rules/verdict { Verdict }

pub const radius = 200.0

pub data Point { x: F64, y: F64 }

pub fn Point.pair(self) -> Text { "{@x.to_fixed(1)},{@y.to_fixed(1)}" }

// Rounding can leave a level line a hair above the horizon, which mustn't send it across the plot.
fn lower_end(line: Vector) -> Vector {
  if line.down < -1e-9 { line.times(-1.0) } else { line }
}

pub fn plot(line: Vector) -> Point {
  lower = lower_end(line)
  scale = radius / (1.0 + lower.down).sqrt()
  Point { x: (lower.east * scale).round_to(1), y: (-lower.north * scale).round_to(1) }
}

// Where a cluster's mean or a fold's axis is marked. A level line has both ends on the rim, so this
// picks the one that its figures stand for.
pub fn line_to_mark(answer: Verdict) -> Vector? {
  line = (try answer.estimate()).direction
  if answer is :fold(_) { return axis_to_mark(line) }
  if line.as_line().plunge > 0 { line } else { vector.pole_of(line.as_layer()) }
}

pub fn axis_to_mark(axis: Vector) -> Vector {
  written = axis.as_line()
  if written.plunge > 0 { axis } else { vector.toward(F64(written.trend), 0.0) }
}

// An SVG path through these lines. Where it leaves by one edge and comes back by the other, the pen
// is lifted.
pub fn path(lines: [Vector]) -> Text {
  var drawn = ""
  for i, line in lines {
    is_joined = i > 0 and lower_end(line).dot(lower_end(lines[i - 1])) > 0.0
    drawn.add("{if is_joined { "L" } else { "M" }}{plot(line).pair()}")
  }

  drawn
}

// The arc of all the lines that are at right angles to this one.
pub fn great_circle(pole: Vector) -> Text {
  // A flat plane's arc is the whole rim, where any other's stops halfway round.
  if pole.angle_to(straight_down) < 0.5 { return ring(straight_down, 90.0) }
  (level, steep) = pole.crosswise()
  path(List.filled_by(61, step => level.turned(steep, F64(step) * 3.0)))
}

// The ring of all the lines that are this many degrees from `middle`.
pub fn ring(middle: Vector, degrees: F64) -> Text {
  (level, steep) = middle.crosswise()
  path(List.filled_by(181, step => middle.turned(level.turned(steep, F64(step) * 2.0), degrees)))
}

// The printed lines of the net, ten degrees apart.
pub fn grid() -> Text {
  north = vector.toward(0.0, 0.0)
  east = vector.toward(90.0, 0.0)
  east_to_west = List.filled_by(61, step => east.turned(straight_down, F64(step) * 3.0))
  var drawn = ""
  for degrees in 10..180 by 10 {
    drawn.add(great_circle(straight_down.turned(east, F64(degrees))))
    drawn.add(path(east_to_west.map(across => north.turned(across, F64(degrees)))))
  }

  drawn
}

// Every outcrop gets the same amount of ink, shared among its readings, until they'd be too small
// to see.
pub fn dot_radius(readings_at_outcrop: Int) -> F64 {
  max(7.0 / F64(readings_at_outcrop).sqrt(), 2.0).round_to(2)
}
