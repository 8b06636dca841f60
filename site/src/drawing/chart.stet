// The map's geometry. North is up, and (0, 0) is in the middle.
import extra/zoomable/zoom { Zoom }
import ../rules/layer { Bearing }
import ../rules/position { Position }
import ./net { Point }

pub const width = 400.0
pub const height = 310.0

// A line this long from any outcrop runs off the map.
pub const reach = width + height

// This leaves room for the outermost symbols.
const margin = 30.0

// How many metres it spans at least, so that one outcrop has a scale too.
const least_span = 20.0

const longest_bar = 100.0

// `easting` and `northing` are of its middle, and `scale` is in the map's units per metre.
pub data Frame { easting: F64, northing: F64, scale: F64 }

pub fn frame_of(positions: [Position]) -> Frame {
  (easting, across) = middle_and_span(positions.map(it => Int(it.easting)))
  (northing, down) = middle_and_span(positions.map(it => Int(it.northing)))
  Frame {
    easting,
    northing,
    scale: min((width - 2.0 * margin) / across, (height - 2.0 * margin) / down),
  }
}

fn middle_and_span(metres: [Int]) -> (F64, F64) {
  (least, most) = (metres.min() else 0, metres.max() else 0)
  (F64(least + most) / 2.0, max(F64(most - least), least_span))
}

pub fn Frame.plot(self, at: Position) -> Point {
  Point {
    x: ((F64(at.easting) - @easting) * @scale).round_to(4),
    y: ((@northing - F64(at.northing)) * @scale).round_to(4),
  }
}

// There's no need to zoom in further than it takes to part two outcrops that are a metre apart.
pub fn Frame.most_zoom(self) -> F64 { (40.0 / @scale).clamp(2.0, 512.0) }

// Moves the view to a point, unless that's already in sight.
pub fn showing(seen: Zoom, at: Point) -> Zoom {
  (x, y) = (at.x / width + 0.5, at.y / height + 0.5)
  half = 0.5 / seen.scale
  if (x - seen.x).abs() <= half and (y - seen.y).abs() <= half { return seen }
  Zoom.new(scale: seen.scale, x: x.clamp(half, 1.0 - half), y: y.clamp(half, 1.0 - half))
}

// How far along a hinge from its middle to draw the arrows, so that they cover no outcrop.
pub fn clear_spot(middle: Point, trend: Bearing, outcrops: [Point]) -> F64 {
  bearing = F64(trend).to_radians()
  [0.0, 30.0, -30.0, 60.0, -60.0].first_where(distance => {
    (x, y) = (middle.x + distance * bearing.sin(), middle.y - distance * bearing.cos())
    x.abs() <= width / 2.0 - margin
      and y.abs() <= height / 2.0 - margin
      and outcrops.all(it => (it.x - x).hypot(it.y - y) >= 28.0)
  }) else 0.0
}

// The longest round number of metres that a scale bar has room for.
pub fn Frame.bar_metres(self, zoom: F64) -> Int {
  room = longest_bar / (@scale * zoom)
  var power = 1
  while F64(power * 10) <= room { power *= 10 }
  [5, 2].first_where(times => F64(times * power) <= room).map(times => times * power) else power
}

// Half the length of a strike line, as it's seen. Symbols shrink when there are many, and grow back
// as she zooms in.
pub fn symbol_size(count: Int, zoom: F64) -> F64 {
  (0.35 * zoom * (width * height / F64(max(count, 1))).sqrt()).clamp(3.5, 12.0)
}
