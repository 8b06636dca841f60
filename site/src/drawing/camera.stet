// Flattens a slab into polygons, as it's seen from a little above.
import ../rules/vector { Vector, toward }
import ./net { Point }
import ./slab { Slab, beds, strips }

const pitch = 20.0
const scale = 66.0

// `heading` is the bearing that the camera looks along.
pub data Camera { heading: F64 }

// `light` is from 0 in shadow to 1 in full sun.
pub data Polygon { points: Text, bed: Int, light: F64 }

data Face { corners: List<Vector>, bed: Int, normal: Vector }

pub fn Camera.see(self, point: Vector) -> Point {
  Point {
    x: scale * point.dot(toward(@heading + 90.0, 0.0)),
    y: scale * point.dot(toward(@heading, pitch + 90.0)),
  }
}

// The faces that can be seen, in the order to paint them.
pub fn Camera.polygons(self, rock: Slab) -> List<Polygon> {
  forward = toward(@heading, pitch)
  to_sun = toward(@heading - 130.0, -50.0)

  // Every side runs the slab's whole length, so only its depth across the axis matters.
  across = forward.plus(rock.axis.times(-forward.dot(rock.axis)))
  seen = sides(rock)
    .filter(face => face.normal.dot(forward) < 0.0)
    .sorted_by(face => -face.corners.sum(corner => corner.dot(across)))
  near_end = if rock.axis.dot(forward) < 0.0 { 1.0 } else { -1.0 }
  (seen + cut_end(rock, near_end)).map(face => Polygon {
    points: face.corners.map(corner => @see(corner).pair()).join(" "),
    bed: face.bed,
    light: (face.normal.dot(to_sun) + 1.0) / 2.0,
  })
}

fn sides(rock: Slab) -> List<Face> {
  var faces = List<Face>()
  for i in 0..strips {
    outward = rock.ribs[i].outward.plus(rock.ribs[i + 1].outward).unit()
    faces.push(side(rock, (i, beds), (i + 1, beds), outward))
    faces.push(side(rock, (i, 0), (i + 1, 0), outward.times(-1.0)))
  }

  for (edge, inside) in [(0, 1), (strips, strips - 1)] {
    normal = rock.ribs[edge].at.plus(rock.ribs[inside].at.times(-1.0)).unit()
    for bed in 0..beds { faces.push(side(rock, (edge, bed), (edge, bed + 1), normal)) }
  }

  faces
}

// The strip between two lines along the slab, each given by its rib and its bed.
fn side(rock: Slab, a: (Int, Int), b: (Int, Int), normal: Vector) -> Face {
  corners = [(a, -1.0), (a, 1.0), (b, 1.0), (b, -1.0)]
  Face {
    corners: corners.map(((line, end)) => rock.point(line.0, line.1, end)),
    bed: min(a.1, beds - 1),
    normal,
  }
}

fn cut_end(rock: Slab, end: F64) -> List<Face> {
  List.filled_by(beds, bed => {
    inner = List.filled_by(strips + 1, rib => rock.point(rib, bed, end))
    outer = List.filled_by(strips + 1, rib => rock.point(rib, bed + 1, end))
    Face { corners: inner + outer.reversed(), bed, normal: rock.axis.times(end) }
  })
}
