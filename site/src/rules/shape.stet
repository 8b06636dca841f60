// The shape of a fabric: its eigenvectors and eigenvalues, found by Jacobi's method.
import ./fabric { Fabric }
import ./layer { million }
import ./vector { Vector }

// A direction, and the share of the poles' weight that lies along it.
pub data Principal { direction: Vector, share: F64 }

// The poles gather round `most`, spread toward `middle`, and keep away from `least`.
pub data Shape { most: Principal, middle: Principal, least: Principal }

// Each sweep doubles the number of correct digits, or better.
const sweeps = 8

pub fn shape_of(whole: Fabric) -> Shape {
  var axes = [vector.toward(0.0, 0.0), vector.toward(90.0, 0.0), vector.straight_down]
  for _ in 0..sweeps {
    for (i, j) in [(0, 1), (0, 2), (1, 2)] {
      (axes[i], axes[j]) = uncoupled(whole, axes[i], axes[j])
    }
  }

  found = axes
    .map(direction => Principal {
      direction,
      share: max(0.0, coupling(whole, direction, direction)),
    })
    .sorted_by(principal => principal.share)
  Shape { least: found[0], middle: found[1], most: found[2] }
}

// Turns two axes in their own plane, until the fabric doesn't couple them.
fn uncoupled(whole: Fabric, a: Vector, b: Vector) -> (Vector, Vector) {
  difference = coupling(whole, a, a) - coupling(whole, b, b)
  angle = (2.0 * coupling(whole, a, b)).atan2(difference).to_degrees() / 2.0

  // A quarter turn would only swap them, so the smallest turn that does the job is within 45°.
  smallest = (angle + 45.0).floor_mod(90.0) - 45.0
  (a.turned(b, smallest), a.turned(b, smallest + 90.0))
}

// The matrix product aᵀFb.
fn coupling(whole: Fabric, a: Vector, b: Vector) -> F64 {
  Fabric { nn, ee, dd, ne, nd, ed } = whole
  product = Vector {
    north: row(nn, ne, nd).dot(b),
    east: row(ne, ee, ed).dot(b),
    down: row(nd, ed, dd).dot(b),
  }

  a.dot(product) / F64(million)
}

fn row(north: Int, east: Int, down: Int) -> Vector {
  Vector { north: F64(north), east: F64(east), down: F64(down) }
}

// The angle by which poles typically lean toward a direction that has this share of them.
pub fn lean(share: F64) -> F64 { min(share, 1.0).sqrt().asin().to_degrees() }
