import ../rules/vector { pole_of, toward }
import ../rules/verdict { Estimate }

expect plot(straight_down) == Point { x: 0.0, y: 0.0 }
expect plot(toward(0.0, 0.0)) == Point { x: 0.0, y: -200.0 }

// An equal-area net puts this at 200 × √2 × sin 30° from the middle.
expect plot(toward(90.0, 30.0)) == Point { x: 141.4, y: 0.0 }
expect plot(toward(90.0, -30.0)) == Point { x: -141.4, y: 0.0 }

expect dot_radius(1) == 7.0 and dot_radius(4) == 3.5

test "the arc round an axis that plunges west bows to the east, in one stroke" {
  arc = great_circle(toward(270.0, 60.0))
  expect arc.contains("L141.4,") and not arc[1..].contains("M")
}

test "a path that goes over the rim isn't drawn across the plot" {
  expect path([toward(45.0, 0.0), toward(225.0, 0.0)]) == "M141.4,-141.4M-141.4,141.4"
}

// Rounding both angles to a degree moves a point by less than 2.5.
fn is_marked_at(answer: Verdict, written: Vector) -> Bool {
  (a, b) = (plot(line_to_mark(answer) else return false), plot(written))
  (a.x - b.x).hypot(a.y - b.y) <= 2.5
}

test "an answer is marked where its figures say, whichever end of its line was found" {
  plunge = each(-90.0, -40.0, -0.6, -0.4, 0.0, 0.4, 0.6, 40.0, 89.7)
  for trend in 0..360 {
    found = Estimate { direction: toward(F64(trend) + 0.3, plunge), margin: 5.0 }
    axis = found.direction.as_line()
    expect is_marked_at(:fold(found), toward(F64(axis.trend), F64(axis.plunge)))
    expect is_marked_at(:cluster(found), pole_of(found.direction.as_layer()))
  }
}
