import ../rules/vector { toward }

expect plot(straight_down) == Point { x: 0.0, y: 0.0 }
expect plot(toward(0.0, 0.0)) == Point { x: 0.0, y: -200.0 }

// An equal-area net puts this at 200 × √2 × sin 30° from the middle.
expect plot(toward(90.0, 30.0)) == Point { x: 141.4, y: 0.0 }
expect plot(toward(90.0, -30.0)) == Point { x: -141.4, y: 0.0 }

expect dot_radius(1) == 7.0 and dot_radius(4) == 3.5

test "the arc round an axis that plunges west bows to the east, in one stroke" {
  arc = great_circle(toward(270.0, 60.0))
  expect arc.contains("L141.4,") and not arc[1..].contains("M")
}

test "a path that goes over the rim isn't drawn across the plot" {
  expect path([toward(45.0, 0.0), toward(225.0, 0.0)]) == "M141.4,-141.4M-141.4,141.4"
}
