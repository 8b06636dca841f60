// The proofs stop at the fabric. These read the mean and the axis from it, as the page does.
import ./helpers { outcrop_of, outcrops_of }
import ./layer { Slope }
import ./shape { Shape, shape_of }
import ./vector
import ./verdict { judge }

type Lean = Int where -44 <= it <= 44
type Leanings = List<(Slope, Lean)> where 1 <= it.size <= 4

fn leaning_outcrop(leanings: [(Slope, Lean)], side: Int) -> Outcrop {
  outcrop_of(leanings.map(((dip, lean)) => Layer { dip, direction: layer.turn(0, side * lean) }))
}

// The mean of a mirrored area, worked out in the north-south plane alone.
fn dip_to_the_north(sites: [Leanings]) -> F64 {
  var across = 0.0, along = 0.0
  for leanings in sites {
    for (dip, lean) in leanings {
      down = F64(dip).to_radians().cos()
      south = F64(dip).to_radians().sin() * F64(lean).to_radians().cos()
      across += 2.0 * south * down / F64(leanings.size)
      along += (down * down - south * south) / F64(leanings.size)
    }
  }

  across.atan2(along).to_degrees() / 2.0
}

test "outcrops that mirror each other across north average to north" (
  first: Leanings,
  rest: List<Leanings>,
) {
  sites = rest + [first]
  outcrops = sites.map(it => leaning_outcrop(it, 1))
    + sites.reversed().map(it => leaning_outcrop(it.reversed(), -1))
  Shape { most, middle, .. } = shape_of(of_area(outcrops))

  // Flat and vertical layers in equal measure have no one mean.
  if most.share - middle.share < 0.01 { return }
  expect most.direction.as_layer().direction == 0
  expect F64(most.direction.as_layer().dip).is_near(dip_to_the_north(sites), 0.51)
}

test "a cluster of five outcrops across north has its mean to the north, at every dip" {
  for dip in 5..=90 {
    for lean in 1..=14 {
      angles = [
        (dip, lean),
        (dip - 4, 0),
        (dip - 2, 360 - lean / 2 - 1),
        (dip, 360 - lean),
        (dip - 2, lean / 2 + 1),
      ]
      expect judge(outcrops_of(angles)) is :cluster(mean)
        and mean.direction.as_layer().direction == 0
    }
  }
}

test "a fold whose limbs mirror each other across north has its axis to the north" {
  for plunge in 1..=60 {
    limbs = [-60.0, -30.0, 30.0, 60.0].map(roll => {
      helpers.pole_on_fold(vector.toward(0.0, F64(plunge)), roll).as_layer()
    })

    expect judge(limbs.map(helpers.measured_once)) is :fold(axis)
      and axis.direction.as_line().trend == 0
  }
}
