import ./helpers { outcrop_of, outcrops_of }

test "leaving an outcrop out is the same as never having measured it" (outcrops: List<Outcrop>) {
  for i, found in influences_of(outcrops) {
    expect found.without == verdict.judge(outcrops[..i] + outcrops[i + 1..])
  }
}

test "a misfit is measured from a cluster's mean" {
  found = influences_of(outcrops_of([(30, 90), (35, 90), (40, 90)]))
  expect found.filter_map(it => it.misfit?.round()) == [5.0, 0.0, 5.0]
}

test "a misfit is measured from a fold's arc" {
  found = influences_of(outcrops_of([(50, 90), (50, 270), (7, 0), (7, 180)]))
  expect found.filter_map(it => it.misfit?.round()) == [0.0, 0.0, 7.0, 7.0]
}

test "a stray is one that shows as 31° or more off the mean or the arc" {
  upright = verdict.Estimate { direction: vector.straight_down, margin: 5.0 }
  (off, expected) = each(([30, 30, 31], false), ([30, 31, 31], true))
  off_the_mean = outcrop_of(off.map(dip => Layer { dip, direction: 0 }))
  off_the_arc = outcrop_of(off.map(it => Layer { dip: 90 - it, direction: 0 }))

  expect is_stray(off_the_mean, :cluster(upright)) == expected
  expect is_stray(off_the_arc, :fold(upright)) == expected
}

test "so is one with a reading 45° or more off, however many ordinary ones it has" {
  upright = verdict.Estimate { direction: vector.straight_down, margin: 5.0 }
  (far, expected) = each((44, none), (45, some(Straying.by_one_reading)))
  off = List.filled(each(1, 50), 0) + [far, 0]
  off_the_mean = outcrop_of(off.map(dip => Layer { dip, direction: 0 }))
  off_the_arc = outcrop_of(off.map(it => Layer { dip: 90 - it, direction: 0 }))

  expect straying_of(off_the_mean, :cluster(upright)) == expected
  expect straying_of(off_the_arc, :fold(upright)) == expected
}

test "with neither a cluster nor a fold, there are no strays" (outcrop: Outcrop) {
  expect not is_stray(outcrop, :too_few) and not is_stray(outcrop, :scatter)
}

test "a fold rests on an outcrop only if it would be a cluster without it" {
  row = influences_of(outcrops_of([(30, 90)]))[0]
  upright = verdict.Estimate { direction: vector.straight_down, margin: 5.0 }
  without: Verdict = each(Verdict.too_few, :cluster(upright), :fold(upright), :scatter)
  expect keystones([Influence { ..row, without }]).is_empty() == (without is not :cluster(_))
}
