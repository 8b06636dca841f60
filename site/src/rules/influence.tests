import ./helpers { outcrops_of }

test "leaving an outcrop out is the same as never having measured it" (outcrops: List<Outcrop>) {
  for i, found in influences_of(outcrops) {
    expect found.without == verdict.judge(outcrops[..i] + outcrops[i + 1..])
  }
}

test "a misfit is measured from a cluster's mean" {
  found = influences_of(outcrops_of([(30, 90), (35, 90), (40, 90)]))
  expect found.filter_map(it => it.misfit?.round()) == [5.0, 0.0, 5.0]
}

test "a misfit is measured from a fold's arc" {
  found = influences_of(outcrops_of([(50, 90), (50, 270), (7, 0), (7, 180)]))
  expect found.filter_map(it => it.misfit?.round()) == [0.0, 0.0, 7.0, 7.0]
}
