import random
import ./helpers { measured_once, outcrop_of, outcrops_of, pole_on_fold }
import ./layer { Bearing, Layer }
import ./vector { Line }

type Wobble = Int where -6 <= it <= 6

fn axis_of(angles: [(Int, Int)]) -> Line? {
  :fold(axis) = judge(outcrops_of(angles)) else return none
  axis.direction.as_line()
}

expect judge([]) is :too_few
expect judge(outcrops_of([(40, 90), (40, 270)])) is :too_few
expect axis_of([(40, 90), (0, 0), (40, 270)]) == Line { plunge: 0, trend: 0 }
expect axis_of([(90, 10), (90, 250), (90, 130)]) == Line { plunge: 90, trend: 0 }

// Each of these has an apparent dip of atan(tan 45° × cos 60°) = 26.6° toward the north.
expect axis_of([(45, 60), (45, 300), (27, 0)]) == Line { plunge: 27, trend: 0 }

// These lie exactly on an arc, but it's only 20° long.
expect judge(outcrops_of([(30, 90), (35, 90), (45, 90), (50, 90)])) is :cluster(_)

// These are too far apart to be tight, but are spread evenly round the flat.
expect judge(outcrops_of([(22, 0), (22, 90), (22, 180), (22, 270)])) is :cluster(_)
expect judge(outcrops_of([(40, 0), (40, 90), (40, 180), (40, 270)])) is :scatter
expect judge(outcrops_of([(70, 0), (70, 90), (70, 180), (70, 270)])) is :scatter
expect judge(outcrops_of([(0, 0), (90, 0), (90, 90)])) is :scatter

test "two limbs are a fold once they differ by 30°" {
  expect judge(outcrops_of([(14, 90), (14, 90), (14, 270), (14, 270)])) is :cluster(_)
  expect judge(outcrops_of([(15, 90), (15, 90), (15, 270), (15, 270)])) is :fold(_)
}

// Two limbs that dip by `along` in opposite directions, and two that dip by `across` between them.
fn cross(along: Int, across: Int) -> List<Outcrop> {
  outcrops_of([(along, 35), (along, 215), (across, 125), (across, 305)])
}

fn kind_of_cross(along: Int, across: Int) -> Kind { judge(cross(along, across)).kind() }

// The figures in the comments were worked out separately.
test kind_of_cross {
  20, 0  => :cluster  // Two poles are typically 19.4° apart.
  21, 0  => :fold     // They're 20.3° apart.
  30, 11 => :fold     // K is 0.999.
  30, 12 => :cluster  // K is 1.095.
  70, 21 => :fold     // They're 14.7° off the arc.
  75, 75 => :fold     // They're exactly 15° off it.
  70, 22 => :scatter  // They're 15.4° off it.
  30, 30 => :cluster  // They're exactly 30° off the mean.
  31, 30 => :scatter  // They're 30.5° off it.
}

// README.md's table, which shares no code with the page. A cross is symmetric, so its eigenvalues
// can be written down.
fn kind_by_the_table(along: Int, across: Int) -> Kind {
  (a, b) = (F64(along).to_radians(), F64(across).to_radians())
  shares = [a.sin().pow(2.0), b.sin().pow(2.0), a.cos().pow(2.0) + b.cos().pow(2.0)]
  [least, middle, most] = shares.map(it => it / 2.0).sorted() else panic("there are three")
  k = (most / middle).ln() / (middle / least).ln()

  // The allowance keeps this model's own rounding from moving a tie past its limit.
  off_the_arc = least.sqrt().asin().to_degrees() - 1e-9
  off_the_mean = most.sqrt().acos().to_degrees() - 1e-9
  apart = (least * least + middle * middle + most * most).sqrt().acos().to_degrees()

  if apart <= 20.0 { return :cluster }
  if k < 1.0 and off_the_arc <= 15.0 { return :fold }
  if k >= 1.0 and off_the_mean <= 30.0 { return :cluster }
  :scatter
}

test "every cross of four limbs gets the verdict that README.md's table gives" {
  for along in 0..=90 {
    for across in 0..=along {
      expect kind_of_cross(along, across) == kind_by_the_table(along, across)
    }
  }
}

test "the axis of any fold is found to within a degree" (line: Line) {
  axis = vector.toward(F64(line.trend), F64(line.plunge))
  outcrops =
    [-50.0, -20.0, 10.0, 45.0].map(roll => measured_once(pole_on_fold(axis, roll).as_layer()))
  expect judge(outcrops) is :fold(found) and found.direction.angle_to(axis) < 1.0
}

test "a tight cluster has no axis, wherever it is" (
  middle: Layer,
  wobbles: List<(Wobble, Wobble)>,
) {
  pole = vector.pole_of(middle)
  (level, steep) = pole.crosswise()
  poles =
    wobbles.map(((along, across)) => pole.turned(level, F64(along)).turned(steep, F64(across)))
  expected = if poles.size < 3 { Kind.too_few } else { Kind.cluster }
  expect judge(poles.map(it => measured_once(it.as_layer()))).kind() == expected
}

test "it doesn't matter which side a vertical layer was measured from" (
  others: List<Outcrop>,
  direction: Bearing,
) {
  one_side = judge(others + outcrops_of([(90, direction)]))
  expect one_side == judge(others + outcrops_of([(90, (direction + 180) % 360)]))
}

test "neither repeats nor order change the verdict" (first: Outcrop, others: List<Outcrop>) {
  repeated = Outcrop { ..first, layers: first.layers.flat_map(it => List.filled(7, it)) }
  expect judge(others + [first]) == judge((others + [repeated]).reversed())
}

// About normal, with a standard deviation of 5°.
fn noise(edit dice: random.Rng) -> F64 { (dice.float() + dice.float() + dice.float() - 1.5) * 10.0 }

// How far each of many surveys misses the truth, as a share of the margin that it gives.
fn misses_in(surveys: Int, count: Int, truth: Vector, is_folded: Bool) -> List<F64> {
  (level, steep) = truth.crosswise()
  var dice = random.new(7), misses = List<F64>()
  for _ in 0..surveys {
    poles = List.filled_by(count, i => {
      if is_folded {
        pole_on_fold(truth, 120.0 * F64(i) / F64(count) - 60.0).turned(truth, noise(edit dice))
      } else {
        truth.turned(level, noise(edit dice)).turned(steep, noise(edit dice))
      }
    })

    found = judge(poles.map(it => measured_once(it.as_layer()))).estimate() else panic("no answer")
    misses.push(found.direction.angle_to(truth) / found.margin)
  }

  misses
}

test "a fold's margin covers the truth 95 times in 100, and half of it doesn't" {
  misses = misses_in(400, each(6, 12, 30), vector.toward(40.0, 20.0), is_folded: true)
  expect misses.count(miss => miss <= 1.0) >= 380
  expect misses.count(miss => miss <= 0.5) < 380
}

// The first two fit their arc exactly, so their margins come from a compass's own error.
test "a fold's margin is as it was worked out separately" {
  (outcrops, expected) = each(
    (cross(40, 0), 18.38),
    (cross(40, 0) + cross(40, 0), 5.70),
    (cross(60, 10), 42.32),
    (cross(60, 10) + cross(60, 10) + cross(60, 10), 10.72),
  )
  expect judge(outcrops) is :fold(found) and found.margin.is_near(expected, 0.01)
}

// A margin that's too wide covers the truth too often. In 2,000 surveys, chance moves the count of
// 1,900 by about 10.
test "a round cluster's margin covers the truth about 95 times in 100, however few its outcrops" {
  truth = vector.pole_of(Layer { dip: each(0, 40, 90), direction: 0 })
  misses = misses_in(2000, each(3, 4, 6, 12, 30), truth, is_folded: false)
  expect 1870 <= misses.count(miss => miss <= 1.0) <= 1930
  expect misses.count(miss => miss <= 0.5) < 1900
}

fn margin_round_first(outcrops: [Outcrop]) -> F64 {
  fisher_angle(outcrops.map(average_of), average_of(outcrops[0]).pole)
}

test "a cluster's margin is from 2° to 90°" (first: Outcrop, second: Outcrop, rest: List<Outcrop>) {
  expect 2.0 <= margin_round_first(rest + [first, second]) <= 90.0
  expect margin_round_first([first, first, first]) == 2.0
}

expect margin_round_first(outcrops_of([(0, 0), (80, 90), (80, 270)])) == 90.0

test "scatter within an outcrop doesn't widen a cluster's margin" {
  rough = outcrop_of([30, 50].map(dip => Layer { dip, direction: 90 }))
  expect judge([rough, rough, rough]) is :cluster(found) and found.margin == 2.0
}
