import ./helpers { june, taken }
import ./influence
import ./layer { Layer }
import ./vector
import ./verdict { Estimate }

type Few = Int where 1 <= it <= 6

// A night on which the axis is level, so that its movement is just the change in its trend.
fn fold_night(trend: F64, new_outcrops: Int = 1) -> Night {
  axis = Estimate { direction: vector.toward(trend, 0.0), margin: 5.0 }
  Night { day: june(1), readings: 1, new_outcrops, verdict: :fold(axis), fits: true }
}

fn standing_after(trends: [F64]) -> Standing {
  standing_of(trends.map(trend => fold_night(trend)), [])
}

expect standing_after([]) == :no_answer
expect standing_after([40.0]) == :untested
expect standing_after([40.0, 43.0]) == :settling(1)
expect standing_after([40.0, 43.1]) == :moving
expect standing_after([40.0, 47.9]) == :moving
expect standing_after([40.0, 48.0]) == :upset
expect standing_after([10.0, 40.0, 41.0, 40.0]) == :settling(2)
expect standing_after([10.0, 40.0, 41.0, 40.0, 41.0]) == :settled(3)
expect standing_after([359.0, 1.0, 180.0, 0.0]) == :settled(3)
expect standing_after([40.0, 40.0, 40.0, 40.0, 50.0]) == :upset

test "a slow drift never settles" {
  expect standing_after([40.0, 42.0, 44.0, 46.0, 48.0, 50.0]) == :settling(1)
}

test "every night of the three has to be within 3° of the latest, to a tenth of a degree" {
  expect standing_after([39.96, 41.5, 43.0, 43.0]) == :settled(3)
  expect standing_after([39.94, 41.5, 43.0, 43.0]) == :settling(2)
  expect standing_after([43.0, 43.0, 39.9, 41.5, 43.0]) == :settling(1)
}

test "days at old outcrops don't settle anything" {
  revisits = List.filled(5, fold_night(40.0, new_outcrops: 0))
  expect standing_of([fold_night(40.0)] + revisits, []) == :untested
}

fn stray_night(trend: F64) -> Night { Night { ..fold_night(trend), fits: false } }

test "a day that doesn't fit says so, unless it gave the first answer or moved it" {
  expect standing_of([fold_night(40.0), stray_night(43.0)], []) == :contradicted
  expect standing_of([fold_night(40.0), stray_night(43.1)], []) == :moving
  expect standing_of([fold_night(40.0), stray_night(48.0)], []) == :upset
  expect standing_of([stray_night(40.0)], []) == :untested
}

test "settling starts again after the last day that didn't fit" {
  (good, bad) = (fold_night(40.0), stray_night(40.0))
  past = [good, bad, good, good, good, bad]
  expect standing_of(past + [fold_night(40.0, new_outcrops: 0)], []) == :untested
  expect standing_of(past + [good, good], []) == :settling(2)
  expect standing_of(past + [good, good, good], []) == :settled(3)
}

test "a fold that rests on one outcrop is neither settling nor settled, and other standings stay" (
  days: List<(Few, Bool, Bool)>,
) {
  trends = [40.0, 40.0, 40.0, 40.0, 45.0, 60.0]
  nights = days.map(((move, is_new, fits)) => {
    Night { ..fold_night(trends[move - 1], new_outcrops: if is_new { 1 } else { 0 }), fits }
  })

  expect standing_of(nights, ["Slump"]) == match standing_of(nights, []) {
    :settling(_) | :settled(_) => :resting_on_one
    other => other
  }
}

test "a change of kind is an upset, even if the direction is the same" {
  fold = fold_night(40.0)
  same = fold.verdict.estimate() else panic("a fold has an axis")
  other = Night { ..fold, verdict: each(Verdict.cluster(same), Verdict.scatter) }
  expect standing_of([fold, fold, fold, fold, other], []) == :upset
}

test "an answer that follows no clear pattern is a first answer" {
  fold = fold_night(40.0)
  nights = [fold, Night { ..fold, verdict: :scatter }, fold]
  expect effect_of(nights, 2) == :first_answer and standing_of(nights, []) == :untested
}

test "each night is judged on the readings up to then, in whatever order they were entered" (
  lines: List<Line>,
) {
  readings = readings_of(lines)
  days = june(1).through(june(6)).filter(day => readings.any(it => it.day == day))
  expected = days.map(day => {
    before = reading.by_outcrop(readings.filter(it => it.day < day))
    after = reading.by_outcrop(readings.filter(it => it.day <= day))
    Night {
      day,
      readings: readings.count(it => it.day == day),
      new_outcrops: after.size - before.size,
      verdict: verdict.judge(after.values()),
      fits: not makes_a_stray(readings, day),
    }
  })

  expect nights_of(readings) == expected
}

// A stop in a day's walk. Only an odd one can be at an outcrop that has been measured before. It
// may be one of the first day's, and may have ordinary readings that dilute the odd one.
type Stop = more_of_the_same | odd(number: Few, is_base: Bool, ordinary: UpToThree, found: Layer)
type UpToThree = Int where 0 <= it <= 3
type Walks = List<(Stop, Stop?)> where it.size <= 8

// The first day has so many outcrops that a few odd ones hardly move the answer. The last three
// give it the chance to settle again.
fn season_with(walks: Walks, is_folded: Bool) -> List<Reading> {
  var readings = List.filled_by(60, i => {
    taken(1, "Base {i}", 40, if is_folded and i % 2 == 0 { 270 } else { 90 })
  })

  for i, (first, second) in walks + List.filled(3, (Stop.more_of_the_same, none)) {
    for stop in [some(first), second].filter_map(it => it) {
      match stop {
        :more_of_the_same => readings.push(taken(i + 2, "Same {readings.size}", 40, 90))
        :odd(number, is_base, ordinary, found) => {
          name = if is_base { "Base {number}" } else { "Odd {number}" }
          readings.extend(List.filled(ordinary, taken(i + 2, name, 40, 90)))
          readings.push(taken(i + 2, name, found.dip, found.direction))
        }
      }
    }
  }

  readings
}

// The outcrops that the table shows 31° or more off, or that have a reading 45° or more off.
fn strays_among(readings: [Reading]) -> List<Text> {
  outcrops = reading.by_outcrop(readings).values()
  answer = verdict.judge(outcrops)
  estimate = answer.estimate() else return []
  strays = influence.influences_of(outcrops).filter(row => {
    is_far_on_average = row.misfit?.to_fixed(0).to_int() is some(degrees) and degrees >= 31
    is_far_on_average or row.outcrop.layers.any(it => {
      cosine = min(vector.pole_of(it).dot(estimate.direction).abs(), 1.0)
      (if answer is :fold(_) { cosine.asin() } else { cosine.acos() }).to_degrees() >= 44.5
    })
  })

  strays.map(row => row.outcrop.name)
}

// Whether an outcrop that was measured that day is a stray that night, and wasn't the night before.
fn makes_a_stray(readings: [Reading], day: Date) -> Bool {
  before = strays_among(readings.filter(it => it.day < day))
  after = strays_among(readings.filter(it => it.day <= day))
  readings.any(it => it.day == day and after.has(it.outcrop) and not before.has(it.outcrop))
}

test "just the days since a measured outcrop last became a stray count toward settling" (
  walks: Walks,
  is_folded: Bool,
) {
  readings = season_with(walks, is_folded)
  nights = nights_of(readings)
  fitted = nights.map(night => not makes_a_stray(readings, night.day))
  expect nights.map(night => night.fits) == fitted
  for last, tonight in nights {
    var expected = 0
    for i in reverse 1..=last {
      if not fitted[i] or not agree(nights[i - 1], tonight) { break }
      if nights[i].new_outcrops > 0 { expected += 1 }
    }

    match standing_of(nights[..last + 1], []) {
      :settled(days) => expect days == expected and expected >= 3
      :settling(days) => expect days == expected and expected < 3
      :contradicted => expect not fitted[last]
      else => expect expected == 0
    }
  }
}

type Line = (Few, Few, Layer)

fn readings_of(lines: [Line]) -> List<Reading> {
  lines.map(((day, number, it)) => taken(day, "Stop {number}", it.dip, it.direction))
}

fn last_verdict(readings: [Reading]) -> Verdict? { nights_of(readings).last()?.verdict }

test "taking all of an outcrop's readings again changes nothing, whenever they're logged" (
  lines: List<Line>,
  revisited: Few,
  visits: List<Few>,
) {
  once = lines.filter(line => line.1 == revisited).reversed()
  again = visits.flat_map(day => once.map(((_, number, it)) => (day, number, it)))
  expect last_verdict(readings_of(again + lines)) == last_verdict(readings_of(lines))
}

test "nor does measuring an outcrop's one layer again, from either side if it's vertical" (
  lines: List<Line>,
  measured: Layer,
  is_vertical: Bool,
  visits: List<Few>,
) {
  dip = if is_vertical { 90 } else { measured.dip }
  direction = layer.turn(measured.direction, if is_vertical { 180 } else { 0 })
  readings = readings_of(lines) + [taken(3, "Wall", dip, measured.direction)]
  again = visits.map(day => taken(day, "WALL", dip, direction))
  expect last_verdict(readings + again) == last_verdict(readings)
}

// Every reading counts in its outcrop's mean, identical or not.
test "repeating just one of an outcrop's differing readings moves its mean, and so the margin" {
  readings = [
    taken(1, "A", 30, 90), taken(1, "B", 30, 90), taken(1, "C", 30, 90), taken(1, "C", 40, 90),
  ]
  nights = nights_of(readings + [taken(2, "C", 30, 90)])
  expect nights.map(night => night.verdict.estimate()?.margin.ceil()) == [some(5.0), some(3.0)]
}
