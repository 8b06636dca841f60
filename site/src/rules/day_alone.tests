import ./helpers { june, outcrops_of, taken }
import ./layer { Layer }
import ./season { nights_of }
import ./vector { Line, pole_of }

type Few = Int where 1 <= it <= 4
type Entry = (Few, Few, Layer)

fn readings_of(entries: [Entry]) -> List<Reading> {
  entries.map(((day, number, it)) => taken(day, "Stop {number}", it.dip, it.direction))
}

fn row_of(readings: [Reading]) -> List<DayAlone?> { days_alone(readings, nights_of(readings)) }

fn axis_on(day: Int, readings: [Reading]) -> Vector? {
  at = try nights_of(readings).find_where(night => night.day == june(day))
  row_of(readings)[at]?.axis
}

fn line_of(angles: [(Int, Int)]) -> Line? { axis_of(outcrops_of(angles))?.as_line() }

expect row_of([]).is_empty()
expect line_of([(50, 345), (50, 105)]) == Line { plunge: 31, trend: 45 }
expect line_of([(40, 90), (40, 270)]) == Line { plunge: 0, trend: 0 }
expect line_of([(90, 10), (90, 70)]) == Line { plunge: 90, trend: 0 }

test "a tight cluster has no axis, though it lies exactly on an arc" {
  expect line_of([(50, 345), (50, 345)]) is none
  expect line_of([(90, 135), (90, 315)]) is none
  expect line_of([(30, 90), (35, 90), (45, 90), (50, 90)]) is none
  expect line_of([(30, 90), (58, 90)]) is none
  expect line_of([(30, 90), (59, 90)]) == Line { plunge: 0, trend: 0 }
}

// Each pair of limbs dips in opposite directions, and the second pair is square to the first.
fn has_axis(along: Int, across: Int) -> Bool {
  line_of([(along, 35), (along, 215), (across, 125), (across, 305)]) is not none
}

test has_axis {
  70, 21 => true   // They're 14.7° off the arc.
  75, 75 => true   // They're exactly 15° off it.
  70, 22 => false  // They're 15.4° off it.
  30, 12 => true   // The verdict would be a cluster, but it isn't a tight one.
}

test "two outcrops give the line where their layers meet" (a: Layer, b: Layer) {
  found = axis_on(1, readings_of([(1, 1, a), (1, 2, b)]))
  if pole_of(a).angle_to(pole_of(b)) < 28.9 { expect found is none }
  if pole_of(a).angle_to(pole_of(b)) > 29.0 {
    expect found is some(axis) and axis.angle_to(pole_of(a).cross(pole_of(b))) < 0.01
  }
}

test "two spellings of a name are one outcrop, which gives no axis" {
  expect axis_on(1, [taken(1, "Old Adit", 50, 345), taken(1, "oldadit", 50, 105)]) is none
}

test "a day's axis is the one that its readings would give as an area of their own" (
  entries: List<Entry>,
  day: Few,
) {
  readings = readings_of(entries)
  own = readings.filter(it => it.day == june(day))
  expect axis_on(day, readings) == axis_on(day, own.reversed())
  if nights_of(own).last()?.verdict is some(:fold(found)) {
    expect axis_on(day, readings) == found.direction
  }
}

// The day's axis is level and runs north, and the night before's is level too.
fn after_fold(trend: F64) -> DayAlone {
  readings = [taken(1, "A", 0, 0), taken(9, "B", 40, 90), taken(9, "C", 40, 270)]
  var nights = nights_of(readings)
  nights[0].verdict = :fold(verdict.Estimate { direction: vector.toward(trend, 0.0), margin: 5.0 })
  days_alone(readings, nights)[1] else panic("two limbs have an axis")
}

test "the angle is between lines, to the nearest degree, and the warning goes by that figure" {
  found = [0.0, 180.0, 355.0, 19.4, 19.6, 110.0].map(after_fold)
  expect found.filter_map(it => it.degrees_off) == [0, 0, 5, 19, 20, 70]
  expect found.map(it => it.is_far_off()) == [false, false, false, false, true, true]
}

test "there's no angle to a cluster's mean, nor to a fold from before the last night" {
  limbs = [1, 2, 3, 4].flat_map(day => [taken(day, "W", 40, 270), taken(day, "E", 40, 90)])
  flat = List.filled_by(40, i => taken(3, "Flat {i}", 0, 0))
  readings = limbs + [taken(1, "Crest", 0, 0)] + flat
  expect nights_of(readings).map(it => it.verdict.kind()) == [:fold, :fold, :cluster, :cluster]
  expect row_of(readings)[1] is some(second) and second.degrees_off == 0
  expect row_of(readings)[3] is some(fourth) and fourth.degrees_off is none
}
