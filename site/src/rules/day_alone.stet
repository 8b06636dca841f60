// The axis that each day's readings give by themselves. It's worked out after the nights, and
// nothing that decides an answer reads it.
import time { Date }
import ./fabric { Outcrop }
import ./reading { Reading, by_outcrop }
import ./season { Night }
import ./shape { lean, shape_of }
import ./vector { Vector }
import ./verdict { Verdict, widest_arc }

// Two layers meet in a line.
const least_outcrops = 2

// A day whose axis is this many degrees from the night before's may be on another fold.
const warning_degrees = 20

// `degrees_off` is the angle to the night before's axis, if that night was a fold.
pub data DayAlone { axis: Vector, degrees_off: Int? }

// This goes by the figure that's shown, so that the warning always agrees with it.
pub fn DayAlone.is_far_off(self) -> Bool {
  @degrees_off is some(degrees) and degrees >= warning_degrees
}

// One for each night, or none where that day has no axis of its own.
pub fn days_alone(readings: [Reading], nights: [Night]) -> List<DayAlone?> {
  days = by_date(readings)
  List.filled_by(nights.size, i => {
    axis = try axis_of(by_outcrop(try days.get(nights[i].day)).values())
    degrees_off = if i == 0 { none } else { degrees_from(nights[i - 1].verdict, axis) }
    some(DayAlone { axis, degrees_off })
  })
}

fn by_date(readings: [Reading]) -> Map<Date, List<Reading>> {
  var days = Map<Date, List<Reading>>()
  for taken in readings { days.get_or_insert(taken.day, []).push(taken) }

  days
}

fn axis_of(outcrops: [Outcrop]) -> Vector? {
  if outcrops.size < least_outcrops { return none }
  whole = fabric.of_area(outcrops)

  // A tight cluster has no fold axis. Its layers meet wherever the compass's error puts them.
  if whole.is_tight() { return none }
  least = shape_of(whole).least
  if lean(least.share) <= widest_arc { least.direction } else { none }
}

fn degrees_from(answer: Verdict, axis: Vector) -> Int? {
  :fold(known) = answer else return none
  vector.whole(known.direction.angle_to(axis))
}
