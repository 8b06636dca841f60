// The axis that each day's readings give by themselves. It's worked out after the nights, and
// nothing that decides an answer reads it.
import time { Date }
import ./cluster_proofs { are_all_within_20_degrees, close_layers_are_tight }
import ./fabric { Outcrop }
import ./reading { Reading, by_outcrop, outcrops_in }
import ./season { Night }
import ./season_proofs { during }
import ./shape { lean, shape_of }
import ./vector { Vector }
import ./verdict { Verdict, widest_arc }

// Two layers meet in a line.
const least_outcrops = 2

// A day whose axis is this many degrees from the night before's may be on another fold.
const warning_degrees = 20

// `degrees_off` is the angle to the night before's axis, if that night was a fold.
pub data DayAlone { axis: Vector, degrees_off: Int? }

// This goes by the figure that's shown, so that the warning always agrees with it.
pub fn DayAlone.is_far_off(self) -> Bool {
  @degrees_off is some(degrees) and degrees >= warning_degrees
}

// One for each night, or none where that day has no axis of its own.
pub fn days_alone(readings: [Reading], nights: [Night]) -> List<DayAlone?> {
  claim result.size == nights.size

  // Each axis comes from all the readings dated that day, and from no other.
  claim every i, night in nights {
    if axis_of(outcrops_in(during(readings, night.day))) returns own {
      identical(result[i]?.axis, own)
    }
  }

  // There's an angle just when the night before was a fold.
  claim every i, alone in result {
    if alone is some(found) {
      (found.degrees_off is not none) == (i > 0 and nights[i - 1].verdict is :fold(_))
    }
  }

  days = by_date(readings)
  List.filled_by(nights.size, i => {
    axis = try axis_of(by_outcrop(try days.get(nights[i].day)).values())
    degrees_off = if i == 0 { none } else { degrees_from(nights[i - 1].verdict, axis) }
    some(DayAlone { axis, degrees_off })
  })
}

fn by_date(readings: [Reading]) -> Map<Date, List<Reading>> {
  claim every day: Date { identical(result.get(day) else [], during(readings, day)) }

  var days = Map<Date, List<Reading>>()
  for taken in readings { days.get_or_insert(taken.day, []).push(taken) }

  days
}

fn axis_of(outcrops: [Outcrop]) -> Vector? {
  // README.md's rule, with its own copy of each limit.
  claim if outcrops.size < 2 {
    result is none
  } else {
    spec area = fabric.of_area(outcrops)
    spec fit = shape_of(area).least
    if not area.is_tight() and lean(fit.share) <= 15.0 {
      identical(result, some(fit.direction))
    } else {
      result is none
    }
  }

  // Nobody is sent along an axis from layers that are all much the same.
  claim if are_all_within_20_degrees(outcrops) { result is none }

  if outcrops.size < least_outcrops { return none }
  whole = fabric.of_area(outcrops)
  proof if are_all_within_20_degrees(outcrops) { close_layers_are_tight(outcrops) }

  // A tight cluster has no fold axis. Its layers meet wherever the compass's error puts them.
  if whole.is_tight() { return none }
  least = shape_of(whole).least
  if lean(least.share) <= widest_arc { least.direction } else { none }
}

fn degrees_from(answer: Verdict, axis: Vector) -> Int? {
  :fold(known) = answer else return none
  vector.whole(known.direction.angle_to(axis))
}
