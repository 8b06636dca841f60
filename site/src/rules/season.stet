// The answer as it stood each night, and whether new ground is still changing it.
import time { Date }
import ./fabric { Outcrop }
import ./influence { is_stray }
import ./names { OutcropKey }
import ./reading { Reading, gather, gathered_in_order, is_gathered, outcrops_in }
import ./season_proofs {
  are_nights_before, is_answer_to, is_in_order, is_morning_of, is_true_to, night_ends_day, sums_up,
}
import ./verdict { Average, Verdict, average_of, averages_judge_alike, judge_averages }

// An answer is steady if it moves by no more than this many degrees.
pub const steady_degrees = 3.0

// It's upset if it moves by this many in one day.
pub const upset_degrees = 8.0

// It has settled once it has stayed steady through this many days on new ground.
pub const days_to_settle = 3

// A day in the field. The verdict is on all that had been measured by that night. The day fits
// unless an outcrop that was measured that day has become a stray.
pub data Night { key day: Date, readings: Int, new_outcrops: Int, verdict: Verdict, fits: Bool }

// What one day's readings did to the answer.
pub type Effect = no_answer | first_answer | overturned | upset(F64) | shifted(F64) | steady(F64)

pub type Standing =
  | no_answer
  | untested
  | upset
  | moving
  | contradicted
  | resting_on_one
  | settling(days: Int)
  | settled(days: Int)

pub fn nights_of(readings: [Reading]) -> List<Night> {
  // Each day that has a reading has just one night, and they're in order.
  claim every i in 1..result.size { result[i - 1].day < result[i].day }
  claim every taken in readings { result.any(night => night.day == taken.day) }

  // Each night is judged on every reading up to then, gathered once, and on no other.
  claim every night in result { is_true_to(night, by_day(readings)) }

  log = by_day(readings)
  var nights = List<Night>(), outcrops = Map<OutcropKey, Outcrop>(), morning = 0
  var known = List<Outcrop>(), averages = List<Average>(), answer = Verdict.too_few
  for at, taken in log {
    // Every reading so far is gathered, and `known`, its averages and its answer are last night's.
    invariant is_gathered(outcrops, log[..at]) and identical(averages, known.map(average_of))
    invariant is_morning_of(log, morning, at) and are_nights_before(nights, log, morning)
    invariant identical(known, outcrops_in(log[..morning])) and is_answer_to(answer, known)

    gather(edit outcrops, log, at)
    if at + 1 < log.size and log[at + 1].day == taken.day { continue }

    so_far = outcrops.values()
    averages = refreshed(averages, known, so_far)
    tonight = night_of(taken.day, at + 1 - morning, so_far, averages, known, answer)
    proof gathered_in_order(outcrops, log[..at + 1])
    proof night_ends_day(nights, tonight, log, morning, at)

    answer = tonight.verdict
    nights.push(tonight)
    known = so_far
    morning = at + 1
  }

  nights
}

pub fn by_day(readings: [Reading]) -> List<Reading> {
  claim is_permutation(result, readings) and is_in_order(result)

  readings.sorted_by(it => it.day)
}

// Finding a mean pole is slow, so an outcrop that hasn't changed keeps last night's average.
fn refreshed(averages: [Average], known: [Outcrop], so_far: [Outcrop]) -> List<Average> {
  proved require identical(averages, known.map(average_of))
  claim identical(result, so_far.map(average_of))

  List.filled_by(so_far.size, i => {
    if i < known.size and known[i] == so_far[i] { averages[i] } else { average_of(so_far[i]) }
  })
}

// Outcrops are in the order of their first visits, so the day's new ones follow the `known` ones.
fn night_of(
  day: Date,
  readings: Int,
  so_far: [Outcrop],
  averages: [Average],
  known: [Outcrop],
  last_answer: Verdict,
) -> Night {
  proved require identical(averages, so_far.map(average_of)), is_answer_to(last_answer, known)
  claim is_answer_to(result.verdict, so_far)
  claim result.day == day and result.readings == readings and sums_up(result, so_far, known)

  new_ground = so_far[known.size..]
  answer = judge_averages(averages)
  proof averages_judge_alike(so_far, averages)

  has_new_stray = new_ground.any(outcrop => is_stray(outcrop, answer)) or any i, earlier in known {
    so_far[i].layers.size > earlier.layers.size
      and is_stray(so_far[i], answer)
      and not is_stray(earlier, last_answer)
  }

  Night { day, readings, new_outcrops: new_ground.size, verdict: answer, fits: not has_new_stray }
}

// This is to a tenth of a degree, as it's shown, so that the words always agree with the figures.
fn movement(from: Night, to: Night) -> F64? {
  (try from.verdict.distance_to(to.verdict)).round_to(1)
}

pub fn effect_of(nights: [Night], at: Int) -> Effect {
  require 0 <= at < nights.size

  tonight = nights[at]
  if at == 0 or nights[at - 1].verdict.estimate() is none {
    return if tonight.verdict.estimate() is none { :no_answer } else { :first_answer }
  }

  moved = movement(nights[at - 1], tonight) else return :overturned
  if moved <= steady_degrees { return :steady(moved) }
  if moved < upset_degrees { :shifted(moved) } else { :upset(moved) }
}

fn agree(a: Night, b: Night) -> Bool {
  // The claims about settling rest on this, so it's held to a limit of its own.
  claim result
    == (a.verdict.kind() == b.verdict.kind()
      and a.verdict.estimate() is some(from)
      and b.verdict.estimate() is some(to)
      and from.direction.angle_to(to.direction).round_to(1) <= 3.0)

  movement(a, b) is some(moved) and moved <= steady_degrees
}

// The earliest night since which every answer has agreed with the latest. Each is compared with the
// latest, and not with the next, so that a slow drift doesn't pass for rest.
fn steady_since(nights: [Night]) -> Int {
  require nights.size > 0
  claim 0 <= result < nights.size
  claim every i in result..nights.size - 1 { agree(nights[i], nights[nights.size - 1]) }
  claim result == 0 or not agree(nights[result - 1], nights[nights.size - 1])

  last = nights.size - 1
  (nights[..last].find_last_where(night => not agree(night, nights[last])) else -1) + 1
}

// How many days on new ground the latest answer has come through. Going back to old outcrops
// doesn't test it, so those days aren't counted, and the count starts again after a day that didn't
// fit.
fn days_survived(nights: [Night]) -> Int {
  require nights.size > 0

  since = max(steady_since(nights), nights.find_last_where(night => not night.fits) else -1)
  nights[since + 1..].count(night => night.new_outcrops > 0)
}

// `keystones` are the outcrops that the last night's fold rests on, if it's a fold.
pub fn standing_of(nights: [Night], keystones: [Text]) -> Standing {
  // Nobody is told to stop measuring unless three days on new ground left the answer alone.
  claim if result is :settled(_) {
    any from in 0..nights.size {
      nights[from + 1..].count(night => night.new_outcrops > 0) >= 3
        and every i in from..nights.size - 1 { agree(nights[i], nights[nights.size - 1]) }
    }
  }

  // Nor until three such days have followed every day that didn't fit.
  claim if result is :settled(_) {
    every i in 0..nights.size {
      nights[i].fits or nights[i + 1..].count(night => night.new_outcrops > 0) >= 3
    }
  }

  // Nor while a fold rests on one outcrop, and then it isn't even settling.
  claim if result is :settling(_) | :settled(_) { keystones.is_empty() }

  // But once all that is so, it has settled.
  claim every from in 0..nights.size {
    if nights[from + 1..].count(night => night.new_outcrops > 0) >= 3
        and (every i in from..nights.size - 1 {
          agree(nights[i], nights[nights.size - 1]) and nights[i + 1].fits
        }) {
      if keystones.is_empty() { result is :settled(_) } else { result is :resting_on_one }
    }
  }

  if nights.is_empty() { return :no_answer }
  match effect_of(nights, nights.size - 1) {
    :no_answer => :no_answer
    :first_answer => :untested
    :overturned | :upset(_) => :upset
    :shifted(_) => :moving
    :steady(_) if not nights[nights.size - 1].fits => :contradicted
    :steady(_) => match days_survived(nights) {
      0 => :untested
      _ if not keystones.is_empty() => :resting_on_one
      days if days < days_to_settle => :settling(days)
      days => :settled(days)
    }
  }
}
