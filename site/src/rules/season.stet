// The answer as it stood each night, and whether new ground is still changing it.
import time { Date }
import ./fabric { Outcrop }
import ./influence { is_stray }
import ./reading { Reading, gather }
import ./verdict { Average, Verdict, average_of, judge, judge_averages }

// An answer is steady if it moves by no more than this many degrees.
pub const steady_degrees = 3.0

// It's upset if it moves by this many in one day.
pub const upset_degrees = 8.0

// It has settled once it has stayed steady through this many days on new ground.
pub const days_to_settle = 3

// A day in the field. The verdict is on all that had been measured by that night. The day fits
// unless one of its new outcrops is a stray by that verdict.
pub data Night { key day: Date, readings: Int, new_outcrops: Int, verdict: Verdict, fits: Bool }

// What one day's readings did to the answer.
pub type Effect = no_answer | first_answer | overturned | upset(F64) | shifted(F64) | steady(F64)

pub type Standing =
  | no_answer
  | untested
  | upset
  | moving
  | contradicted
  | settling(days: Int)
  | settled(days: Int)

pub fn nights_of(readings: [Reading]) -> List<Night> {
  var by_day = Map<Date, List<Reading>>()
  for taken in readings.sorted_by(it => it.day) { by_day.get_or_insert(taken.day, []).push(taken) }

  var nights = List<Night>(), outcrops = Map<Text, Outcrop>()
  var known = List<Outcrop>(), averages = List<Average>()
  for day, batch in by_day {
    invariant identical(averages, known.map(average_of))

    for taken in batch { gather(edit outcrops, taken) }

    // A Map keeps its order, so the day's new outcrops come last.
    so_far = outcrops.values()
    new_ground = so_far[known.size..]

    // Finding a mean pole is slow, so an outcrop that hasn't changed keeps last night's average.
    averages = List.filled_by(so_far.size, i => {
      if i < known.size and known[i] == so_far[i] { averages[i] } else { average_of(so_far[i]) }
    })

    // That shortcut changes nothing, so all that `judge` claims holds of each night.
    answer = judge_averages(averages)
    prove identical(answer, judge(so_far))

    nights.push(Night {
      day,
      readings: batch.size,
      new_outcrops: new_ground.size,
      verdict: answer,
      fits: not new_ground.any(outcrop => is_stray(outcrop, answer)),
    })

    known = so_far
  }

  nights
}

// This is to a tenth of a degree, as it's shown, so that the words always agree with the figures.
fn movement(from: Night, to: Night) -> F64? {
  (try from.verdict.distance_to(to.verdict)).round_to(1)
}

pub fn effect_of(nights: [Night], at: Int) -> Effect {
  require 0 <= at < nights.size

  tonight = nights[at]
  if at == 0 or nights[at - 1].verdict.estimate() is none {
    return if tonight.verdict.estimate() is none { :no_answer } else { :first_answer }
  }

  moved = movement(nights[at - 1], tonight) else return :overturned
  if moved <= steady_degrees { return :steady(moved) }
  if moved < upset_degrees { :shifted(moved) } else { :upset(moved) }
}

fn agree(a: Night, b: Night) -> Bool { movement(a, b) is some(moved) and moved <= steady_degrees }

// The earliest night since which every answer has agreed with the latest. Each is compared with the
// latest, and not with the next, so that a slow drift doesn't pass for rest.
fn steady_since(nights: [Night]) -> Int {
  require nights.size > 0
  claim 0 <= result < nights.size
  claim every i in result..nights.size - 1 { agree(nights[i], nights[nights.size - 1]) }
  claim result == 0 or not agree(nights[result - 1], nights[nights.size - 1])

  last = nights.size - 1
  (nights[..last].find_last_where(night => not agree(night, nights[last])) else -1) + 1
}

// How many days on new ground the latest answer has come through. Going back to old outcrops
// doesn't test it, so those days aren't counted, and the count starts again after a day that didn't
// fit.
fn days_survived(nights: [Night]) -> Int {
  require nights.size > 0

  since = max(steady_since(nights), nights.find_last_where(night => not night.fits) else -1)
  nights[since + 1..].count(night => night.new_outcrops > 0)
}

pub fn standing_of(nights: [Night]) -> Standing {
  // Nobody is told to stop measuring unless three days on new ground left the answer alone.
  claim if result is :settled(_) {
    any from in 0..nights.size {
      nights[from + 1..].count(night => night.new_outcrops > 0) >= 3
        and every i in from..nights.size - 1 { agree(nights[i], nights[nights.size - 1]) }
    }
  }

  // Nor until three such days have followed every day that didn't fit.
  claim if result is :settled(_) {
    every i in 0..nights.size {
      nights[i].fits or nights[i + 1..].count(night => night.new_outcrops > 0) >= 3
    }
  }

  if nights.is_empty() { return :no_answer }
  match effect_of(nights, nights.size - 1) {
    :no_answer => :no_answer
    :first_answer => :untested
    :overturned | :upset(_) => :upset
    :shifted(_) => :moving
    :steady(_) if not nights[nights.size - 1].fits => :contradicted
    :steady(_) => match days_survived(nights) {
      0 => :untested
      days if days < days_to_settle => :settling(days)
      days => :settled(days)
    }
  }
}
