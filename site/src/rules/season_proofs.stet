// What it means for a night to be true to the log, and the lemmas that show it.
import time { Date }
import ./cluster_proofs { are_all_within_20_degrees }
import ./fabric { Outcrop, agreement, of_layer, within_20_degrees }
import ./influence { influences_of, is_stray, keystones }
import ./names { OutcropKey }
import ./reading { Reading, outcrop_at, keys_in, outcrops_in }
import ./season { Night, standing_of }
import ./verdict { Verdict, judge }

// The night's counts, its verdict and whether it fits are those of the log up to its day.
pub spec fn is_true_to(night: Night, log: [Reading]) -> Bool {
  opaque

  require log.size <= Size.max_items()

  (earlier, so_far) = (before(log, night.day), up_to(log, night.day))
  night.readings == so_far.size - earlier.size
    and night.readings > 0
    and sums_up(night, outcrops_in(so_far), outcrops_in(earlier))
}

// `known` has the first of the outcrops, as they were before this day.
pub spec fn sums_up(night: Night, outcrops: [Outcrop], known: [Outcrop]) -> Bool {
  opaque

  require outcrops.size <= Size.max_items()

  known.size <= outcrops.size
    and night.new_outcrops == outcrops.size - known.size
    and is_answer_to(night.verdict, outcrops)
    and if judge(outcrops) returns _ and judge(known) returns _ {
      night.fits == not any i in 0..outcrops.size { becomes_a_stray(outcrops, known, i) }
    }
}

spec fn becomes_a_stray(outcrops: [Outcrop], known: [Outcrop], i: Int) -> Bool {
  opaque

  require 0 <= i < outcrops.size <= Size.max_items(), known.size <= outcrops.size

  is_stray(outcrops[i], judge(outcrops))
    and (i >= known.size
      or (outcrops[i].layers.size > known[i].layers.size and not is_stray(known[i], judge(known))))
}

pub spec fn is_answer_to(answer: Verdict, outcrops: [Outcrop]) -> Bool {
  require outcrops.size <= Size.max_items()

  if judge(outcrops) returns judged { identical(answer, judged) }
}

// A day fits unless an outcrop that was measured that day, new or old, became a stray. With the
// claims on `standing_of`, nothing is settled until three days with new outcrops have followed.
pub proof fn a_day_fits_unless_it_makes_a_stray(night: Night, log: [Reading]) {
  require log.size <= Size.max_items(), is_in_order(log), is_true_to(night, log)

  spec earlier = before(log, night.day)
  spec so_far = up_to(log, night.day)

  require is_judged(earlier), is_judged(so_far)

  claim night.fits == not any key in keys_in(during(log, night.day)) {
    is_stray_in(so_far, key) and not is_stray_in(earlier, key)
  }

  the_day_comes_last(log, night.day)
  fitting_goes_by_key(night, earlier, during(log, night.day))
}

spec fn is_stray_in(readings: [Reading], key: OutcropKey) -> Bool {
  require readings.size <= Size.max_items()

  keys_in(readings).has(key) and is_stray(outcrop_at(readings, key), judge(outcrops_in(readings)))
}

// Nobody is told to stop, or that she's on the way to it, over a fold that one slumped block made.
pub proof fn a_settled_fold_can_spare_any_outcrop(nights: [Night], outcrops: [Outcrop]) {
  require nights.size <= Size.max_items(), outcrops.size <= Size.max_items()
  claim if influences_of(outcrops) returns rows
      and standing_of(nights, keystones(rows)) is :settling(_) | :settled(_) {
    every i in 0..outcrops.size { judge(outcrops.without(i)) is not :cluster(_) }
  }
}

// On no night is anyone sent looking for a fold in readings that are all much the same.
pub proof fn close_readings_are_never_a_fold(night: Night, log: [Reading]) {
  require log.size <= Size.max_items(), is_true_to(night, log)

  spec so_far = up_to(log, night.day)

  require every a in so_far {
    every b in so_far {
      agreement(of_layer(a.layer), of_layer(b.layer)) >= within_20_degrees
    }
  }

  claim if is_judged(so_far) { night.verdict is not :fold(_) }

  reading.gathering_invents_no_layer(so_far)
  prove are_all_within_20_degrees(outcrops_in(so_far))
}

// The prover can't rule out that `judge` overflows or runs out of memory, so some claims leave that
// out.
pub spec fn is_judged(readings: [Reading]) -> Bool {
  readings.size <= Size.max_items() and judge(outcrops_in(readings)) returns _
}

spec fn before(log: [Reading], day: Date) -> [Reading] { log.filter(it => it.day < day) }

pub spec fn during(log: [Reading], day: Date) -> [Reading] { log.filter(it => it.day == day) }

pub spec fn up_to(log: [Reading], day: Date) -> [Reading] { log.filter(it => it.day <= day) }

pub spec fn is_in_order(log: [Reading]) -> Bool {
  every j in 0..log.size {
    every i in 0..j { log[i].day <= log[j].day }
  }
}

// Whether the day of the reading at `at` begins at `morning`. Past the end, they're the same.
pub spec fn is_morning_of(log: [Reading], morning: Int, at: Int) -> Bool {
  if not (0 <= morning <= at < log.size) { return morning == at and at == log.size }
  log[morning].day == log[at].day and (morning == 0 or log[morning - 1].day < log[at].day)
}

// Whether these are the nights of the readings before `morning`.
pub spec fn are_nights_before(nights: [Night], log: [Reading], morning: Int) -> Bool {
  opaque

  require log.size <= Size.max_items()

  0 <= morning <= log.size
    and (every i in 1..nights.size { nights[i - 1].day < nights[i].day })
    and (every i in 0..morning { nights.any(night => night.day == log[i].day) })
    and every night in nights {
      morning > 0 and night.day <= log[morning - 1].day and is_true_to(night, log)
    }
}

pub proof fn night_ends_day(
  nights: [Night],
  tonight: Night,
  log: [Reading],
  morning: Int,
  at: Int,
) {
  require log.size <= Size.max_items(), is_in_order(log), at < log.size
  require is_morning_of(log, morning, at), is_morning_of(log, at + 1, at + 1)
  require are_nights_before(nights, log, morning)
  require tonight.day == log[at].day, tonight.readings == at + 1 - morning
  require sums_up(tonight, outcrops_in(log[..at + 1]), outcrops_in(log[..morning]))
  claim are_nights_before(nights + [tonight], log, at + 1)

  day_is_a_run(log, morning, at)
}

proof fn day_is_a_run(log: [Reading], morning: Int, at: Int) {
  require is_in_order(log), at < log.size
  require is_morning_of(log, morning, at), is_morning_of(log, at + 1, at + 1)
  claim identical(before(log, log[at].day), log[..morning])
  claim identical(up_to(log, log[at].day), log[..at + 1])

  spec day = log[at].day
  filter_is_prefix(log, it => it.day < day, morning)
  filter_is_prefix(log, it => it.day <= day, at + 1)
}

proof fn filter_is_prefix(log: [Reading], keeps: fn(Reading) -> Bool, size: Int) {
  require 0 <= size <= log.size, every i, taken in log { keeps(taken) == (i < size) }
  claim identical(log.filter(keeps), log[..size])
}

proof fn fitting_goes_by_key(night: Night, earlier: [Reading], fresh: [Reading]) {
  require earlier.size + fresh.size <= Size.max_items()

  spec so_far = earlier + fresh

  require is_judged(earlier), is_judged(so_far)
  require sums_up(night, outcrops_in(so_far), outcrops_in(earlier))

  claim night.fits
    == not any key in keys_in(fresh) { is_stray_in(so_far, key) and not is_stray_in(earlier, key) }

  spec known = outcrops_in(earlier)
  spec outcrops = outcrops_in(so_far)
  spec keys = keys_in(so_far)
  old_outcrops_come_first(earlier, fresh)
  prove every i, key in keys {
    becomes_a_stray(outcrops, known, i)
      == (keys_in(fresh).has(key) and is_stray_in(so_far, key) and not is_stray_in(earlier, key))
  } by {
    prove is_stray_in(earlier, key) == (i < known.size and is_stray(known[i], judge(known)))

    // It was measured that day just when it's new or has gained a layer.
    prove keys_in(fresh).has(key)
      == (i >= known.size or outcrops[i].layers.size > known[i].layers.size)
  }

  prove night.fits == not any i in 0..outcrops.size { becomes_a_stray(outcrops, known, i) }
}

proof fn old_outcrops_come_first(earlier: [Reading], fresh: [Reading]) {
  spec known = keys_in(earlier)
  claim known.size <= keys_in(earlier + fresh).size
  claim every i, key in keys_in(earlier + fresh) {
    if i < known.size { key == known[i] } else { not known.has(key) }
  }

  if fresh.size > 0 { old_outcrops_come_first(earlier, fresh[..fresh.size - 1]) }
}

proof fn the_day_comes_last(log: [Reading], day: Date) {
  require is_in_order(log)
  claim identical(up_to(log, day), before(log, day) + during(log, day))

  if log.size > 0 {
    the_day_comes_last(log[1..], day)
    if log[0].day >= day { filter_none(log[1..], it => it.day < day) }
  }
}
