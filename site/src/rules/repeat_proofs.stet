// Measuring the same layers again changes nothing, so it can't narrow a margin. The lemmas come
// last.
import time { Date }
import ./fabric { Fabric, Outcrop, average, of_layer, of_outcrop }
import ./layer { Layer }
import ./names { OutcropKey }
import ./reading { Reading, keys_in, layers_at, outcrops_in }
import ./season { Night }
import ./season_proofs { is_in_order, is_judged, is_true_to, up_to }
import ./verdict { judge }
import ./weight_proofs { only_averages_count }

// Whether `again` has the layers of `before` in the same proportions, or has none. A vertical layer
// is the same from either side.
pub spec fn only_repeats(again: [Layer], before: [Layer]) -> Bool {
  (before.size > 0 or again.size == 0)
    and are_in_proportion(again.map(of_layer), before.map(of_layer))
}

spec fn are_in_proportion(a: [Fabric], b: [Fabric]) -> Bool {
  every part: Fabric { a.count_of(part) * b.size == b.count_of(part) * a.size }
}

// That covers taking all of an outcrop's readings again, in any order.
pub proof fn a_whole_second_visit_only_repeats(again: [Layer], before: [Layer]) {
  require is_permutation(again.map(it => it.standard()), before.map(it => it.standard()))
  claim only_repeats(again, before)

  permutation_map(again.map(it => it.standard()), before.map(it => it.standard()), of_layer)

  // On both sides, the way that a layer is written makes no difference.
  standard_keeps_fabrics(again)
  standard_keeps_fabrics(before)
}

// It also covers any number of readings at an outcrop that's all one layer.
pub proof fn one_layer_only_repeats(again: [Layer], before: [Layer]) {
  require before.size > 0, every it in before + again { it.standard() == before[0].standard() }
  claim only_repeats(again, before)

  spec same = of_layer(before[0])
  prove every it in before + again { of_layer(it) == same }
  prove every part: Fabric {
    again.map(of_layer).count_of(part) == if part == same { again.size } else { 0 }
  }
}

// Such readings add no weight, since they leave their outcrop's fabric exactly as it was.
pub proof fn repeats_keep_the_average(before: Outcrop, again: [Layer], after: Outcrop) {
  require after.layers == before.layers + again, only_repeats(again, before.layers)
  claim of_outcrop(after) == of_outcrop(before)

  spec a = again.map(of_layer)
  spec b = before.layers.map(of_layer)
  prove after.layers.map(of_layer) == b + a
  entry_is_kept(a, b, it => it.nn)
  entry_is_kept(a, b, it => it.ee)
  entry_is_kept(a, b, it => it.dd)
  entry_is_kept(a, b, it => it.ne)
  entry_is_kept(a, b, it => it.nd)
  entry_is_kept(a, b, it => it.ed)
}

// Readings that only repeat, at any number of outcrops, leave the verdict and its margin exactly as
// they were.
pub proof fn repeats_change_no_verdict(log: [Reading], again: [Reading]) {
  require log.size + again.size <= Size.max_items()
  require every key: OutcropKey { only_repeats(layers_at(again, key), layers_at(log, key)) }
  claim identical(judge(outcrops_in(log + again)), judge(outcrops_in(log)))

  spec before = outcrops_in(log)
  spec after = outcrops_in(log + again)
  old_outcrops_keep_their_order(log, again)
  prove every i in 0..before.size { of_outcrop(after[i]) == of_outcrop(before[i]) } by {
    spec key = keys_in(log)[i]
    prove after[i].layers == before[i].layers + layers_at(again, key)
    repeats_keep_the_average(before[i], layers_at(again, key), after[i])
  }

  only_averages_count(after, before)
}

// So two nights have the same verdict and margin, if the days between them only brought repeats.
pub proof fn repeats_change_no_night(log: [Reading], first: Night, last: Night) {
  require log.size <= Size.max_items(), is_in_order(log)
  require is_true_to(first, log), is_true_to(last, log), first.day <= last.day

  spec before = up_to(log, first.day)
  spec again = between(log, first.day, last.day)

  require every key: OutcropKey { only_repeats(layers_at(again, key), layers_at(before, key)) }

  claim if is_judged(before) and is_judged(up_to(log, last.day)) {
    identical(last.verdict, first.verdict)
  }

  later_days_come_last(log, first.day, last.day)
  repeats_change_no_verdict(before, again)
}

spec fn between(log: [Reading], from: Date, to: Date) -> [Reading] {
  log.filter(it => from < it.day <= to)
}

proof fn later_days_come_last(log: [Reading], from: Date, to: Date) {
  require is_in_order(log), from <= to
  claim identical(up_to(log, to), up_to(log, from) + between(log, from, to))

  if log.size > 0 {
    later_days_come_last(log[1..], from, to)
    if log[0].day > from { filter_none(log[1..], it => it.day <= from) }
  }
}

proof fn standard_keeps_fabrics(layers: [Layer]) {
  claim identical(layers.map(it => it.standard()).map(of_layer), layers.map(of_layer))
}

proof fn old_outcrops_keep_their_order(log: [Reading], again: [Reading]) {
  require every taken in again { keys_in(log).has(taken.outcrop_key()) }
  claim identical(keys_in(log + again), keys_in(log))

  if again.size > 0 { old_outcrops_keep_their_order(log, again[..again.size - 1]) }
}

proof fn entry_is_kept(a: [Fabric], b: [Fabric], entry: fn(Fabric) -> Int) {
  require b.size > 0, are_in_proportion(a, b)
  claim (b + a).sum(entry) / (b + a).size == b.sum(entry) / b.size

  sums_keep_proportion(a, b, b.size, a.size, entry)
  equal_shares_round_alike(b.sum(entry) + a.sum(entry), b.size + a.size, b.sum(entry), b.size)
}

proof fn equal_shares_round_alike(x: Int, m: Int, y: Int, n: Int) {
  require m > 0, n > 0, x * n == y * m
  claim x / m == y / n
}

// This takes out every copy of one part at a time.
proof fn sums_keep_proportion(a: [Fabric], b: [Fabric], m: Int, n: Int, entry: fn(Fabric) -> Int) {
  require every part: Fabric { a.count_of(part) * m == b.count_of(part) * n }
  claim a.sum(entry) * m == b.sum(entry) * n
  decreases a.size + b.size

  if a.size + b.size > 0 {
    spec first = (a + b)[0]
    take_out(a, first, entry)
    take_out(b, first, entry)
    sums_keep_proportion(all_but(a, first), all_but(b, first), m, n, entry)
  }
}

spec fn all_but(parts: [Fabric], gone: Fabric) -> [Fabric] { parts.filter(it => it != gone) }

proof fn take_out(parts: [Fabric], gone: Fabric, entry: fn(Fabric) -> Int) {
  spec rest = all_but(parts, gone)
  claim rest.size == parts.size - parts.count_of(gone)
  claim parts.sum(entry) == rest.sum(entry) + parts.count_of(gone) * entry(gone)
  claim every part: Fabric {
    rest.count_of(part) == if part == gone { 0 } else { parts.count_of(part) }
  }

  if parts.size > 0 { take_out(parts[1..], gone, entry) }
}
