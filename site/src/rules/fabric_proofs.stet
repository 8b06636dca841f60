// The brief's rules about averaging, proved of the fabric. The lemmas that they use come last.
import ./fabric {
  Fabric, Outcrop, agreement, average, of_area, of_layer, of_outcrop, rounding, within_20_degrees,
}
import ./layer { million }

// Whatever is measured at one of n outcrops, and however often, it moves an entry of the area's
// fabric by no more than an nth of that entry's range.
pub proof fn no_outcrop_outvotes_the_rest(outcrops: [Outcrop], at: Int, remeasured: Outcrop) {
  require 0 <= at < outcrops.size

  spec after = of_area(outcrops.with_item_at(at, remeasured))
  claim are_within(after, of_area(outcrops), 2 * million / outcrops.size + 2)

  spec parts = outcrops.map(of_outcrop)
  spec changed = outcrops.with_item_at(at, remeasured).map(of_outcrop)
  one_part_has_one_share(parts, changed, at, of_outcrop(remeasured))
}

// No outcrop counts for more because of where it comes in the list.
pub proof fn outcrops_are_interchangeable(outcrops: [Outcrop], reordered: [Outcrop]) {
  require outcrops.size > 0, reordered.size > 0, is_permutation(reordered, outcrops)
  claim of_area(reordered) == of_area(outcrops)
}

pub spec fn are_all_within_20_degrees(outcrops: [Outcrop]) -> Bool {
  every one in outcrops {
    every other in outcrops {
      every a in one.layers {
        every b in other.layers { agreement(of_layer(a), of_layer(b)) >= within_20_degrees }
      }
    }
  }
}

proof fn average_keeps_agreement(parts: [Fabric], other: Fabric, least: Int) {
  require parts.size > 0
  require every part in parts { agreement(part, other) >= least }
  claim agreement(average(parts), other) >= least - rounding

  agreement_adds_up(parts, other, least)
  rounding_is_small(parts.sum(part => part.nn), parts.size, other.nn)
  rounding_is_small(parts.sum(part => part.ee), parts.size, other.ee)
  rounding_is_small(parts.sum(part => part.dd), parts.size, other.dd)
  rounding_is_small(parts.sum(part => part.ne), parts.size, other.ne)
  rounding_is_small(parts.sum(part => part.nd), parts.size, other.nd)
  rounding_is_small(parts.sum(part => part.ed), parts.size, other.ed)
  prove agreement(average(parts), other) * parts.size >= (least - rounding) * parts.size
}

proof fn area_keeps_agreement(outcrops: [Outcrop], other: Fabric, least: Int) {
  require outcrops.size > 0
  require every outcrop in outcrops {
    every measured in outcrop.layers { agreement(of_layer(measured), other) >= least }
  }

  claim agreement(of_area(outcrops), other) >= least - 2 * rounding

  prove every outcrop in outcrops { agreement(of_outcrop(outcrop), other) >= least - rounding } by {
    average_keeps_agreement(outcrop.layers.map(of_layer), other, least)
  }

  average_keeps_agreement(outcrops.map(of_outcrop), other, least - rounding)
}

pub proof fn close_layers_are_tight(outcrops: [Outcrop]) {
  require outcrops.size > 0
  require are_all_within_20_degrees(outcrops)
  claim of_area(outcrops).is_tight()

  spec whole = of_area(outcrops)
  spec least = within_20_degrees - 2 * rounding
  prove every outcrop in outcrops {
    every measured in outcrop.layers { agreement(of_layer(measured), whole) >= least }
  } by {
    area_keeps_agreement(outcrops, of_layer(measured), within_20_degrees)
  }

  area_keeps_agreement(outcrops, whole, least)
}

proof fn agreement_adds_up(parts: [Fabric], other: Fabric, least: Int) {
  require every part in parts { agreement(part, other) >= least }
  claim least * parts.size
    <= parts.sum(part => part.nn) * other.nn
      + parts.sum(part => part.ee) * other.ee
      + parts.sum(part => part.dd) * other.dd
      + 2 * parts.sum(part => part.ne) * other.ne
      + 2 * parts.sum(part => part.nd) * other.nd
      + 2 * parts.sum(part => part.ed) * other.ed

  if parts.size > 0 { agreement_adds_up(parts[1..], other, least) }
}

proof fn rounding_is_small(total: Int, count: Int, factor: Int) {
  require count > 0, -million <= factor <= million
  claim (total / count) * factor * count >= total * factor - million * count
}

spec fn are_within(a: Fabric, b: Fabric, gap: Int) -> Bool {
  [a.nn - b.nn, a.ee - b.ee, a.dd - b.dd, a.ne - b.ne, a.nd - b.nd, a.ed - b.ed].all(
    difference => difference.abs() <= gap
  )
}

proof fn one_part_has_one_share(parts: [Fabric], changed: [Fabric], at: Int, part: Fabric) {
  require 0 <= at < parts.size, changed == parts.with_item_at(at, part)
  claim are_within(average(changed), average(parts), 2 * million / parts.size + 2)

  change_is_shared(changed.sum(it => it.nn), parts.sum(it => it.nn), parts.size)
  change_is_shared(changed.sum(it => it.ee), parts.sum(it => it.ee), parts.size)
  change_is_shared(changed.sum(it => it.dd), parts.sum(it => it.dd), parts.size)
  change_is_shared(changed.sum(it => it.ne), parts.sum(it => it.ne), parts.size)
  change_is_shared(changed.sum(it => it.nd), parts.sum(it => it.nd), parts.size)
  change_is_shared(changed.sum(it => it.ed), parts.sum(it => it.ed), parts.size)
}

proof fn change_is_shared(after: Int, before: Int, count: Int) {
  require count > 0, (after - before).abs() <= 2 * million
  claim (after / count - before / count).abs() <= 2 * million / count + 2
}
