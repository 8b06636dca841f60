// Each outcrop carries equal weight. The lemmas come last.
import ./fabric { Fabric, Outcrop, average, of_area, of_each, of_outcrop }
import ./layer { million }
import ./verdict { judge }

// The verdict can't see how many readings an outcrop has, or what it's called.
pub proof fn only_averages_count(a: [Outcrop], b: [Outcrop]) {
  require a.size == b.size, every i in 0..a.size { of_outcrop(a[i]) == of_outcrop(b[i]) }
  claim identical(judge(a), judge(b))

  prove identical(of_each(a), of_each(b))
}

// Whatever is measured at one of n outcrops, and however often, it moves an entry of the area's
// fabric by no more than an nth of that entry's range.
pub proof fn no_outcrop_outvotes_the_rest(outcrops: [Outcrop], at: Int, remeasured: Outcrop) {
  require 0 <= at < outcrops.size

  spec after = of_area(outcrops.with_item_at(at, remeasured))
  claim are_within(after, of_area(outcrops), 2 * million / outcrops.size + 2)

  spec parts = outcrops.map(of_outcrop)
  spec changed = outcrops.with_item_at(at, remeasured).map(of_outcrop)
  one_part_has_one_share(parts, changed, at, of_outcrop(remeasured))
}

// No outcrop counts for more because of where it comes in the list.
pub proof fn outcrops_are_interchangeable(outcrops: [Outcrop], reordered: [Outcrop]) {
  require outcrops.size > 0, reordered.size > 0, is_permutation(reordered, outcrops)
  claim of_area(reordered) == of_area(outcrops)
}

spec fn are_within(a: Fabric, b: Fabric, gap: Int) -> Bool {
  [a.nn - b.nn, a.ee - b.ee, a.dd - b.dd, a.ne - b.ne, a.nd - b.nd, a.ed - b.ed].all(
    difference => difference.abs() <= gap
  )
}

proof fn one_part_has_one_share(parts: [Fabric], changed: [Fabric], at: Int, part: Fabric) {
  require 0 <= at < parts.size, changed == parts.with_item_at(at, part)
  claim are_within(average(changed), average(parts), 2 * million / parts.size + 2)

  change_is_shared(changed.sum(it => it.nn), parts.sum(it => it.nn), parts.size)
  change_is_shared(changed.sum(it => it.ee), parts.sum(it => it.ee), parts.size)
  change_is_shared(changed.sum(it => it.dd), parts.sum(it => it.dd), parts.size)
  change_is_shared(changed.sum(it => it.ne), parts.sum(it => it.ne), parts.size)
  change_is_shared(changed.sum(it => it.nd), parts.sum(it => it.nd), parts.size)
  change_is_shared(changed.sum(it => it.ed), parts.sum(it => it.ed), parts.size)
}

proof fn change_is_shared(after: Int, before: Int, count: Int) {
  require count > 0, (after - before).abs() <= 2 * million
  claim (after / count - before / count).abs() <= 2 * million / count + 2
}
