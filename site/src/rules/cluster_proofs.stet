// Layers that are all much the same are a tight cluster, which is why they're given no fold axis.
// The lemmas come last.
import ./fabric {
  Fabric, Outcrop, agreement, average, of_area, of_layer, of_outcrop, rounding, within_20_degrees,
}
import ./layer { million }

pub spec fn are_all_within_20_degrees(outcrops: [Outcrop]) -> Bool {
  every one in outcrops {
    every other in outcrops {
      every a in one.layers {
        every b in other.layers { agreement(of_layer(a), of_layer(b)) >= within_20_degrees }
      }
    }
  }
}

pub proof fn close_layers_are_tight(outcrops: [Outcrop]) {
  require outcrops.size > 0
  require are_all_within_20_degrees(outcrops)
  claim of_area(outcrops).is_tight()

  spec whole = of_area(outcrops)
  spec least = within_20_degrees - 2 * rounding
  prove every outcrop in outcrops {
    every measured in outcrop.layers { agreement(of_layer(measured), whole) >= least }
  } by {
    area_keeps_agreement(outcrops, of_layer(measured), within_20_degrees)
  }

  area_keeps_agreement(outcrops, whole, least)
}

proof fn average_keeps_agreement(parts: [Fabric], other: Fabric, least: Int) {
  require parts.size > 0
  require every part in parts { agreement(part, other) >= least }
  claim agreement(average(parts), other) >= least - rounding

  agreement_adds_up(parts, other, least)
  rounding_is_small(parts.sum(part => part.nn), parts.size, other.nn)
  rounding_is_small(parts.sum(part => part.ee), parts.size, other.ee)
  rounding_is_small(parts.sum(part => part.dd), parts.size, other.dd)
  rounding_is_small(parts.sum(part => part.ne), parts.size, other.ne)
  rounding_is_small(parts.sum(part => part.nd), parts.size, other.nd)
  rounding_is_small(parts.sum(part => part.ed), parts.size, other.ed)
  prove agreement(average(parts), other) * parts.size >= (least - rounding) * parts.size
}

proof fn area_keeps_agreement(outcrops: [Outcrop], other: Fabric, least: Int) {
  require outcrops.size > 0
  require every outcrop in outcrops {
    every measured in outcrop.layers { agreement(of_layer(measured), other) >= least }
  }

  claim agreement(of_area(outcrops), other) >= least - 2 * rounding

  prove every outcrop in outcrops { agreement(of_outcrop(outcrop), other) >= least - rounding } by {
    average_keeps_agreement(outcrop.layers.map(of_layer), other, least)
  }

  average_keeps_agreement(outcrops.map(of_outcrop), other, least - rounding)
}

proof fn agreement_adds_up(parts: [Fabric], other: Fabric, least: Int) {
  require every part in parts { agreement(part, other) >= least }
  claim least * parts.size
    <= parts.sum(part => part.nn) * other.nn
      + parts.sum(part => part.ee) * other.ee
      + parts.sum(part => part.dd) * other.dd
      + 2 * parts.sum(part => part.ne) * other.ne
      + 2 * parts.sum(part => part.nd) * other.nd
      + 2 * parts.sum(part => part.ed) * other.ed

  if parts.size > 0 { agreement_adds_up(parts[1..], other, least) }
}

proof fn rounding_is_small(total: Int, count: Int, factor: Int) {
  require count > 0, -million <= factor <= million
  claim (total / count) * factor * count >= total * factor - million * count
}
