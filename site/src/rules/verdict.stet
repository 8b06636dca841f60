// Decides whether an area's poles form one cluster, or the arc of a fold.
import ./cluster_proofs { are_all_within_20_degrees, close_layers_are_tight }
import ./fabric { Fabric, Outcrop }
import ./shape { Shape, lean, shape_of }
import ./vector { Vector }

// Some arc passes through any two points, so two outcrops show nothing.
pub const least_outcrops = 3

// How far poles may typically lie from an arc, or from the middle of a loose cluster, in degrees.
pub const widest_arc = 15.0
const widest_cluster = 30.0

// A compass is good to about 2°, so a closer fit than that is luck. This is its squared sine.
const compass_error = 0.0012

// The limits of a cluster's margin, in degrees. The least is a compass's own error.
const least_margin = 2.0
const most_margin = 90.0

// An outcrop's readings taken together. `pole` is the pole of its mean layer, and has unit length.
pub data Average { fabric: Fabric, pole: Vector }

// `margin` is the radius in degrees of a 95% confidence cone round the direction.
pub data Estimate { direction: Vector, margin: F64 }

// A cluster's estimate is its mean pole, and a fold's is its axis.
pub type Verdict = too_few | cluster(Estimate) | fold(Estimate) | scatter

pub type Kind = too_few | cluster | fold | scatter

pub fn average_of(outcrop: Outcrop) -> Average { with_pole(fabric.of_outcrop(outcrop)) }

fn with_pole(whole: Fabric) -> Average {
  Average { fabric: whole, pole: shape_of(whole).most.direction }
}

pub fn judge(outcrops: [Outcrop]) -> Verdict {
  claim (result is :too_few) == (outcrops.size < 3)
  claim if outcrops.size >= 3 and fabric.of_area(outcrops).is_tight() { result is :cluster(_) }
  claim if outcrops.size >= 3 { is_read_from(result, fabric.of_area(outcrops)) }

  // Nobody is sent looking for a fold in layers that are all much the same.
  claim if are_all_within_20_degrees(outcrops) { result is not :fold(_) }

  answer = judge_averages(fabric.of_each(outcrops).map(with_pole))
  proof if outcrops.size >= 3 and are_all_within_20_degrees(outcrops) {
    close_layers_are_tight(outcrops)
  }

  answer
}

// The same, for outcrops that have each been averaged already.
pub fn judge_averages(outcrops: [Average]) -> Verdict {
  claim (result is :too_few) == (outcrops.size < 3)
  claim if outcrops.size >= 3 and fabric.average(outcrops.map(it => it.fabric)).is_tight() {
    result is :cluster(_)
  }

  claim if outcrops.size >= 3 {
    is_read_from(result, fabric.average(outcrops.map(it => it.fabric)))
  }

  if outcrops.size < least_outcrops { return :too_few }
  whole = fabric.average(outcrops.map(it => it.fabric))
  found = shape_of(whole)
  Shape { most, middle, least } = found
  is_arc = is_drawn_out(found) and lean(least.share) <= widest_arc
  is_loose_cluster = not is_drawn_out(found) and lean(middle.share + least.share) <= widest_cluster

  // Tightness comes first, since a tiny cluster can happen to be shaped like an arc.
  if whole.is_tight() or is_loose_cluster {
    margin = fisher_angle(outcrops, most.direction)
    :cluster(Estimate { direction: most.direction, margin })
  } else if is_arc {
    margin = confidence_angle(middle.share, least.share, outcrops.size)
    :fold(Estimate { direction: least.direction, margin })
  } else {
    :scatter
  }
}

// A caller that keeps the averages, to save time, still gets all that `judge` claims.
pub proof fn averages_judge_alike(outcrops: [Outcrop], averages: [Average]) {
  require identical(averages, outcrops.map(average_of))
  claim identical(judge_averages(averages), judge(outcrops))

  prove identical(averages, fabric.of_each(outcrops).map(with_pole))
}

// README.md's table. It has its own copy of each limit, so that a slip in the code's is noticed.
spec fn is_read_from(answer: Verdict, whole: Fabric) -> Bool {
  Shape { most, middle, least } = shape_of(whole)
  is_k_under_1 = middle.share * middle.share > most.share * least.share
  is_mean = answer is :cluster(mean) and identical(mean.direction, most.direction)
  is_axis = answer is :fold(axis) and identical(axis.direction, least.direction)

  // That's the squared cosine of 20°, less the allowance for rounding.
  if fabric.agreement(whole, whole) >= 882_964 * 1_000_000 { return is_mean }
  if is_k_under_1 and lean(least.share) <= 15.0 { return is_axis }
  if not is_k_under_1 and lean(middle.share + least.share) <= 30.0 { return is_mean }
  answer is :scatter
}

// Whether Woodcock's K, which is ln(most / middle) / ln(middle / least), is less than 1.
fn is_drawn_out(found: Shape) -> Bool {
  found.middle.share * found.middle.share > found.most.share * found.least.share
}

// Fisher's α95. It counts outcrops, and not readings.
fn fisher_angle(outcrops: [Average], mean: Vector) -> F64 {
  count = F64(outcrops.size)
  resultant = resultant_of(outcrops, mean)
  cosine = 1.0 - (count - resultant) / resultant * (F64(20).pow(1.0 / (count - 1.0)) - 1.0)

  // Rounding can take that just over 1, and a wide scatter can take it under -1.
  cosine.clamp(-1.0, 1.0).acos().to_degrees().clamp(least_margin, most_margin)
}

// The length of the sum of their poles, each taken at the end nearer the mean. They're added in
// whole billionths, so that the sum is exactly the same in any order.
fn resultant_of(outcrops: [Average], mean: Vector) -> F64 {
  billion = 1e9
  var north = 0.0, east = 0.0, down = 0.0
  for outcrop in outcrops {
    scale = if outcrop.pole.dot(mean) < 0.0 { -billion } else { billion }
    north += (outcrop.pole.north * scale).round()
    east += (outcrop.pole.east * scale).round()
    down += (outcrop.pole.down * scale).round()
  }

  Vector { north, east, down }.length() / billion
}

// A principal direction is least sure toward the one whose share is nearest its own. This is its
// standard error that way, scaled by the F distribution with 2 and n - 2 degrees of freedom.
// It counts outcrops, and not readings.
fn confidence_angle(larger: F64, smaller: F64, outcrop_count: Int) -> F64 {
  scale = F64(20).pow(2.0 / F64(outcrop_count - 2)) - 1.0
  (scale * larger * max(smaller, compass_error)).sqrt().atan2(larger - smaller).to_degrees()
}

// It's rounded up, so that it never looks surer than it is.
pub fn Estimate.shown_margin(self) -> Int { vector.whole(@margin.ceil()) }

pub fn Verdict.kind(self) -> Kind {
  match self {
    :too_few => :too_few
    :cluster(_) => :cluster
    :fold(_) => :fold
    :scatter => :scatter
  }
}

pub fn Verdict.estimate(self) -> Estimate? {
  match self {
    :cluster(estimate) | :fold(estimate) => estimate
    else => none
  }
}

// How many degrees apart two answers are, or none unless both are folds or both are clusters.
pub fn Verdict.distance_to(self, other: Verdict) -> F64? {
  if @kind() != other.kind() { return none }
  (try @estimate()).direction.angle_to((try other.estimate()).direction)
}
