// The two lines of the day-by-day trace: the answer's bearing, and its slope.
import ../rules/layer { Bearing, Slope }
import ../rules/verdict { Kind, Verdict }

pub data Angles { bearing: Bearing, slope: Slope }

// Each height is from 0 at the foot of its lane to 1 at the top.
pub data Mark { angles: Angles, bearing_height: F64, slope_height: F64 }

// A lane covers at least this many degrees, so that a wobble of one doesn't look like an upset.
const least_span = 16

// The lines follow one kind of answer, since an axis and a mean layer can't be compared.
pub fn kind_to_follow(verdicts: [Verdict]) -> Kind {
  verdicts.last_where(it => it.estimate() is not none)?.kind() else :fold
}

// One for each night, or none where that night had another kind of answer.
pub fn marks(verdicts: [Verdict]) -> List<Mark?> {
  followed = kind_to_follow(verdicts)
  place(verdicts.map(it => if it.kind() == followed { angles_of(it) } else { none }))
}

fn angles_of(answer: Verdict) -> Angles? {
  direction = (try answer.estimate()).direction
  if answer is :fold(_) {
    axis = direction.as_line()
    return Angles { bearing: axis.trend, slope: axis.plunge }
  }

  mean = direction.as_layer()
  Angles { bearing: mean.direction, slope: mean.dip }
}

fn place(nights: [Angles?]) -> List<Mark?> {
  known = nights.filter_map(it => it)
  latest = known.last() else return List.filled(nights.size, none)
  bearings = known.map(it => beside(it, latest).0)
  slopes = known.map(it => beside(it, latest).1)
  nights.map(night => {
    angles = try night
    (bearing, slope) = beside(angles, latest)
    some(Mark {
      angles,
      bearing_height: height(bearing, bearings),
      slope_height: height(slope, slopes),
    })
  })
}

// Writes an answer in the way that's nearest to the latest, so that the lines don't leap when it
// crosses north, or tips through the horizontal or the vertical. The bearing counts from the
// latest.
fn beside(it: Angles, latest: Angles) -> (Int, Int) {
  swing = (it.bearing - latest.bearing + 180).floor_mod(360) - 180
  if swing.abs() <= 90 { return (swing, it.slope) }
  (swing.floor_mod(360) - 180, if it.slope < 45 { -it.slope } else { 180 - it.slope })
}

fn height(value: Int, among: [Int]) -> F64 {
  (low, high) = (among.min() else value, among.max() else value)
  0.5 + (F64(value) - F64(low + high) / 2.0) / F64(max(high - low, least_span))
}
