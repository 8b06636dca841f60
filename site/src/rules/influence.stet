// How well each outcrop fits the answer, and how much the answer leans on it.
import ./cluster_proofs { are_all_within_20_degrees }
import ./fabric { Outcrop }
import ./layer { Layer }
import ./vector { pole_of, whole }
import ./verdict { Average, Verdict, average_of, averages_judge_alike, judge, judge_averages }

// An outcrop is a stray if it's this many degrees off the mean or the arc, or more.
pub table Straying | degrees: Int {
  on_average       | 31
  by_one_reading   | 45
}

// `misfit` and `farthest` are in degrees, and `without` is what the verdict would be if this
// outcrop were left out.
pub data Influence { outcrop: Outcrop, mean: Layer, misfit: F64?, farthest: F64?, without: Verdict }

pub fn influences_of(outcrops: [Outcrop]) -> List<Influence> {
  claim result.map(it => it.outcrop) == outcrops
  claim every i, row in result { identical(row.misfit, misfit(outcrops[i], judge(outcrops))) }
  claim every i, row in result {
    identical(row.farthest, farthest(outcrops[i], judge(outcrops)))
  }

  // Leaving an outcrop out is the same as never having measured it. So layers that are all much the
  // same aren't a fold, however odd the one that's left out.
  claim every i, row in result {
    identical(row.without, judge(outcrops.without(i)))
      and if are_all_within_20_degrees(outcrops.without(i)) { row.without is not :fold(_) }
  }

  averages = outcrops.map(average_of)
  answer = judge_averages(averages)
  proof averages_judge_alike(outcrops, averages)

  List.filled_by(outcrops.size, i => {
    others = all_but(averages, i)
    without = judge_averages(others)
    proof averages_judge_alike(outcrops.without(i), others)

    Influence {
      outcrop: outcrops[i],
      mean: averages[i].pole.as_layer(),
      misfit: misfit(outcrops[i], answer),
      farthest: farthest(outcrops[i], answer),
      without,
    }
  })
}

fn all_but(averages: [Average], left_out: Int) -> List<Average> {
  averages[..left_out] + averages[left_out + 1..]
}

// How far its points are from a fold's arc or a cluster's mean, on average.
fn misfit(outcrop: Outcrop, answer: Verdict) -> F64? {
  direction = (try answer.estimate()).direction
  angle = outcrop.layers.sum(it => pole_of(it).angle_to(direction)) / F64(outcrop.layers.size)
  off_pattern(angle, answer)
}

// The same, for its farthest point alone, which its ordinary readings can't dilute.
fn farthest(outcrop: Outcrop, answer: Verdict) -> F64? {
  direction = (try answer.estimate()).direction
  outcrop.layers.map(it => off_pattern(pole_of(it).angle_to(direction), answer)).max()
}

// `angle` is from the answer's direction, and a fold's arc is at right angles to that.
fn off_pattern(angle: F64, answer: Verdict) -> F64 {
  if answer is :fold(_) { (90.0 - angle).abs() } else { angle }
}

// The angle is rounded as the table of outcrops shows it, so that the two always agree.
pub fn Straying.is_reached_by(self, angle: F64?) -> Bool {
  angle is some(off) and whole(off) >= @degrees
}

// Why it's a stray, if it is one. Its average comes first, if both are far off.
pub fn straying_of(outcrop: Outcrop, answer: Verdict) -> Straying? {
  if Straying.on_average.is_reached_by(misfit(outcrop, answer)) { return :on_average }
  if Straying.by_one_reading.is_reached_by(farthest(outcrop, answer)) { return :by_one_reading }
  none
}

pub fn is_stray(outcrop: Outcrop, answer: Verdict) -> Bool {
  straying_of(outcrop, answer) is not none
}

// One slumped block or slip of the pen can stretch a cluster into an arc. These are the outcrops
// without any one of which there would be just a cluster.
pub fn keystones(influences: [Influence]) -> List<Text> {
  claim result.is_empty() == every row in influences { row.without is not :cluster(_) }

  influences.filter(it => it.without is :cluster(_)).map(it => it.outcrop.name)
}
