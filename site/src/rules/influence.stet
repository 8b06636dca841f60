// How well each outcrop fits the answer, and how much the answer leans on it.
import ./fabric { Outcrop }
import ./layer { Layer }
import ./vector { pole_of, whole }
import ./verdict { Average, Verdict, average_of, judge_averages }

// An outcrop is a stray if it's this many degrees off the mean or the arc, or more.
pub const stray_degrees = 31

// `misfit` is in degrees, and `without` is what the verdict would be if this outcrop were left out.
pub data Influence { outcrop: Outcrop, mean: Layer, misfit: F64?, without: Verdict }

pub fn influences_of(outcrops: [Outcrop]) -> List<Influence> {
  averages = outcrops.map(average_of)
  answer = judge_averages(averages)
  List.filled_by(outcrops.size, i => Influence {
    outcrop: outcrops[i],
    mean: averages[i].pole.as_layer(),
    misfit: misfit(outcrops[i], answer),
    without: judge_averages(all_but(averages, i)),
  })
}

fn all_but(averages: [Average], left_out: Int) -> List<Average> {
  averages[..left_out] + averages[left_out + 1..]
}

// How far its points are from a fold's arc or a cluster's mean, on average.
fn misfit(outcrop: Outcrop, answer: Verdict) -> F64? {
  direction = (try answer.estimate()).direction
  angle = outcrop.layers.sum(it => pole_of(it).angle_to(direction)) / F64(outcrop.layers.size)
  if answer is :fold(_) { (90.0 - angle).abs() } else { angle }
}

// The misfit is rounded as the table of outcrops shows it, so that the two always agree.
pub fn is_stray(outcrop: Outcrop, answer: Verdict) -> Bool {
  misfit(outcrop, answer) is some(degrees) and whole(degrees) >= stray_degrees
}

// One slumped block or slip of the pen can stretch a cluster into an arc. These are the outcrops
// without any one of which there would be just a cluster.
pub fn keystones(influences: [Influence]) -> List<Text> {
  influences.filter(it => it.without is :cluster(_)).map(it => it.outcrop.name)
}
