// What the finding says of a fold's hinges.
import ../rules/hinge { Hinge, gentlest_dip, lack_of, steep_plunge, steepest_dip }
import ../rules/layer { turn }
import ../rules/vector { Line }
import ../viewing
import ../words

const most_hinges = 3
const either_kind = "could be an arch or a trough"

pub view Hinges() {
  axis = viewing.axis else return

  <div class="hinges">
    if viewing.hinges.is_empty() { <p>{what_is_lacking(axis)}</p> }
    for i, it in viewing.hinges[..min(viewing.hinges.size, most_hinges)] key i {
      match it.kind {
        :known(bend) => <p><strong>{words.a_bend(bend)}</strong>" {whereabouts(it)}"</p>
        :in_doubt => <p><strong>"A hinge"</strong>" {whereabouts(it)} It {either_kind}."</p>
      }
    }
    if viewing.hinges.size > most_hinges { <p>{about_unlisted(viewing.hinges[most_hinges..])}</p> }
    if viewing.has_hinge_in_doubt {
      <p class="warning">"To tell which, measure the two limbs straight across from each other."</p>
    }
  </div>
}

fn whereabouts(it: Hinge) -> Text {
  "lies between {it.left.name} and {it.right.name}, in a gap of {it.gap().with_commas()} m."
}

fn about_unlisted(hinges: [Hinge]) -> Text {
  doubts = match hinges.count(it => it.kind == :in_doubt) {
    0 => ""
    count => ", including {count} that {either_kind}"
  }

  "The map has {hinges.size.with_noun("more hinge", "more hinges")}{doubts}."
}

fn what_is_lacking(axis: Line) -> Text {
  (to_left, to_right) = (words.compass(turn(axis.trend, -90)), words.compass(turn(axis.trend, 90)))
  unplaced = match viewing.unplaced_count {
    0 => ""
    count => " {count.with_noun("outcrop has", "outcrops have")} no position."
  }

  match lack_of(axis, viewing.sites) {
    :too_steep => "No hinge is sought, since that takes an axis that plunges under {steep_plunge}°."
    :no_positions => "No hinge yet. Give the outcrops positions, to tell an arch from a trough."
    :too_few(left, right) => "No hinge yet. It takes two placed outcrops that dip each way across the axis, by {gentlest_dip}° to {steepest_dip}°, and aren't strays. You have {left} to the {to_left} and {right} to the {to_right}.{unplaced}"
    :too_close => "No hinge yet. Outcrops that dip opposite ways are under 1 m apart across the axis, and without them there aren't two on each side.{unplaced}"
    :no_pairs => "No hinge yet. It takes two neighbours that dip {to_left}, and two that dip {to_right}. An outcrop with no such neighbour may be a slump.{unplaced}"
  }
}
