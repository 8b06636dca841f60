// The verdict, in figures and in words.
import locale
import ../rules/influence { Straying, straying_of }
import ../rules/season { Standing, days_to_settle, effect_of, steady_degrees }
import ../rules/verdict { Estimate, Verdict, least_outcrops }
import ../viewing
import ../words
import ./hinges { Hinges }

const wide_margin = 20.0
const most_names = 3

pub view Finding() {
  live outcrops = viewing.outcrops.size.with_noun("outcrop", "outcrops")

  <section class="finding kind-{viewing.answer.kind().name}" aria-label="Finding">
    <hgroup>
      <p class="eyebrow tally">
        "{viewing.readings.size.with_noun("reading", "readings")} at {@outcrops}"
      </p>
      <h2>
        if viewing.log.is_empty() { "A fresh page" } else { {words.title(viewing.answer.kind())} }
      </h2>
    </hgroup>
    match viewing.answer {
      :fold(axis) => <Figure
        label="Fold axis, plunge → trend"
        angles={words.line_angles(axis.direction.as_line())}
        estimate={axis}
      />
      :cluster(mean) => <Figure
        label="Mean layer, dip → direction"
        angles={words.layer_angles(mean.direction.as_layer())}
        estimate={mean}
      />
      else => {}
    }
    <p class="explanation">{explanation(viewing.answer, viewing.outcrops.size)}</p>
    if viewing.answer is :fold(axis) and caution(axis) is some(doubt) {
      <p class="caution warning">{doubt}</p>
    }
    <Hinges/>
    <Strays/>
    <Progress/>
  </section>
}

view Figure(label: Str, angles: Str, estimate: Estimate) {
  <dl>
    <dt>{label}</dt>
    <dd>"{angles} " <small>{words.margin(estimate)}</small></dd>
  </dl>
}

// A reason to doubt the fold, if there is one.
fn caution(axis: Estimate) -> Text? {
  names = viewing.keystones
  if names.is_empty() {
    return if axis.margin > wide_margin {
      "The margin is wide, so take this as a first guess."
    } else {
      none
    }
  }

  which = if names.size <= most_names {
    locale.list(names, :disjunction)
  } else {
    "any one of {names.size} outcrops"
  }

  "Without {which}, this would be one cluster. Check those readings."
}

view Strays() {
  live sentences = Straying.all.filter_map(about_strays)

  if @sentences.is_empty() { return }
  <p class="strays warning">"{@sentences.join(" ")} Check for a slip of the pen."</p>
}

// Names the strays of one sort, if there are any.
fn about_strays(sort: Straying) -> Text? {
  outcrops = viewing.outcrops.values()
  names = outcrops.filter(it => straying_of(it, viewing.answer) == sort).map(it => it.name)
  if names.is_empty() { return none }

  are_strays = if names.size == 1 { "is a stray" } else { "are strays" }
  far = "{sort.degrees}° or more off the {if viewing.answer is :fold(_) { "arc" } else { "mean" }}"
  why = match sort {
    :on_average => "{far} on average"
    :by_one_reading if names.size == 1 => "with a reading {far}"
    :by_one_reading => "each with a reading {far}"
  }

  "{some_of(names)} {are_strays}, {why}."
}

fn some_of(names: [Text]) -> Text {
  if names.size <= most_names { return locale.list(names) }
  locale.list(names[..most_names] + ["{names.size - most_names} more"])
}

// Whether more readings are still changing the answer.
view Progress() {
  live standing = viewing.standing
  live days = match @standing {
    :settling(count) | :settled(count) => count
    else => 0
  }

  if @standing == :no_answer { return }
  <div
    class="standing"
    class.settled={@standing is :settled(_)}
    class.upset={@standing is :upset | :contradicted | :resting_on_one}
  >
    <strong>{headline(@standing)}</strong>
    for day in 0..days_to_settle { <span class="pip" class.done={day < @days}></span> }
    <p>{progress(@standing)}</p>
  </div>
}

table headline(standing: Standing) -> Str {
  :no_answer or :untested => "Not tested yet"
  :upset                  => "Upset"
  :moving                 => "Still moving"
  :contradicted           => "New ground doesn't fit"
  :resting_on_one         => "Rests on one outcrop"
  :settling(_)            => "Settling"
  :settled(_)             => "Settled"
}

fn progress(standing: Standing) -> Text {
  match standing {
    :no_answer | :untested => "This answer has yet to come through a day on new ground."
    :upset | :moving => match effect_of(viewing.nights, viewing.nights.size - 1) {
      :upset(degrees) | :shifted(degrees) =>
        "This day's readings moved the answer by {degrees.to_fixed(1)}°. Keep measuring."
      else => "This day's readings changed the verdict. Keep measuring."
    }
    :contradicted => "Some of what was measured this day is far off the answer. It may be a new limb, or just a slumped block. Measure more there."
    :resting_on_one =>
      "One limb of this fold may be just a slumped block. Look for that limb at another outcrop."
    :settling(days) => "{held_for(days)} It takes {days_to_settle} to settle."
    :settled(days) => "{held_for(days)} More of the same ground is unlikely to change it."
  }
}

fn held_for(days: Int) -> Text {
  "It has stayed within {steady_degrees.to_fixed(0)}° through {days.with_noun("day", "days")} on new ground."
}

fn explanation(answer: Verdict, outcrop_count: Int) -> Text {
  match answer {
    :too_few if outcrop_count == 0 => "Log your first reading, and it appears on the plot."
    :too_few => "It takes {least_outcrops} outcrops to tell a cluster from an arc. Measure {least_outcrops - outcrop_count} more."
    :cluster(mean) => "{words.about_layers(mean.direction.as_layer())} The points make no clear arc, so there's no fold axis to give."
    :fold(axis) =>
      "The points spread along an arc, as a fold's do. {words.about_axis(axis.direction.as_line())}"
    :scatter => "The points form neither a cluster nor an arc. This may be a dome, or two structures that need an area each."
  }
}
