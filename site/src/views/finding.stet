// The verdict, in figures and in words.
import ../rules/verdict { Estimate, Verdict, least_outcrops }
import ../viewing
import ../words

pub view Finding() {
  live outcrops = viewing.outcrops.size.with_noun("outcrop", "outcrops")

  <section class="finding kind-{viewing.answer.kind().name}" aria-label="Finding">
    <hgroup>
      <p class="eyebrow tally">
        "{viewing.readings.size.with_noun("reading", "readings")} at {@outcrops}"
      </p>
      <h2>{words.title(viewing.answer.kind())}</h2>
    </hgroup>
    match viewing.answer {
      :fold(axis) => <Figure
        label="Fold axis, plunge → trend"
        angles={words.line_angles(axis.direction.as_line())}
        estimate={axis}
      />
      :cluster(mean) => <Figure
        label="Mean layer, dip → direction"
        angles={words.layer_angles(mean.direction.as_layer())}
        estimate={mean}
      />
      else => {}
    }
    <p class="explanation">{explanation(viewing.answer, viewing.outcrops.size)}</p>
  </section>
}

view Figure(label: Str, angles: Str, estimate: Estimate) {
  <dl>
    <dt>{label}</dt>
    <dd>"{angles} " <small>{words.margin(estimate)}</small></dd>
  </dl>
}

fn explanation(answer: Verdict, outcrop_count: Int) -> Text {
  match answer {
    :too_few if outcrop_count == 0 => "Log your first reading, and it appears on the plot."
    :too_few => "It takes {least_outcrops} outcrops to tell a cluster from an arc. Measure {least_outcrops - outcrop_count} more."
    :cluster(mean) => "{words.about_layers(mean.direction.as_layer())} The points don't spread along an arc, so there's no fold axis to give."
    :fold(axis) =>
      "The points spread along an arc, as a fold's do. {words.about_axis(axis.direction.as_line())}"
    :scatter => "The points form neither a cluster nor an arc. This may be a dome, or two structures that need an area each."
  }
}
