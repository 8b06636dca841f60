// The form for the evening's readings.
import ../book { Area }
import ../logging
import ../rules/draft { Draft }
import ../rules/entry { Notation }
import ../rules/mistake { Mistake }
import ../viewing
import ../words
import ./areas
import ./entry_fields { EntryFields }
import ./position_fields { PositionFields }

pub view LogForm(area: Area) {
  var mistake: Mistake? = none
  var receipt = ""

  task arrive { logging.leave_outcrop() }

  fn revise(typed: Draft) {
    logging.revise(typed)
    @mistake = none
    @receipt = ""
  }

  fn submit() {
    // A second press finds the form just emptied, which is no mistake.
    if not @receipt.is_empty() { return }
    (taken, new_position) = logging.log_in(area.id) catch found {
      Window.focus("new-{found.field.name}")
      @mistake = found
      return
    }

    @mistake = none
    @receipt = "Logged {words.layer_angles(taken.layer)} at {taken.outcrop}."
    if new_position is some(at) { @receipt += " It's now at {words.coordinates(at)}." }
    Window.focus("new-dip")
  }

  <form class="log-form card" aria-label="Log a reading" on.submit={submit()}>
    <h2>"Log a reading"</h2>
    <NotationSwitch/>
    <EntryFields
      id="new"
      typed={logging.draft.entry}
      notation={logging.notation}
      mistake={@mistake}
      date_key={logging.fresh_starts}
      is_date_stale={logging.is_date_stale}
      on.revise={revise(Draft { ..logging.draft, entry: value })}
    >
      <PositionFields
        id="new"
        typed={logging.draft.coordinates(area.id, viewing.positions)}
        mistake={@mistake}
        on.revise={revise(logging.draft.with_coordinates(area.id, value))}
      />
    </EntryFields>
    <button class="primary">"Add reading"</button>
    <p class="receipt muted" role="status">
      if logging.pending is some(pending) { {words.about_layer(pending)} } else { {@receipt} }
    </p>
    if area.is_example {
      <p class="example-note muted">
        "A made-up example. "
        <button type="button" class="link" on.click={areas.start_new_area()}>
          "Start your own area"
        </button>
      </p>
    }
  </form>
}

view NotationSwitch() {
  <div class="segmented" role="group" aria-label="How you measure">
    for choice in Notation.all {
      <button
        type="button"
        aria-pressed={choice == logging.notation}
        data-tip="{advice(choice)}"
        on.click={logging.use_notation(choice)}
      >
        "By {choice.label.lower_ascii()}"
      </button>
    }
  </div>
}

table advice(notation: Notation) -> Str {
  :dip_direction => "The way that water would run down the layer"
  :strike        => "Right-hand rule: face along the strike, and the layer dips to your right"
}
