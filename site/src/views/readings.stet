// The table of readings, where one can be corrected or deleted.
import fields
import icons { Icon }
import locale
import router
import time { Date }
import extra/data_table { DataTable }
import widgets/dialog
import widgets/toasts
import ../book { Logged }
import ../logging
import ../recording
import ../rules/entry { Entry }
import ../rules/layer { Bearing, Slope, turn }
import ../rules/mistake { Mistake }
import ../viewing
import ../words
import ./entry_fields { EntryFields }

// The angles sort as numbers, and are searched as they're written, such as "060°".
data Row {
  id: Text,
  day: Date,
  outcrop: Text,
  dip: Slope,
  direction: Bearing,
  strike: Bearing,
  dip_text: Text,
  direction_text: Text,
  strike_text: Text,
  note: Text,
}

Row is fields.Fields

fn row_of(logged: Logged) -> Row {
  it = logged.reading
  strike = turn(it.layer.direction, -90)
  Row {
    id: logged.id,
    day: it.day,
    outcrop: it.outcrop,
    dip: it.layer.dip,
    direction: it.layer.direction,
    strike,
    dip_text: "{it.layer.dip}°",
    direction_text: words.bearing(it.layer.direction),
    strike_text: words.bearing(strike),
    note: it.note,
  }
}

fn name_of(logged: Logged) -> Text {
  "{words.layer_angles(logged.reading.layer)} at {logged.reading.outcrop}"
}

action delete(logged: Logged) {
  overlap if running

  deletion = recording.delete_reading(logged)
  if await toasts.show_with_button("Deleted {name_of(logged)}.", "Undo") {
    recording.restore_reading(deletion)
  }
}

pub view Readings() {
  var correcting: Logged? = none

  live shown = Map.of(viewing.log_so_far, it => (it.id, it))
  live columns = [
    data_table.column("day", "Date", cell_class: "reading-day"),
    data_table.column("outcrop", "Outcrop", cell_class: "reading-outcrop"),
    data_table.column("dip", "Dip", cell_class: "reading-dip", also_shows: ["dip_text"]),
    data_table.column("direction", "Dip direction", cell_class: "reading-direction", also_shows: [
      "direction_text",
    ]),
    data_table.column("strike", "Strike", cell_class: "wide-only", also_shows: ["strike_text"]),
    data_table.column("note", "Note", cell_class: "wrap"),
    data_table.actions_column("Actions", width: 96),
  ]
  live table = data_table.table(viewing.log_so_far.reversed().map(row_of), row => row.id, @columns)

  <DataTable table={@table} label="Readings" class="readings">
    view cell(row, field) {
      match field {
        "day" => "{locale.date(row.day)}"
        "dip" => "{row.dip_text}"
        "direction" => "{row.direction_text}"
        "strike" => "{row.strike_text}"
        "actions" => if @shown.get(row.id) is some(logged) {
          <Actions logged={logged} on.correct={@correcting = logged}/>
        }
        else => "{@table.cell_text(row, field)}"
      }
    }
  </DataTable>
  if @correcting is some(logged) {
    <Correction logged={logged} key={logged.id} on.close={@correcting = none}/>
  }
}

view Actions(logged: Logged, on.correct) {
  <div class="row-actions">
    <button class="ghost icon small" aria-label="Correct {name_of(logged)}" on.click={on.correct()}>
      <Icon name={icons.pencil}/>
    </button>

    <button
      class="ghost icon small"
      aria-label="Delete {name_of(logged)}"
      on.click={delete(logged)}
    >
      <Icon name={icons.trash}/>
    </button>
  </div>
}

view Correction(logged: Logged, on.close) {
  var typed = Entry.of(logged.reading, logging.notation)
  var mistake: Mistake? = none

  task guard_the_correction {
    run while @typed != Entry.of(logged.reading, logging.notation)

    await router.ask_before_leaving("Leave without saving this correction?")
  }

  fn save() {
    corrected = @typed.reading(logging.notation, logging.today()) catch found {
      Window.focus("old-{found.field.name}")
      @mistake = found
      return
    }

    recording.correct_reading(logged, corrected)
    on.close()
  }

  <dialog.AlertDialog aria-label="Correct a reading" on.close={on.close()}>
    <form on.submit={save()}>
      <h2>"Correct a reading"</h2>
      <EntryFields
        id="old"
        typed={@typed}
        notation={logging.notation}
        mistake={@mistake}
        on.revise={
          @typed = value
          @mistake = none
        }
      />
      <footer>
        <button type="button" on.click={on.close()}>"Cancel"</button>
        <button class="primary">"Save"</button>
      </footer>
    </form>
  </dialog.AlertDialog>
}
