// The table of outcrops, which shows how much the answer leans on each, and where it is.
import fields
import router
import extra/data_table { DataTable }
import widgets/dialog
import ../book { Area }
import ../recording
import ../rules/coordinates { Coordinates }
import ../rules/influence { Influence, Straying }
import ../rules/mistake { Mistake }
import ../rules/names { OutcropKey }
import ../rules/vector { whole }
import ../rules/verdict { Kind }
import ../viewing
import ../words
import ./position_fields { PositionFields }

data Row {
  key: OutcropKey,
  name: Text,
  readings: Int,
  mean: Text,
  misfit: F64?,
  farthest: F64?,
  shift: F64?,
  without: Kind,
  position: Text?,
}

Row is fields.Fields

fn row_of(it: Influence) -> Row {
  Row {
    key: it.outcrop.key,
    name: it.outcrop.name,
    readings: it.outcrop.layers.size,
    mean: words.layer_angles(it.mean),
    misfit: it.misfit,
    farthest: it.farthest,
    shift: it.without.distance_to(viewing.answer),
    without: it.without.kind(),
    position: viewing.positions.get(it.outcrop.key).map(at => words.coordinates(at)),
  }
}

pub view Outcrops(area: Area) {
  var placing: Row? = none

  live kind = viewing.answer.kind()
  live columns = [
    data_table.column("name", "Outcrop"),
    data_table.column("readings", "Readings"),
    data_table.column("mean", "Mean layer", numeric: true),
    data_table.column(
      "misfit",
      if @kind == :cluster { "Off the mean" } else { "Off the arc" },
      searchable: false,
    ),
    data_table.column("farthest", "Farthest reading", searchable: false),
    data_table.column("shift", "Answer without it", searchable: false),
    data_table.column("position", "Position"),
  ]
  live table = data_table.table(viewing.influences.map(row_of), row => Text(row.key), @columns)

  <DataTable table={@table} label="Outcrops">
    view buttons() {
      <small class="muted">"Each outcrop has one vote, however many readings it has."</small>
    }
    view cell(row, field) {
      match field {
        "name" => <button class="link" on.click={show_on_plot(row.key)}>{row.name}</button>
        "misfit" => <Offset angle={row.misfit} limit={:on_average}/>
        "farthest" => <Offset angle={row.farthest} limit={:by_one_reading}/>
        "shift" => match row.shift {
          some(degrees) => "moves {degrees.to_fixed(1)}°"
          none if row.without == @kind => "–"
          none => <strong class="warning">{words.title(row.without)}</strong>
        }
        "position" => <button
          class="link"
          aria-label="{row.position else "Set"}: the position of {row.name}"
          on.click={@placing = row}
        >
          {row.position else "Set"}
        </button>
        else => "{@table.cell_text(row, field)}"
      }
    }
  </DataTable>
  if @placing is some(row) {
    <PositionDialog
      area={area}
      outcrop_key={row.key}
      name={row.name}
      key={row.key}
      on.close={@placing = none}
    />
  }
}

view PositionDialog(area: Area, outcrop_key: OutcropKey, name: Str, on.close) {
  var opened = Coordinates.of(viewing.positions.get(outcrop_key))
  var typed = @opened
  var mistake: Mistake? = none

  task guard_the_position {
    run while @typed != @opened

    await router.ask_before_leaving("Leave without saving this position?")
  }

  fn clear() {
    recording.clear_position(area.id, outcrop_key)
    on.close()
  }

  fn save() {
    // Another tab may have moved it since the dialog was opened.
    if @typed == @opened { return on.close() }
    given = @typed.position() catch found {
      Window.focus("outcrop-{found.field.name}")
      @mistake = found
      return
    }

    recording.set_position(area.id, outcrop_key, given else return clear())
    on.close()
  }

  <dialog.AlertDialog aria-label="Position of {name}" on.close={on.close()}>
    <form on.submit={save()}>
      <h2>"Position of {name}"</h2>
      <PositionFields
        id="outcrop"
        typed={@typed}
        mistake={@mistake}
        on.revise={
          @typed = value
          @mistake = none
        }
      />
      if @mistake is some(found) { <p class="danger" role="alert">{found.message}</p> }
      <footer>
        if not @opened.is_blank() { <button type="button" on.click={clear()}>"Clear"</button> }
        <button type="button" on.click={on.close()}>"Cancel"</button>
        <button class="primary">"Save"</button>
      </footer>
    </form>
  </dialog.AlertDialog>
}

// An angle off the mean or the arc, which stands out if it makes its outcrop a stray.
view Offset(angle: F64?, limit: Straying) {
  match angle {
    some(off) if limit.is_reached_by(off) => <strong class="warning">"{whole(off)}°"</strong>
    some(off) => "{whole(off)}°"
    none => "–"
  }
}

fn show_on_plot(key: OutcropKey) {
  viewing.pick(key)
  Window.scroll_into_view("plot")
}
