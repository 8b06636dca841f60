// The table of outcrops, which shows how much the answer leans on each.
import fields
import extra/data_table { DataTable }
import ../rules/influence { Influence, Straying }
import ../rules/vector { whole }
import ../rules/verdict { Kind }
import ../viewing
import ../words

data Row {
  name: Text,
  readings: Int,
  mean: Text,
  misfit: F64?,
  farthest: F64?,
  shift: F64?,
  without: Kind,
}

Row is fields.Fields

fn row_of(it: Influence) -> Row {
  Row {
    name: it.outcrop.name,
    readings: it.outcrop.layers.size,
    mean: words.layer_angles(it.mean),
    misfit: it.misfit,
    farthest: it.farthest,
    shift: it.without.distance_to(viewing.answer),
    without: it.without.kind(),
  }
}

pub view Outcrops() {
  live kind = viewing.answer.kind()
  live columns = [
    data_table.column("name", "Outcrop"),
    data_table.column("readings", "Readings"),
    data_table.column("mean", "Mean layer", numeric: true),
    data_table.column(
      "misfit",
      if @kind == :cluster { "Off the mean" } else { "Off the arc" },
      searchable: false,
    ),
    data_table.column("farthest", "Farthest reading", searchable: false),
    data_table.column("shift", "Answer without it", searchable: false),
  ]
  live table = data_table.table(viewing.influences.map(row_of), row => row.name, @columns)

  <DataTable table={@table} label="Outcrops">
    view buttons() {
      <small class="muted">"Each outcrop has one vote, however many readings it has."</small>
    }
    view cell(row, field) {
      match field {
        "name" => <button class="link" on.click={show_on_plot(row.name)}>{row.name}</button>
        "misfit" => <Offset angle={row.misfit} limit={:on_average}/>
        "farthest" => <Offset angle={row.farthest} limit={:by_one_reading}/>
        "shift" => match row.shift {
          some(degrees) => "moves {degrees.to_fixed(1)}°"
          none if row.without == @kind => "–"
          none => <strong class="warning">{words.title(row.without)}</strong>
        }
        else => "{@table.cell_text(row, field)}"
      }
    }
  </DataTable>
}

// An angle off the mean or the arc, which stands out if it makes its outcrop a stray.
view Offset(angle: F64?, limit: Straying) {
  match angle {
    some(off) if limit.is_reached_by(off) => <strong class="warning">"{whole(off)}°"</strong>
    some(off) => "{whole(off)}°"
    none => "–"
  }
}

fn show_on_plot(name: Str) {
  viewing.pick(name)
  Window.scroll_into_view("plot")
}
