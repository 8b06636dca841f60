// Moves an area's readings and positions to and from a CSV file.
import browser
import locale
import widgets/toasts
import ./book { Area }
import ./logging
import ./recording
import ./rules/merging { not_yet_in }
import ./rules/position { Placing, placing_of }
import ./rules/sheet

pub fn download(area: Area) {
  text = sheet.write(book.readings_in(area.id), positions: recording.positions_in(area.id))
  Files.download(File([text], "{area.name}.csv"))
}

pub action upload(file: File, area: Area) {
  overlap if running

  text = await Files.read_text(file) else return refuse("That file isn't UTF-8 text.")
  found = sheet.read(text, logging.today()) catch problem { return refuse(problem.message) }
  fresh = not_yet_in(book.readings_in(area.id), found.readings)
  placing = placing_of(recording.positions_in(area.id), found.fixes)
  ids = recording.add_readings(area.id, fresh)
  recording.set_positions(area.id, placing.placed)

  added = "Added {fresh.size.with_noun("reading", "readings")} to {area.name}."
  known = found.readings.size - fresh.size
  skipped = if known == 0 { "" } else { " It already had {known}." }
  report = "{added}{skipped}{about_placing(placing)}{about_left_out(found.left_out)}"
  if ids.is_empty() and placing.placed.is_empty() { return toasts.show(report) }
  if await toasts.show_with_button(report, "Undo") {
    recording.take_back_positions(area.id, placing.placed)
    recording.delete_readings(area.id, ids)
  }
}

fn about_placing(placing: Placing) -> Text {
  var said = ""
  if not placing.placed.is_empty() {
    said.add(" Placed {placing.placed.size.with_noun("outcrop", "outcrops")}.")
  }

  if not placing.elsewhere.is_empty() {
    count = placing.elsewhere.size.with_noun("outcrop", "outcrops")
    said.add(" The file also puts {count} elsewhere, but an import moves none.")
  }

  said
}

fn about_left_out(headings: [Text]) -> Text {
  names = locale.list(headings.map(heading => "“{heading}”"))
  match headings.size {
    0 => ""
    1 => " The column {names} was left out."
    else => " The columns {names} were left out."
  }
}

fn refuse(reason: Str) {
  toasts.show("Nothing was imported. {reason}", kind: :error, duration: 0s)
}
