// Moves an area's readings to and from a CSV file.
import browser
import locale
import widgets/toasts
import ./book { Area }
import ./logging
import ./rules/sheet

pub fn download(area: Area) {
  Files.download(File([sheet.write(book.readings_in(area.id))], "{area.name}.csv"))
}

pub action upload(file: File, area: Area) {
  overlap if running

  text = await Files.read_text(file) else return refuse("That file isn't UTF-8 text.")
  found = sheet.read(text, logging.today()) catch problem { return refuse(problem.message) }
  fresh = sheet.not_yet_in(book.readings_in(area.id), found.readings)
  ids = book.add_readings(area.id, fresh)

  added = "Added {fresh.size.with_noun("reading", "readings")} to {area.name}."
  known = found.readings.size - fresh.size
  skipped = if known == 0 { "" } else { " It already had {known}." }
  report = "{added}{skipped}{about_left_out(found.left_out)}"
  if ids.is_empty() { return toasts.show(report) }
  if await toasts.show_with_button(report, "Undo") { book.delete_readings(area.id, ids) }
}

fn about_left_out(headings: [Text]) -> Text {
  names = locale.list(headings.map(heading => "“{heading}”"))
  match headings.size {
    0 => ""
    1 => " The column {names} was left out."
    else => " The columns {names} were left out."
  }
}

fn refuse(reason: Str) {
  toasts.show("Nothing was imported. {reason}", kind: :error, duration: 0s)
}
