// Readings and positions as a CSV file, for a backup or a spreadsheet.
import csv
import time { Date }
import ./coordinates { Coordinates }
import ./entry { Entry, Notation }
import ./names
import ./numbers { Commas }
import ./position { Fix, Positions }
import ./reading { Reading }

// `left_out` has the headings of the columns that weren't read, unless they're blank.
pub data Contents { readings: List<Reading>, fixes: List<Fix> = [], left_out: List<Text> }

pub data Unreadable { message: Text }

pub fn write(readings: [Reading], positions: Positions = Positions()) -> Text {
  var sheet = csv.Writer.for_people(',', [:general, :words, :general, :general, :words])
  sheet.write_row(["date", "outcrop", "dip", "dip direction", "note", "easting", "northing"])
  for it in readings {
    Coordinates { easting, northing } = Coordinates.of(positions.get(it.outcrop_key()))
    sheet.write_row([
      "{it.day}",
      it.outcrop,
      "{it.layer.dip}",
      "{it.layer.direction}",
      it.note,
      easting,
      northing,
    ])
  }

  // The mark at the start tells a spreadsheet that the file is in UTF-8.
  "\u{feff}{sheet.take_text()}"
}

// One bad line fails the whole file, so that nothing is left out unnoticed.
pub fn read(text: Str, today: Date) -> Contents fails Unreadable {
  read_rows(text, today) catch csv.ParseError(error) {
    fail Unreadable { message: "Line {error.line}: {error.kind.message()}." }
  }
}

fn read_rows(text: Str, today: Date) -> Contents {
  // Only the header is a safe guide, since names and notes can have any punctuation in them.
  (header, _) = text.trim().cut('\n')
  separator = csv.guess_separator(header)

  // Semicolons come from countries that write a decimal comma.
  commas: Commas = if separator == ';' { :decimal_only } else { :decimal_or_thousands }
  var rows = csv.named_reader(text, separator)
  headings = copy rows.names
  has_note = headings.any(heading => column_of(heading) == "note")
  rows.rename_columns(heading => {
    column = column_of(heading)
    if column == "notes" and not has_note { "note" } else { column }
  })

  notation = notation_of(rows.names) else fail Unreadable {
    message: "The first line has to name these columns: date, outcrop, dip, and dip direction or strike.",
  }

  var readings = List<Reading>(), fixes = List<Fix>()
  while rows.next() {
    (taken, given) = (
      entry_in(rows, notation).reading(notation, today),
      coordinates_in(rows).position(commas: commas),
    ) catch mistake {
      fail Unreadable { message: "Line {rows.line}: {mistake.message}" }
    }

    if given is some(at) { fixes.push(Fix { key: taken.outcrop_key(), position: at }) }
    readings.push(taken)
  }

  used: List<Text> = [
    "date", "outcrop", "dip", notation.label.lower_ascii(), "note", "easting", "northing",
  ]
  var left_out = List<Text>()
  for i, heading in headings {
    if not (used.has(rows.names[i]) or names.is_blank(heading)) { left_out.push(heading.trim()) }
  }

  Contents { readings, fixes, left_out }
}

fn column_of(heading: Str) -> Text { heading.trim().lower_ascii().replace("_", " ") }

fn notation_of(columns: [Text]) -> Notation? {
  if not (columns.has("date") and columns.has("outcrop") and columns.has("dip")) { return none }
  Notation.all.first_where(notation => columns.has(notation.label.lower_ascii()))
}

fn entry_in(row: csv.Reader, notation: Notation) -> Entry {
  Entry {
    day: Date.parse(cell(row, "date").trim()),
    outcrop: cell(row, "outcrop"),
    dip: cell(row, "dip"),
    bearing: cell(row, notation.label.lower_ascii()),
    note: cell(row, "note"),
  }
}

fn coordinates_in(row: csv.Reader) -> Coordinates {
  Coordinates { easting: cell(row, "easting"), northing: cell(row, "northing") }
}

fn cell(row: csv.Reader, column: Str) -> Text { csv.unescape_formula(row.get(column) else "") }
