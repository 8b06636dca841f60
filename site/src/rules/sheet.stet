// Readings and positions as a CSV file, for a backup or a spreadsheet.
import csv { ColumnFormat }
import time { Date }
import ./coordinates { Coordinates }
import ./entry { Entry, Notation }
import ./names
import ./numbers { Commas }
import ./position { Fix, Positions }
import ./reading { Reading }

// An export has them all, in this order. A file to import has to have those that are needed.
table Column | is_needed: Bool | format: ColumnFormat {
  date       | true            | :general
  outcrop    | true            | :words
  dip        | true            | :general
  bearing    | true            | :general
  note       | false           | :words
  easting    | false           | :general
  northing   | false           | :general
}

// The bearing's heading says whether it's a dip direction or a strike.
fn Column.heading(self, notation: Notation) -> Text {
  if self == :bearing { notation.label.lower_ascii() } else { @name }
}

// `left_out` has the headings of the columns that weren't read, unless they're blank.
pub data Contents { readings: List<Reading>, fixes: List<Fix> = [], left_out: List<Text> }

pub data Unreadable { message: Text }

pub fn write(readings: [Reading], positions: Positions = Positions()) -> Text {
  var sheet = csv.Writer.for_people(',', Column.all.map(column => column.format))
  sheet.write_row(Column.all.map(column => column.heading(:dip_direction)))
  for taken in readings {
    at = Coordinates.of(positions.get(taken.outcrop_key()))
    sheet.write_row(Column.all.map(column => cell_of(taken, at, column)))
  }

  // The mark at the start tells a spreadsheet that the file is in UTF-8.
  "\u{feff}{sheet.take_text()}"
}

fn cell_of(taken: Reading, at: Coordinates, column: Column) -> Text {
  match column {
    :date => "{taken.day}"
    :outcrop => taken.outcrop
    :dip => "{taken.layer.dip}"
    :bearing => "{taken.layer.direction}"
    :note => taken.note
    :easting => at.easting
    :northing => at.northing
  }
}

// One bad line fails the whole file, so that nothing is left out unnoticed.
pub fn read(text: Str, today: Date) -> Contents fails Unreadable {
  read_rows(text, today) catch csv.ParseError(error) {
    fail Unreadable { message: "Line {error.line}: {error.kind.message()}." }
  }
}

fn read_rows(text: Str, today: Date) -> Contents {
  // Only the header is a safe guide, since names and notes can have any punctuation in them.
  (header, _) = text.trim().cut('\n')
  separator = csv.guess_separator(header)

  // Semicolons come from countries that write a decimal comma.
  commas: Commas = if separator == ';' { :decimal_only } else { :decimal_or_thousands }
  var rows = csv.named_reader(text, separator)
  as_written = copy rows.names
  standardize_headings(edit rows)
  notation = notation_of(rows.names) else fail Unreadable {
    message: "The first line has to name these columns: date, outcrop, dip, and dip direction or strike.",
  }

  var readings = List<Reading>(), fixes = List<Fix>()
  while rows.next() {
    (typed, at) =
      line_of(column => csv.unescape_formula(rows.get(column.heading(notation)) else ""))
    (taken, given) = (typed.reading(notation, today), at.position(commas: commas)) catch mistake {
      fail Unreadable { message: "Line {rows.line}: {mistake.message}" }
    }

    if given is some(position) { fixes.push(Fix { key: taken.outcrop_key(), position }) }
    readings.push(taken)
  }

  var left_out = List<Text>()
  for i, heading in as_written {
    is_read = Column.all.any(column => column.heading(notation) == rows.names[i])
    if not (is_read or names.is_blank(heading)) { left_out.push(heading.trim()) }
  }

  Contents { readings, fixes, left_out }
}

// "Notes" is taken for the note's column, unless the file has that too.
fn standardize_headings(edit rows: csv.Reader) {
  note = Column.note.name
  has_note = rows.names.any(heading => standard(heading) == note)
  rows.rename_columns(heading => {
    if standard(heading) == "notes" and not has_note { note } else { standard(heading) }
  })
}

fn standard(heading: Str) -> Text { heading.trim().lower_ascii().replace("_", " ") }

// The first in which the file has every column that's needed.
fn notation_of(headings: [Text]) -> Notation? {
  needed = Column.all.filter(column => column.is_needed)
  Notation.all.first_where(notation => needed.all(it => headings.has(it.heading(notation))))
}

fn line_of(cell: fn(Column) -> Text) -> (Entry, Coordinates) {
  typed = Entry {
    day: Date.parse(cell(:date).trim()),
    outcrop: cell(:outcrop),
    dip: cell(:dip),
    bearing: cell(:bearing),
    note: cell(:note),
  }

  (typed, Coordinates { easting: cell(:easting), northing: cell(:northing) })
}
