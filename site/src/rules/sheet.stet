// Readings and positions as a CSV file, for a backup or a spreadsheet.
import csv
import time { Date }
import ./coordinates { Coordinates }
import ./entry { Entry, Notation }
import ./names
import ./numbers { Commas }
import ./position { Fix, Positions }
import ./reading { Reading }

// `left_out` has the headings of the columns that weren't read, unless they're blank.
pub data Contents { readings: List<Reading>, fixes: List<Fix> = [], left_out: List<Text> }

pub data Unreadable { message: Text }

pub fn write(readings: [Reading], positions: Positions = Positions()) -> Text {
  var sheet = csv.Writer.for_people(',', [:general, :words, :general, :general, :words])
  sheet.write_row(["date", "outcrop", "dip", "dip direction", "note", "easting", "northing"])
  for it in readings {
    Coordinates { easting, northing } = Coordinates.of(positions.get(it.outcrop_key()))
    sheet.write_row([
      "{it.day}",
      it.outcrop,
      "{it.layer.dip}",
      "{it.layer.direction}",
      it.note,
      easting,
      northing,
    ])
  }

  // The mark at the start tells a spreadsheet that the file is in UTF-8.
  "\u{feff}{sheet.take_text()}"
}

// One bad line fails the whole file, so that nothing is left out unnoticed.
pub fn read(text: Str, today: Date) -> Contents fails Unreadable {
  read_rows(text, today) catch csv.ParseError(error) {
    fail Unreadable { message: "Line {error.line}: {error.kind.message()}." }
  }
}

fn read_rows(text: Str, today: Date) -> Contents {
  // Only the header is a safe guide, since names and notes can have any punctuation in them.
  (header, _) = text.trim().cut('\n')
  separator = csv.guess_separator(header)

  // Semicolons come from countries that write a decimal comma.
  commas: Commas = if separator == ';' { :decimal_only } else { :decimal_or_thousands }
  var rows = csv.named_reader(text, separator)
  headings = copy rows.names
  has_note = headings.any(heading => column_of(heading) == "note")
  rows.rename_columns(heading => {
    column = column_of(heading)
    if column == "notes" and not has_note { "note" } else { column }
  })

  notation = notation_of(rows.names) else fail Unreadable {
    message: "The first line has to name these columns: date, outcrop, dip, and dip direction or strike.",
  }

  var readings = List<Reading>(), fixes = List<Fix>()
  while rows.next() {
    (taken, given) = (
      entry_in(rows, notation).reading(notation, today),
      coordinates_in(rows).position(commas: commas),
    ) catch mistake {
      fail Unreadable { message: "Line {rows.line}: {mistake.message}" }
    }

    if given is some(at) { fixes.push(Fix { key: taken.outcrop_key(), position: at }) }
    readings.push(taken)
  }

  used: List<Text> = [
    "date", "outcrop", "dip", notation.label.lower_ascii(), "note", "easting", "northing",
  ]
  var left_out = List<Text>()
  for i, heading in headings {
    if not (used.has(rows.names[i]) or names.is_blank(heading)) { left_out.push(heading.trim()) }
  }

  Contents { readings, fixes, left_out }
}

fn column_of(heading: Str) -> Text { heading.trim().lower_ascii().replace("_", " ") }

fn notation_of(columns: [Text]) -> Notation? {
  if not (columns.has("date") and columns.has("outcrop") and columns.has("dip")) { return none }
  Notation.all.first_where(notation => columns.has(notation.label.lower_ascii()))
}

fn entry_in(row: csv.Reader, notation: Notation) -> Entry {
  Entry {
    day: Date.parse(cell(row, "date").trim()),
    outcrop: cell(row, "outcrop"),
    dip: cell(row, "dip"),
    bearing: cell(row, notation.label.lower_ascii()),
    note: cell(row, "note"),
  }
}

fn coordinates_in(row: csv.Reader) -> Coordinates {
  Coordinates { easting: cell(row, "easting"), northing: cell(row, "northing") }
}

fn cell(row: csv.Reader, column: Str) -> Text { csv.unescape_formula(row.get(column) else "") }

// The incoming readings that aren't in the book yet, so that importing a file twice adds nothing.
// A reading can really be taken twice, so each one in the book accounts for only one in the file.
pub fn not_yet_in(book: [Reading], incoming: [Reading]) -> List<Reading> {
  // The book ends up with each reading as often as it or the file had it, whichever is more.
  claim every it: Reading {
    copies(book, it) + copies(result, it) == max(copies(book, it), copies(incoming, it))
  }

  // Nor does it get a second copy of a note that it has, in place of one that it lacks.
  claim every it: Reading, note: Text {
    noted(book, it, note) + noted(result, it, note)
      <= max(noted(book, it, note), noted(incoming, it, note))
  }

  claim every taken in result { incoming.has(taken) }

  // The notes of the book's readings that haven't been paired with one in the file.
  var unpaired = Map<Reading, List<Text>>()
  for i, known in book {
    invariant every it: Reading { notes_of(unpaired, it).size == copies(book[..i], it) }
    invariant every it: Reading, note: Text {
      notes_of(unpaired, it).count_of(note) == noted(book[..i], it, note)
    }

    unpaired.get_or_insert(essence(known), []).push(known.note)
  }

  // Twins differ only in their notes, so those with the same note are paired first.
  var others = List<Reading>()
  for i, arrival in incoming {
    invariant every it: Reading {
      notes_of(unpaired, it).size - copies(others, it)
        == copies(book, it) - copies(incoming[..i], it)
    }

    invariant every it: Reading, note: Text {
      notes_of(unpaired, it).count_of(note)
          == max(0, noted(book, it, note) - noted(incoming[..i], it, note))
        and noted(others, it, note)
          == max(0, noted(incoming[..i], it, note) - noted(book, it, note))
    }

    edit notes = unpaired.get_or_insert(essence(arrival), [])
    if notes.find(arrival.note) is some(at) { _ = notes.remove(at) } else { others.push(arrival) }
  }

  // The rest are paired whatever their notes, since a note may have been corrected.
  spec spare = unpaired
  var fresh = List<Reading>()
  for i, arrival in others {
    invariant every it: Reading {
      notes_of(unpaired, it).size == max(0, notes_of(spare, it).size - copies(others[..i], it))
        and copies(fresh, it) == max(0, copies(others[..i], it) - notes_of(spare, it).size)
    }

    invariant every it: Reading, note: Text {
      noted(fresh, it, note) <= noted(others[..i], it, note)
    }

    if unpaired.get_or_insert(essence(arrival), []).pop() is none { fresh.push(arrival) }
  }

  fresh
}

fn essence(taken: Reading) -> Reading {
  Reading { ..taken, outcrop: Text(taken.outcrop_key()), layer: taken.layer.standard(), note: "" }
}

spec fn copies(readings: [Reading], of: Reading) -> Int { readings.count(it => essence(it) == of) }

spec fn noted(readings: [Reading], of: Reading, note: Text) -> Int {
  readings.count(it => essence(it) == of and it.note == note)
}

spec fn notes_of(notes: Map<Reading, List<Text>>, of: Reading) -> [Text] {
  if notes.get(of) is some(found) { found } else { [] }
}
