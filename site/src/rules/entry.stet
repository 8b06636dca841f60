// Turns what was typed, or read from a file, into a reading, or says what's wrong with it.
import json { Json }
import time { Date }
import unicode
import ./layer { Layer, Slope, turn }
import ./names { OutcropKey, key_of }
import ./position { Metres, Position, Positions, farthest_metres }
import ./reading { Reading }
import ./vector { whole }

// A strike follows the right-hand rule: face along it, and the layer dips to your right.
pub table Notation | label: Str      | to_direction: Int {
  dip_direction    | "Dip direction" | 0
  strike           | "Strike"        | 90
}

Notation is Json

pub data Entry {
  day: Date?,
  outcrop: Text = "",
  dip: Text = "",
  bearing: Text = "",
  note: Text = "",
  position: TypedPosition? = none,
}

// A position that she has typed, and the outcrop that the form had when she did.
pub data TypedPosition { area_id: Text, key: OutcropKey, coordinates: Coordinates }

pub data Coordinates { easting: Text = "", northing: Text = "" }

pub type Field = day | outcrop | dip | bearing | easting | northing
pub data Mistake { field: Field, message: Text }

pub fn Entry.of(reading: Reading, notation: Notation) -> Entry {
  Entry {
    day: reading.day,
    outcrop: reading.outcrop,
    dip: "{reading.layer.dip}",
    bearing: turn(reading.layer.direction, -notation.to_direction).zero_pad(3),
    note: reading.note,
  }
}

pub fn Entry.is_begun(self) -> Bool { not (@dip.is_blank() and @bearing.is_blank()) }

pub fn Entry.reading(self, notation: Notation, today: Date) -> Reading fails Mistake {
  day = @day else fail Mistake { field: :day, message: "Give the date, such as {today}." }

  // A mistyped year would stay at one end of the trace for good.
  if day > today {
    fail Mistake { field: :day, message: "That date hasn't come yet." }
  }

  if day.year < 1000 {
    fail Mistake { field: :day, message: "Give the year in full." }
  }

  outcrop = unicode.trim(@outcrop)
  if names.is_blank(outcrop) {
    fail Mistake { field: :outcrop, message: "Name the outcrop." }
  }

  Reading { day, outcrop, layer: @layer(notation), note: unicode.trim(@note) }
}

pub fn Entry.layer(self, notation: Notation) -> Layer fails Mistake {
  dip: Slope = degrees(@dip, 90.0)
    else fail Mistake { field: :dip, message: "Dip is from 0° (flat) to 90° (vertical)." }

  // A flat layer has no direction to give.
  if dip == 0 and @bearing.is_blank() { return Layer { dip, direction: 0 } }
  bearing = degrees(@bearing, 360.0)
    else fail Mistake { field: :bearing, message: "{notation.label} is from 0° to 360°." }
  Layer { dip, direction: turn(bearing % 360, notation.to_direction) }
}

// Reads an angle such as "035", "35°" or "34,6", to the nearest degree.
fn degrees(typed: Str, most: F64) -> Int? {
  text = typed.trim().replace(",", ".")
  number = try (text.strip_suffix("°") else text[..]).to_float()
  if 0.0 <= number <= most { whole(number) } else { none }
}

// What the form's position fields hold. `positions` are those of the area that's open.
pub fn Entry.coordinates(self, area_id: Str, positions: Positions) -> Coordinates {
  // It's the outcrop's own position, or else one that wasn't typed for any other outcrop.
  claim result == Coordinates.of(positions.get(key_of(@outcrop)))
    or (@position is some(typed)
      and result == typed.coordinates
      and typed.area_id == area_id
      and (typed.key == key_of(@outcrop) or typed.key == ""))

  key = key_of(@outcrop)
  match @position {
    some(typed) if typed.area_id == area_id and (typed.key == key or typed.key == "") =>
      typed.coordinates
    else => Coordinates.of(positions.get(key))
  }
}

pub fn Entry.with_coordinates(self, area_id: Str, coordinates: Coordinates) -> Entry {
  key = key_of(@outcrop)

  // Blank fields that have no outcrop mustn't hide the position of the one that she then names.
  if key == "" and coordinates.is_blank() { return Entry { ..self, position: none } }
  Entry { ..self, position: TypedPosition { area_id, key, coordinates } }
}

pub fn Coordinates.of(known: Position?) -> Coordinates {
  at = known else return Coordinates {}
  Coordinates { easting: "{at.easting}", northing: "{at.northing}" }
}

pub fn Coordinates.is_blank(self) -> Bool { @easting.is_blank() and @northing.is_blank() }

// Where a comma is known to be the decimal mark, "123,456" isn't in thousands, and "1.100" may be.
pub fn Coordinates.position(self, has_decimal_comma: Bool = false) -> Position? fails Mistake {
  if @is_blank() { return none }
  Position {
    easting: metres(@easting, :easting, has_decimal_comma),
    northing: metres(@northing, :northing, has_decimal_comma),
  }
}

// Reads a distance such as "-350", "1200,4" or "6,200,000", to the nearest metre.
fn metres(typed: Str, field: Field, has_decimal_comma: Bool) -> Metres fails Mistake {
  if typed.is_blank() {
    fail Mistake { field, message: "Give the {field.name} too, or leave both blank." }
  }

  signed = unicode.trim(typed).replace("−", "-")
  if signed.cut('.').1 is some(decimals) and decimals.has(',') {
    fail Mistake {
      field,
      message: "Write the {field.name} with no point before a comma, as in 1100,5 or 1100.5.",
    }
  }

  if has_decimal_comma and could_point_mark_thousands(signed) {
    (in_thousands, as_decimal) = (signed.replace(".", ""), signed.replace(".", ","))
    fail Mistake {
      field,
      message: "The {field.name}'s point could be marking thousands. Write {in_thousands} if it is, or {as_decimal} if it's a decimal mark.",
    }
  }

  are_commas_thousands = not has_decimal_comma and is_grouped_in_threes(signed)
  text = signed.replace(",", if are_commas_thousands { "" } else { "." })
  nearest(text) else fail Mistake {
    field,
    message: "The {field.name} is a number of metres, within ±{farthest_metres.with_commas()}.",
  }
}

fn nearest(text: Str) -> Metres? { Metres.of(try (try text.to_float()).round().to_int()) }

fn is_grouped_in_threes(number: Str) -> Bool {
  groups = number.cut('.').0.split(',').list()
  leading = groups[0].to_int() else return false
  leading is -999..=-1 | 1..=999 and groups[1..].all(group => group.size == 3)
}

fn could_point_mark_thousands(number: Str) -> Bool {
  unsigned = number.strip_prefix("-") else number.strip_prefix("+") else number
  (leading, some(group)) = unsigned.cut('.') else return false
  leading.size <= 3
    and group.size == 3
    and not leading.starts_with("0")
    and [leading, group].all(part => part.parse_digits(10) is not none)
}
