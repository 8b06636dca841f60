// Turns what was typed, or read from a file, into a reading, or says what's wrong with it.
import json { Json }
import time { Date }
import unicode
import ./coordinates { Coordinates }
import ./layer { Layer, Slope, turn }
import ./mistake { Mistake }
import ./names { OutcropKey, key_of }
import ./numbers { degrees }
import ./position { Positions }
import ./reading { Reading }

// A strike follows the right-hand rule: face along it, and the layer dips to your right.
pub table Notation | label: Str      | to_direction: Int {
  dip_direction    | "Dip direction" | 0
  strike           | "Strike"        | 90
}

Notation is Json

pub data Entry {
  day: Date?,
  outcrop: Text = "",
  dip: Text = "",
  bearing: Text = "",
  note: Text = "",
  position: TypedPosition? = none,
}

// A position that she has typed, and the outcrop that the form had when she did.
pub data TypedPosition { area_id: Text, key: OutcropKey, coordinates: Coordinates }

pub fn Entry.of(reading: Reading, notation: Notation) -> Entry {
  Entry {
    day: reading.day,
    outcrop: reading.outcrop,
    dip: "{reading.layer.dip}",
    bearing: turn(reading.layer.direction, -notation.to_direction).zero_pad(3),
    note: reading.note,
  }
}

pub fn Entry.is_begun(self) -> Bool { not (@dip.is_blank() and @bearing.is_blank()) }

pub fn Entry.reading(self, notation: Notation, today: Date) -> Reading fails Mistake {
  day = @day else fail Mistake { field: :day, message: "Give the date, such as {today}." }

  // A mistyped year would stay at one end of the trace for good.
  if day > today {
    fail Mistake { field: :day, message: "That date hasn't come yet." }
  }

  if day.year < 1000 {
    fail Mistake { field: :day, message: "Give the year in full." }
  }

  outcrop = unicode.trim(@outcrop)
  if names.is_blank(outcrop) {
    fail Mistake { field: :outcrop, message: "Name the outcrop." }
  }

  Reading { day, outcrop, layer: @layer(notation), note: unicode.trim(@note) }
}

pub fn Entry.layer(self, notation: Notation) -> Layer fails Mistake {
  dip: Slope = degrees(@dip, 90.0)
    else fail Mistake { field: :dip, message: "Dip is from 0° (flat) to 90° (vertical)." }

  // A flat layer has no direction to give.
  if dip == 0 and @bearing.is_blank() { return Layer { dip, direction: 0 } }
  bearing = degrees(@bearing, 360.0)
    else fail Mistake { field: :bearing, message: "{notation.label} is from 0° to 360°." }
  Layer { dip, direction: turn(bearing % 360, notation.to_direction) }
}

// What the form's position fields hold. `positions` are those of the area that's open.
pub fn Entry.coordinates(self, area_id: Str, positions: Positions) -> Coordinates {
  // It's the outcrop's own position, or else one that wasn't typed for any other outcrop.
  claim result == Coordinates.of(positions.get(key_of(@outcrop)))
    or (@position is some(typed)
      and result == typed.coordinates
      and typed.area_id == area_id
      and (typed.key == key_of(@outcrop) or typed.key == ""))

  key = key_of(@outcrop)
  match @position {
    some(typed) if typed.area_id == area_id and (typed.key == key or typed.key == "") =>
      typed.coordinates
    else => Coordinates.of(positions.get(key))
  }
}

pub fn Entry.with_coordinates(self, area_id: Str, coordinates: Coordinates) -> Entry {
  key = key_of(@outcrop)

  // Blank fields that have no outcrop mustn't hide the position of the one that she then names.
  if key == "" and coordinates.is_blank() { return Entry { ..self, position: none } }
  Entry { ..self, position: TypedPosition { area_id, key, coordinates } }
}
