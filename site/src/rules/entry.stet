// Turns what was typed, or read from a file, into a reading, or says what's wrong with it.
import json { Json }
import time { Date }
import unicode
import ./layer { Layer, Slope, turn }
import ./mistake { Mistake }
import ./names
import ./numbers { degrees }
import ./reading { Reading }

// A strike follows the right-hand rule: face along it, and the layer dips to your right.
pub table Notation | label: Str      | to_direction: Int {
  dip_direction    | "Dip direction" | 0
  strike           | "Strike"        | 90
}

Notation is Json

pub data Entry {
  day: Date?,
  outcrop: Text = "",
  dip: Text = "",
  bearing: Text = "",
  note: Text = "",
}

pub fn Entry.of(reading: Reading, notation: Notation) -> Entry {
  Entry {
    day: reading.day,
    outcrop: reading.outcrop,
    dip: "{reading.layer.dip}",
    bearing: turn(reading.layer.direction, -notation.to_direction).zero_pad(3),
    note: reading.note,
  }
}

pub fn Entry.is_begun(self) -> Bool { not (@dip.is_blank() and @bearing.is_blank()) }

pub fn Entry.reading(self, notation: Notation, today: Date) -> Reading fails Mistake {
  day = @day else fail Mistake { field: :day, message: "Give the date, such as {today}." }

  // A mistyped year would stay at one end of the trace for good.
  if day > today {
    fail Mistake { field: :day, message: "That date hasn't come yet." }
  }

  if day.year < 1000 {
    fail Mistake { field: :day, message: "Give the year in full." }
  }

  outcrop = unicode.trim(@outcrop)
  if names.is_blank(outcrop) {
    fail Mistake { field: :outcrop, message: "Name the outcrop." }
  }

  Reading { day, outcrop, layer: @layer(notation), note: unicode.trim(@note) }
}

pub fn Entry.layer(self, notation: Notation) -> Layer fails Mistake {
  dip: Slope = degrees(@dip, 90.0)
    else fail Mistake { field: :dip, message: "Dip is from 0° (flat) to 90° (vertical)." }

  // A flat layer has no direction to give.
  if dip == 0 and @bearing.is_blank() { return Layer { dip, direction: 0 } }
  bearing = degrees(@bearing, 360.0)
    else fail Mistake { field: :bearing, message: "{notation.label} is from 0° to 360°." }
  Layer { dip, direction: turn(bearing % 360, notation.to_direction) }
}
