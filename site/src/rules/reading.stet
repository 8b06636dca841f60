// A line of the field book, and how lines are gathered into outcrops.
import json { Json }
import time { Date }
import unicode
import ./fabric { Outcrop }
import ./layer { Layer }

pub data Reading { day: Date, outcrop: Text, layer: Layer, note: Text = "" }
Reading is Json

// Names that differ only in case or spacing are one place. Otherwise a slip in typing would give an
// outcrop a second vote.
pub fn key_of(name: Str) -> Text {
  var key = ""
  for letter in unicode.name_key(name).chars {
    if not letter.is_space() { key.push_char(letter) }
  }

  key
}

pub fn Reading.place(self) -> Text { key_of(@outcrop) }

// The outcrops, each under the key of its name.
pub fn by_outcrop(readings: [Reading]) -> Map<Text, Outcrop> {
  // Every reading counts once, at its own outcrop and at no other.
  claim every place: Text { layers_in(result, place) == layers_at(readings, place) }

  var outcrops = Map<Text, Outcrop>()
  for i, reading in readings {
    invariant every place: Text {
      layers_in(outcrops, place) == layers_at(readings[..i], place)
    }

    gather(edit outcrops, reading)
  }

  outcrops
}

pub fn gather(edit outcrops: Map<Text, Outcrop>, reading: Reading) {
  place = reading.place()
  if edit outcrops.get(place) is some(known) {
    known.layers.push(reading.layer)
  } else {
    outcrops[place] = Outcrop { name: reading.outcrop, layers: [reading.layer] }
  }
}

spec fn layers_in(outcrops: Map<Text, Outcrop>, place: Text) -> [Layer] {
  if outcrops.get(place) is some(outcrop) { outcrop.layers } else { [] }
}

spec fn layers_at(readings: [Reading], place: Text) -> [Layer] {
  readings.filter(reading => reading.place() == place).map(reading => reading.layer)
}
