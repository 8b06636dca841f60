// A line of the field book, and how lines are gathered into outcrops.
import json { Json }
import time { Date }
import unicode
import ./fabric { Outcrop }
import ./layer { Layer }

pub data Reading { day: Date, outcrop: Text, layer: Layer, note: Text = "" }
Reading is Json

// Names that differ only in case, spacing, the kind of apostrophe or characters that can't be seen
// are one place. Otherwise a slip in typing or pasting would give an outcrop a second vote. But a
// gap between two digits counts, since "L 1 12" isn't "L 11 2".
pub fn key_of(name: Str) -> Text {
  var key = "", follows_digit = false, follows_gap = false
  for letter in unicode.name_key(name).chars {
    if letter.is_space() {
      follows_gap = true
    } else if not unicode.is_default_ignorable(letter) {
      is_digit = unicode.is_digit(letter)
      if follows_digit and follows_gap and is_digit { key.push(' ') }
      key.push_char(if letter is '‘' | '’' { '\'' } else { letter })
      (follows_digit, follows_gap) = (is_digit, false)
    }
  }

  key
}

pub fn Reading.place(self) -> Text { key_of(@outcrop) }

// Takes just the fields that differ between `before` and `after`.
pub fn Reading.with_changes(self, before: Reading, after: Reading) -> Reading {
  Reading {
    day: latest(@day, before.day, after.day),
    outcrop: latest(@outcrop, before.outcrop, after.outcrop),
    layer: Layer {
      dip: latest(@layer.dip, before.layer.dip, after.layer.dip),
      direction: latest(@layer.direction, before.layer.direction, after.layer.direction),
    },
    note: latest(@note, before.note, after.note),
  }
}

fn latest<T: Equal + Copy>(current: T, before: T, after: T) -> T {
  if after == before { current } else { after }
}

// The outcrops, each under the key of its name.
pub fn by_outcrop(readings: List<Reading>) -> Map<Text, Outcrop> {
  // Every reading counts once, at its own outcrop and at no other.
  claim every place: Text { layers_in(result, place) == layers_at(readings, place) }
  claim identical(result.values(), outcrops_in(readings))

  var outcrops = Map<Text, Outcrop>()
  for i in 0..readings.size { gather(edit outcrops, readings, i) }

  proof gathered_in_order(outcrops, readings)
  outcrops
}

// Adds the reading at `at`, once all those before it have been gathered.
pub fn gather(edit outcrops: Map<Text, Outcrop>, readings: [Reading], at: Int) {
  proved require 0 <= at < readings.size, is_gathered(outcrops, readings[..at])
  claim is_gathered(outcrops, readings[..at + 1])

  reading = readings[at]
  place = reading.place()
  if edit outcrops.get(place) is some(known) {
    known.layers.push(reading.layer)
  } else {
    outcrops[place] = Outcrop { name: reading.outcrop, layers: [reading.layer] }
  }
}

// What gathering has to give: an outcrop for each place, in the order of their first visits.
pub spec fn outcrops_in(readings: [Reading]) -> [Outcrop] {
  require readings.size <= Size.max_items()

  places_in(readings).map(place => outcrop_at(readings, place))
}

pub spec fn places_in(readings: [Reading]) -> [Text] {
  claim result.size <= readings.size
  claim every place: Text { result.has(place) == (readings_at(readings, place).size > 0) }

  last = readings.last() else return []
  earlier = places_in(readings[..readings.size - 1])
  if earlier.has(last.place()) { earlier } else { earlier + [last.place()] }
}

pub spec fn outcrop_at(readings: [Reading], place: Text) -> Outcrop {
  require readings.size <= Size.max_items(), readings_at(readings, place).size > 0

  Outcrop { name: readings_at(readings, place)[0].outcrop, layers: layers_at(readings, place) }
}

pub spec fn readings_at(readings: [Reading], place: Text) -> [Reading] {
  readings.filter(reading => reading.place() == place)
}

pub spec fn layers_at(readings: [Reading], place: Text) -> [Layer] {
  readings_at(readings, place).map(reading => reading.layer)
}

spec fn layers_in(outcrops: Map<Text, Outcrop>, place: Text) -> [Layer] {
  if outcrops.get(place) is some(outcrop) { outcrop.layers } else { [] }
}

pub spec fn is_gathered(outcrops: Map<Text, Outcrop>, readings: [Reading]) -> Bool {
  outcrops.keys() == places_in(readings) and every place: Text {
    layers_in(outcrops, place) == layers_at(readings, place)
      and outcrops.get(place)?.name == readings_at(readings, place).first()?.outcrop
  }
}

pub proof fn gathered_in_order(outcrops: Map<Text, Outcrop>, readings: [Reading]) {
  require readings.size <= Size.max_items(), is_gathered(outcrops, readings)
  claim identical(outcrops.values(), outcrops_in(readings))
}

pub proof fn gathering_invents_no_layer(readings: [Reading]) {
  require readings.size <= Size.max_items()
  claim every outcrop in outcrops_in(readings) {
    every measured in outcrop.layers {
      any reading in readings { reading.layer == measured }
    }
  }
}
