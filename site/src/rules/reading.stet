// A line of the field book, and how lines are gathered into outcrops.
import json { Json }
import time { Date }
import ./fabric { Outcrop }
import ./layer { Layer }
import ./names { OutcropKey, key_of }

// `outcrop` is the name, as it was typed with this reading.
pub data Reading { day: Date, outcrop: Text, layer: Layer, note: Text = "" }
Reading is Json

pub fn Reading.outcrop_key(self) -> OutcropKey { key_of(@outcrop) }

// Takes just the fields that differ between `before` and `after`.
pub fn Reading.with_changes(self, before: Reading, after: Reading) -> Reading {
  Reading {
    day: latest(@day, before.day, after.day),
    outcrop: latest(@outcrop, before.outcrop, after.outcrop),
    layer: Layer {
      dip: latest(@layer.dip, before.layer.dip, after.layer.dip),
      direction: latest(@layer.direction, before.layer.direction, after.layer.direction),
    },
    note: latest(@note, before.note, after.note),
  }
}

fn latest<T: Equal + Copy>(current: T, before: T, after: T) -> T {
  if after == before { current } else { after }
}

// The outcrops, each under its key.
pub fn by_outcrop(readings: List<Reading>) -> Map<OutcropKey, Outcrop> {
  // Every reading counts once, at its own outcrop and at no other.
  claim every key: OutcropKey { layers_in(result, key) == layers_at(readings, key) }
  claim identical(result.values(), outcrops_in(readings))

  var outcrops = Map<OutcropKey, Outcrop>()
  for i in 0..readings.size { gather(edit outcrops, readings, i) }

  proof gathered_in_order(outcrops, readings)
  outcrops
}

// Adds the reading at `at`, once all those before it have been gathered.
pub fn gather(edit outcrops: Map<OutcropKey, Outcrop>, readings: [Reading], at: Int) {
  proved require 0 <= at < readings.size, is_gathered(outcrops, readings[..at])
  claim is_gathered(outcrops, readings[..at + 1])

  reading = readings[at]
  key = reading.outcrop_key()
  if edit outcrops.get(key) is some(known) {
    known.layers.push(reading.layer)
  } else {
    outcrops[key] = Outcrop { key, name: reading.outcrop, layers: [reading.layer] }
  }
}

// What gathering has to give: an outcrop for each key, in the order of their first visits.
pub spec fn outcrops_in(readings: [Reading]) -> [Outcrop] {
  require readings.size <= Size.max_items()

  keys_in(readings).map(key => outcrop_at(readings, key))
}

pub spec fn keys_in(readings: [Reading]) -> [OutcropKey] {
  claim result.size <= readings.size
  claim every key: OutcropKey { result.has(key) == (readings_at(readings, key).size > 0) }

  last = readings.last() else return []
  earlier = keys_in(readings[..readings.size - 1])
  if earlier.has(last.outcrop_key()) { earlier } else { earlier + [last.outcrop_key()] }
}

pub spec fn outcrop_at(readings: [Reading], key: OutcropKey) -> Outcrop {
  require readings.size <= Size.max_items(), readings_at(readings, key).size > 0

  Outcrop { key, name: readings_at(readings, key)[0].outcrop, layers: layers_at(readings, key) }
}

pub spec fn readings_at(readings: [Reading], key: OutcropKey) -> [Reading] {
  readings.filter(reading => reading.outcrop_key() == key)
}

pub spec fn layers_at(readings: [Reading], key: OutcropKey) -> [Layer] {
  readings_at(readings, key).map(reading => reading.layer)
}

spec fn layers_in(outcrops: Map<OutcropKey, Outcrop>, key: OutcropKey) -> [Layer] {
  if outcrops.get(key) is some(outcrop) { outcrop.layers } else { [] }
}

pub spec fn is_gathered(outcrops: Map<OutcropKey, Outcrop>, readings: [Reading]) -> Bool {
  outcrops.keys() == keys_in(readings) and every key: OutcropKey {
    layers_in(outcrops, key) == layers_at(readings, key)
      and (outcrops.get(key)?.key else key) == key
      and outcrops.get(key)?.name == readings_at(readings, key).first()?.outcrop
  }
}

pub proof fn gathered_in_order(outcrops: Map<OutcropKey, Outcrop>, readings: [Reading]) {
  require readings.size <= Size.max_items(), is_gathered(outcrops, readings)
  claim identical(outcrops.values(), outcrops_in(readings))
}

pub proof fn gathering_invents_no_layer(readings: [Reading]) {
  require readings.size <= Size.max_items()
  claim every outcrop in outcrops_in(readings) {
    every measured in outcrop.layers {
      any reading in readings { reading.layer == measured }
    }
  }
}
