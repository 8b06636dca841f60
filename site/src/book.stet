// The areas, their readings and their outcrops' positions, which are saved in the browser.
import json { Json }
import page
import storage
import ./examples/examples { Example }
import ./rules/names { OutcropKey }
import ./rules/position { Position, Positions, placing_of }
import ./rules/reading { Reading }

// `serial` keeps areas and readings in the order in which they were added.
pub data Area { key id: Text, serial: Int, name: Text, is_example: Bool = false }
Area is Json

pub data Logged { key id: Text, serial: Int, area_id: Text, reading: Reading }
Logged is Json

data Placed { area_id: Text, key: OutcropKey, position: Position }
Placed is Json { key as "place" }

live saved_areas = storage.records<Area>("areas")
live saved_readings = storage.records<Logged>("readings")
live saved_positions = storage.records<Placed>("positions")
live has_had_examples = storage.slot("has had examples", false)

pub live is_loading =
  @saved_areas.is_loading or @saved_readings.is_loading or @saved_positions.is_loading

// It's false if the browser refused the latest read, as the page opened or after another tab's
// save. What's here may then lack what's saved.
pub live is_read = not (@is_loading
  or @saved_areas.is_unavailable
  or @saved_readings.is_unavailable
  or @saved_positions.is_unavailable)

pub live is_blank = @is_read and @areas.is_empty() and @saved_areas.unreadable.is_empty()
pub live is_saved = @saved_areas.is_saved and @saved_readings.is_saved and @saved_positions.is_saved

pub live unreadable_count =
  @saved_areas.unreadable.size + @saved_readings.unreadable.size + @saved_positions.unreadable.size

pub live areas = @saved_areas.all.values().sorted_by(area => area.serial)
pub live log = @saved_readings.all.values().sorted_by(it => (it.reading.day, it.serial))

// Each function that writes to the book begins with this.
fn insist_it_is_read() {
  if not @is_read { panic("the book can't be changed until it has been read") }
}

task offer_examples_once {
  run while @is_read

  if @is_blank and not @has_had_examples.value { add_examples() }
  @has_had_examples.set(true)
}

// The ids are fixed, so that two tabs that open at once don't each add a copy.
pub fn add_examples() {
  for example in Example.all {
    area = Area {
      id: example.name,
      serial: next_area_serial(),
      name: example.title,
      is_example: true,
    }

    put_area(area)
    contents = example.contents()
    for serial, taken in contents.readings {
      put(Logged { id: "{area.id}-{serial}", serial, area_id: area.id, reading: taken })
    }

    set_positions(area.id, placing_of(Positions(), contents.fixes).placed)
  }
}

// Returns the new area's id.
pub fn add_area(name: Str) -> Text {
  area = Area { id: page.uuid(), serial: next_area_serial(), name }
  put_area(area)
  area.id
}

pub fn rename_area(id: Str, name: Str) {
  insist_it_is_read()
  @saved_areas.change(id, area => area.name = name)
}

pub type Holding = readings | positions

// If the area holds anything that isn't among what was agreed to, this says what, and deletes
// nothing.
pub fn delete_area(id: Str, agreed: Set<Logged>, agreed_positions: Positions) -> Holding? {
  insist_it_is_read()
  doomed = logged_in(id)
  if not doomed.all(it => agreed.has(it)) { return :readings }
  if positions_in(id).any((key, at) => agreed_positions.get(key) != at) { return :positions }

  for logged in doomed { @saved_readings.remove(logged.id) }
  for placed in saved_positions_in(id) { unplace(id, placed.key) }
  @saved_areas.remove(id)
  none
}

pub fn logged_in(area_id: Str) -> List<Logged> { @log.filter(it => it.area_id == area_id) }

pub fn readings_in(area_id: Str) -> List<Reading> { logged_in(area_id).map(it => it.reading) }

// Returns the new readings' ids.
pub fn add_readings(area_id: Str, readings: [Reading]) -> ignorable List<Text> {
  first = (@log.map(it => it.serial).max() else 0) + 1
  ids = readings.map(_ => page.uuid())
  for i, taken in readings {
    put(Logged { id: ids[i], serial: first + i, area_id, reading: taken })
  }

  ids
}

fn next_area_serial() -> Int { (@areas.last()?.serial else 0) + 1 }

fn put_area(area: Area) {
  insist_it_is_read()
  @saved_areas.set(area.id, area)
}

// Saves a reading, unless its area has been deleted meanwhile.
fn put(logged: Logged) {
  insist_it_is_read()
  if @saved_areas.all.has(logged.area_id) { @saved_readings.set(logged.id, logged) }
}

// An outcrop's position goes with its last reading.
pub fn delete_readings(area_id: Str, ids: [Text]) {
  insist_it_is_read()
  placed = positions_in(area_id)
  for id in ids { @saved_readings.remove(id) }
  visited = visited_in(area_id)
  for key, _ in placed {
    if not visited.has(key) { unplace(area_id, key) }
  }
}

// What it takes to undo a deletion. `position` is where the reading's outcrop was.
pub type Deletion { logged: Logged, position: Position?, was_last: Bool }

pub fn delete_reading(logged: Logged) -> Deletion {
  key = logged.reading.outcrop_key()
  position = positions_in(logged.area_id).get(key)
  delete_readings(logged.area_id, [logged.id])
  Deletion { logged, position, was_last: not visited_in(logged.area_id).has(key) }
}

// Another tab may have corrected the reading since it was opened, so only what was changed here is
// saved. If it has been deleted, the correction brings it back.
pub fn correct_reading(opened: Logged, corrected: Reading) {
  current = (@saved_readings.all.get(opened.id) else opened).reading
  merged = current.with_changes(opened.reading, corrected)
  placed = positions_in(opened.area_id)
  put(Logged { ..opened, reading: merged })

  // An outcrop's last reading takes its position along.
  at = placed.get(current.outcrop_key()) else return
  if visited_in(opened.area_id).has(current.outcrop_key()) { return }
  unplace(opened.area_id, current.outcrop_key())
  if not placed.has(merged.outcrop_key()) { set_position(opened.area_id, merged.outcrop_key(), at) }
}

// Undoes a deletion, unless a correction has already brought the reading back.
pub fn restore_reading(deletion: Deletion) {
  Deletion { logged, position, was_last } = deletion

  // If it wasn't the last, the position may have gone with one that was deleted after it.
  is_position_due = was_last or not visited_in(logged.area_id).has(logged.reading.outcrop_key())
  if not @saved_readings.all.has(logged.id) { put(logged) }

  key = (@saved_readings.all.get(logged.id) else return).reading.outcrop_key()
  if is_position_due and position is some(at) and not positions_in(logged.area_id).has(key) {
    set_position(logged.area_id, key, at)
  }
}

// An outcrop with no readings has no position, even if one is saved, as when its reading is
// damaged.
pub fn positions_in(area_id: Str) -> Positions {
  visited = visited_in(area_id)
  Map.of(saved_positions_in(area_id).filter(it => visited.has(it.key)), it => (it.key, it.position))
}

// Leaves out any outcrop that has no readings, which another tab may have deleted meanwhile.
pub fn set_positions(area_id: Str, positions: Positions) {
  insist_it_is_read()
  visited = visited_in(area_id)
  for key, at in positions {
    if not visited.has(key) { continue }
    @saved_positions.set(position_id(area_id, key), Placed { area_id, key, position: at })
  }
}

pub fn set_position(area_id: Str, key: OutcropKey, at: Position) {
  set_positions(area_id, Map.of_pairs([(key, at)]))
}

// Undoes `set_positions`, except where an outcrop has been moved since.
pub fn take_back_positions(area_id: Str, positions: Positions) {
  for key, at in positions_in(area_id) {
    if positions.get(key) == at { unplace(area_id, key) }
  }
}

pub fn unplace(area_id: Str, key: OutcropKey) {
  insist_it_is_read()
  @saved_positions.remove(position_id(area_id, key))
}

fn visited_in(area_id: Str) -> Set<OutcropKey> {
  Set.of(readings_in(area_id).map(it => it.outcrop_key()))
}

fn saved_positions_in(area_id: Str) -> List<Placed> {
  @saved_positions.all.values().filter(it => it.area_id == area_id)
}

// An outcrop has one id, so two tabs can't give it two positions.
fn position_id(area_id: Str, key: OutcropKey) -> Text { "{area_id} {key}" }
