// What's saved in the browser, and whether it could be read. The writes here know no other rule, so
// package.stet leaves them to recording.stet and area_list.stet, which do.
import json { Json }
import storage
import ./rules/names { OutcropKey }
import ./rules/position { Position, Positions }
import ./rules/reading { Reading }

// `serial` keeps areas and readings in the order in which they were added.
pub data Area { key id: Text, serial: Int, name: Text, is_example: Bool = false }
Area is Json

pub data Logged { key id: Text, serial: Int, area_id: Text, reading: Reading }
Logged is Json

data Placed { area_id: Text, key: OutcropKey, position: Position }
Placed is Json { key as "place" }

live saved_areas = storage.records<Area>("areas")
live saved_readings = storage.records<Logged>("readings")
live saved_positions = storage.records<Placed>("positions")

pub live is_loading =
  @saved_areas.is_loading or @saved_readings.is_loading or @saved_positions.is_loading

// It's false if the browser refused the latest read, as the page opened or after another tab's
// save. What's here may then lack what's saved.
pub live is_read = not (@is_loading
  or @saved_areas.is_unavailable
  or @saved_readings.is_unavailable
  or @saved_positions.is_unavailable)

pub live is_blank = @is_read and @areas.is_empty() and @saved_areas.unreadable.is_empty()
pub live is_saved = @saved_areas.is_saved and @saved_readings.is_saved and @saved_positions.is_saved

pub live unreadable_count =
  @saved_areas.unreadable.size + @saved_readings.unreadable.size + @saved_positions.unreadable.size

pub live areas = @saved_areas.all.values().sorted_by(area => area.serial)
pub live log = @saved_readings.all.values().sorted_by(it => (it.reading.day, it.serial))

pub fn logged_in(area_id: Str) -> List<Logged> { @log.filter(it => it.area_id == area_id) }

pub fn readings_in(area_id: Str) -> List<Reading> { logged_in(area_id).map(it => it.reading) }

pub fn find_reading(id: Str) -> Reading? { @saved_readings.all.get(id)?.reading }

// Some may be left over from readings that are gone, so others ask `recording.positions_in`.
pub fn stored_positions(area_id: Str) -> Positions {
  Map.of(
    @saved_positions.all.values().filter(it => it.area_id == area_id),
    it => (it.key, it.position),
  )
}

// Each function that writes to the book begins with this.
fn insist_it_is_read() {
  if not @is_read { panic("the book can't be changed until it has been read") }
}

pub fn put_area(area: Area) {
  insist_it_is_read()
  @saved_areas.set(area.id, area)
}

pub fn put_area_name(id: Str, name: Str) {
  insist_it_is_read()
  @saved_areas.change(id, area => area.name = name)
}

// Its readings and positions go with it.
pub fn remove_area(id: Str) {
  insist_it_is_read()
  remove_readings(logged_in(id).map(it => it.id))
  for key, _ in stored_positions(id) { remove_position(id, key) }
  @saved_areas.remove(id)
}

// Saves a reading, unless its area has been deleted meanwhile.
pub fn put_reading(logged: Logged) {
  insist_it_is_read()
  if @saved_areas.all.has(logged.area_id) { @saved_readings.set(logged.id, logged) }
}

pub fn remove_readings(ids: [Text]) {
  insist_it_is_read()
  for id in ids { @saved_readings.remove(id) }
}

pub fn put_positions(area_id: Str, positions: Positions) {
  insist_it_is_read()
  for key, position in positions {
    @saved_positions.set(position_id(area_id, key), Placed { area_id, key, position })
  }
}

pub fn remove_position(area_id: Str, key: OutcropKey) {
  insist_it_is_read()
  @saved_positions.remove(position_id(area_id, key))
}

// An outcrop has one id, so two tabs can't give it two positions.
fn position_id(area_id: Str, key: OutcropKey) -> Text { "{area_id} {key}" }
