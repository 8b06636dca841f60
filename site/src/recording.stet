// Changes an area's readings and its outcrops' positions. One rule ties them together: a position
// goes with its outcrop's last reading.
//
// Three functions keep that rule, and the rest rely on them. So read positions with
// `positions_in`, give them with `set_positions`, and delete or replace a reading only inside
// `change_readings`. Adding a reading needs no such care.
import page
import ./book { Logged }
import ./rules/names { OutcropKey }
import ./rules/position { Position, Positions }
import ./rules/reading { Reading }

fn visited_in(area_id: Str) -> Set<OutcropKey> {
  Set.of(book.readings_in(area_id).map(it => it.outcrop_key()))
}

// Leaves out each position whose outcrop has no reading.
fn with_readings(area_id: Str, positions: Positions) -> Positions {
  visited = visited_in(area_id)
  positions.filter((key, _) => visited.has(key))
}

// An outcrop with no readings has no position, even if one is saved, as when its reading is
// damaged.
pub fn positions_in(area_id: Str) -> Positions {
  with_readings(area_id, book.stored_positions(area_id))
}

// Nor can it be given one. Another tab may have deleted its readings meanwhile.
pub fn set_positions(area_id: Str, positions: Positions) {
  book.put_positions(area_id, with_readings(area_id, positions))
}

// Makes a change, and then takes the position from each outcrop that has lost its last reading. If
// that reading has moved to an outcrop that had no position, it goes there. Returns those it took.
fn change_readings(
  area_id: Str,
  change: fn(),
  moved_to: OutcropKey? = none,
) -> ignorable Positions {
  before = positions_in(area_id)
  change()
  kept = with_readings(area_id, before)
  taken = before.filter((key, _) => not kept.has(key))
  for key, at in taken {
    clear_position(area_id, key)
    if moved_to is some(heir) and not before.has(heir) { set_position(area_id, heir, at) }
  }

  taken
}

pub fn set_position(area_id: Str, key: OutcropKey, at: Position) {
  set_positions(area_id, Map.of_pairs([(key, at)]))
}

pub fn clear_position(area_id: Str, key: OutcropKey) { book.remove_position(area_id, key) }

// Undoes `set_positions`, except where an outcrop has been moved since.
pub fn take_back_positions(area_id: Str, positions: Positions) {
  for key, at in positions_in(area_id) {
    if positions.get(key) == at { clear_position(area_id, key) }
  }
}

// Returns the new readings' ids.
pub fn add_readings(area_id: Str, readings: [Reading]) -> ignorable List<Text> {
  first = (book.log.map(it => it.serial).max() else 0) + 1
  ids = readings.map(_ => page.uuid())
  for i, taken in readings {
    book.put_reading(Logged { id: ids[i], serial: first + i, area_id, reading: taken })
  }

  ids
}

// Another tab may have corrected the reading since it was opened, so only what was changed here is
// saved. If it has been deleted, the correction brings it back.
pub fn correct_reading(opened: Logged, corrected: Reading) {
  current = book.find_reading(opened.id) else opened.reading
  merged = Logged { ..opened, reading: current.with_changes(opened.reading, corrected) }
  change_readings(
    opened.area_id,
    () => book.put_reading(merged),
    moved_to: merged.reading.outcrop_key(),
  )
}

// Returns the positions that went with them.
pub fn delete_readings(area_id: Str, ids: [Text]) -> ignorable Positions {
  change_readings(area_id, () => book.remove_readings(ids))
}

// What it takes to undo a deletion. `position` is where the reading's outcrop was.
pub type Deletion { logged: Logged, position: Position?, took_position: Bool }

pub fn delete_reading(logged: Logged) -> Deletion {
  key = logged.reading.outcrop_key()
  position = positions_in(logged.area_id).get(key)
  Deletion {
    logged,
    position,
    took_position: delete_readings(logged.area_id, [logged.id]).has(key),
  }
}

// Undoes a deletion, unless a correction has already brought the reading back.
pub fn restore_reading(deletion: Deletion) {
  Deletion { logged, position, took_position } = deletion

  // If this one didn't take the position, a reading that was deleted after it may have.
  is_position_due =
    took_position or not visited_in(logged.area_id).has(logged.reading.outcrop_key())
  if book.find_reading(logged.id) is none { book.put_reading(logged) }

  key = (book.find_reading(logged.id) else return).outcrop_key()
  if is_position_due and position is some(at) and not positions_in(logged.area_id).has(key) {
    set_position(logged.area_id, key, at)
  }
}
