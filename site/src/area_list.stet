// Adds, renames and deletes areas, and gives a new book its examples.
import page
import storage
import ./book { Area, Logged }
import ./examples/examples { Example }
import ./recording
import ./rules/position { Positions, placing_of }

live has_had_examples = storage.slot("has had examples", false)

// Returns the new area's id.
pub fn add(name: Str) -> Text {
  area = Area { id: page.uuid(), serial: next_serial(), name }
  book.put_area(area)
  area.id
}

fn next_serial() -> Int { (book.areas.last()?.serial else 0) + 1 }

pub fn rename(id: Str, name: Str) { book.put_area_name(id, name) }

pub type Holding = readings | positions

// If the area holds anything that isn't among what was agreed to, this says what, and deletes
// nothing.
pub fn delete(id: Str, agreed: Set<Logged>, agreed_positions: Positions) -> Holding? {
  if not book.logged_in(id).all(it => agreed.has(it)) { return :readings }
  if recording.positions_in(id).any((key, at) => agreed_positions.get(key) != at) {
    return :positions
  }

  book.remove_area(id)
  none
}

task offer_examples_once {
  run while book.is_read

  if book.is_blank and not @has_had_examples.value { add_examples() }
  @has_had_examples.set(true)
}

// The ids are fixed, so that two tabs that open at once don't each add a copy.
pub fn add_examples() {
  for example in Example.all {
    area = Area { id: example.name, serial: next_serial(), name: example.title, is_example: true }
    book.put_area(area)
    contents = example.contents()
    for serial, taken in contents.readings {
      book.put_reading(Logged {
        id: "{area.id}-{serial}",
        serial,
        area_id: area.id,
        reading: taken,
      })
    }

    recording.set_positions(area.id, placing_of(Positions(), contents.fixes).placed)
  }
}
