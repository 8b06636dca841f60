// Where an outcrop is. It's kept apart from the readings, so that it can't sway a verdict.
import json { Json }
import ./names { OutcropKey }

pub const farthest_metres = 99_999_999

pub type Metres = Int where -farthest_metres <= it <= farthest_metres

pub data Position { easting: Metres, northing: Metres }
Position is Json

// Those of an area's outcrops. To place an outcrop is to give it one.
pub type Positions = Map<OutcropKey, Position>

// A line of a file that says where an outcrop is.
pub data Fix { key: OutcropKey, position: Position }

// `elsewhere` has the outcrops that some line puts away from where they end up.
pub data Placing { placed: Positions, elsewhere: Set<OutcropKey> }

// What an import does to an area's positions.
pub fn placing_of(known: Positions, fixes: [Fix]) -> Placing {
  // An import never moves an outcrop, and gives an unplaced one the file's first position for it.
  claim every key: OutcropKey {
    result.placed.get(key) == if known.has(key) { none } else { first_for(fixes, key) }
  }

  claim every key: OutcropKey {
    result.elsewhere.has(key) == any fix in fixes {
      fix.key == key and fix.position != (known.get(key) else first_for(fixes, key))
    }
  }

  var placed = Positions(), elsewhere = Set<OutcropKey>()
  for fix in fixes {
    if (known.get(fix.key) else placed.get(fix.key)) is some(at) {
      if at != fix.position { elsewhere.add(fix.key) }
    } else {
      placed[fix.key] = fix.position
    }
  }

  Placing { placed, elsewhere }
}

spec fn first_for(fixes: [Fix], key: OutcropKey) -> Position? {
  fixes.first_where(fix => fix.key == key)?.position
}
