// Where an outcrop is. It's kept apart from the readings, so that it can't sway a verdict.
import json { Json }

pub const farthest_metres = 99_999_999

pub type Metres = Int where -farthest_metres <= it <= farthest_metres

pub data Position { easting: Metres, northing: Metres }
Position is Json

// An area's positions, each under the key of its outcrop's name.
pub type Positions = Map<Text, Position>

// A line of a file that says where an outcrop is.
pub data Fix { place: Text, position: Position }

// `elsewhere` has the outcrops that some line puts away from where they end up.
pub data Placing { placed: Positions, elsewhere: Set<Text> }

// What an import does to an area's positions.
pub fn placing_of(known: Positions, fixes: [Fix]) -> Placing {
  // An import never moves an outcrop, and gives an unplaced one the file's first position for it.
  claim every place: Text {
    result.placed.get(place) == if known.has(place) { none } else { first_for(fixes, place) }
  }

  claim every place: Text {
    result.elsewhere.has(place) == any fix in fixes {
      fix.place == place and fix.position != (known.get(place) else first_for(fixes, place))
    }
  }

  var placed = Positions(), elsewhere = Set<Text>()
  for fix in fixes {
    if (known.get(fix.place) else placed.get(fix.place)) is some(at) {
      if at != fix.position { elsewhere.add(fix.place) }
    } else {
      placed[fix.place] = fix.position
    }
  }

  Placing { placed, elsewhere }
}

spec fn first_for(fixes: [Fix], place: Text) -> Position? {
  fixes.first_where(fix => fix.place == place)?.position
}
