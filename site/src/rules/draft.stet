// What the log form holds, and which outcrop a position that's typed there belongs to.
import ./coordinates { Coordinates }
import ./entry { Entry }
import ./names { OutcropKey, key_of }
import ./position { Positions }

pub data Draft { entry: Entry, position: TypedPosition? = none }

// The area and the owner are those that the form had when she typed it.
pub data TypedPosition { area_id: Text, owner: Owner, coordinates: Coordinates }

// A position that's typed before any name goes with whichever name follows.
pub type Owner = not_named_yet | outcrop(OutcropKey)

// What the form's position fields hold. `positions` are those of the area that's open.
pub fn Draft.coordinates(self, area_id: Str, positions: Positions) -> Coordinates {
  // It's the outcrop's own position, or else one that wasn't typed for any other outcrop.
  claim result == Coordinates.of(positions.get(key_of(@entry.outcrop)))
    or (@position is some(typed)
      and result == typed.coordinates
      and typed.area_id == area_id
      and (typed.owner == :outcrop(key_of(@entry.outcrop)) or typed.owner == :not_named_yet))

  key = key_of(@entry.outcrop)
  match @position {
    some(typed) if typed.is_for(area_id, key) => typed.coordinates
    else => Coordinates.of(positions.get(key))
  }
}

fn TypedPosition.is_for(self, area_id: Str, key: OutcropKey) -> Bool {
  @area_id == area_id and (@owner == :not_named_yet or @owner == :outcrop(key))
}

pub fn Draft.with_coordinates(self, area_id: Str, coordinates: Coordinates) -> Draft {
  name = @entry.outcrop
  owner: Owner = if names.is_blank(name) { :not_named_yet } else { :outcrop(key_of(name)) }

  // Blank fields that have no outcrop mustn't hide the position of the one that she then names.
  if owner == :not_named_yet and coordinates.is_blank() { return Draft { entry: @entry } }
  Draft { entry: @entry, position: TypedPosition { area_id, owner, coordinates } }
}

pub fn Draft.has_typed_position(self) -> Bool {
  @position is some(typed) and not typed.coordinates.is_blank()
}
