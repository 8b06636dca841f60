// Where an outcrop is. It's kept apart from the readings, so that it can't sway a verdict.
import json { Json }

pub const farthest_metres = 99_999_999

pub type Metres = Int where -farthest_metres <= it <= farthest_metres

pub data Position { easting: Metres, northing: Metres }
Position is Json

// An area's positions, each under the key of its outcrop's name.
pub type Positions = Map<Text, Position>
