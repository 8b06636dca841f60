// What's wrong with something that she typed, or with a line of a file.
pub type Field = day | outcrop | dip | bearing | easting | northing
pub data Mistake { field: Field, message: Text }
