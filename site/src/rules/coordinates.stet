// Turns what was typed, or read from a file, into a position, or says what's wrong with it.
import ./mistake { Field, Mistake }
import ./numbers { Commas, Refusal }
import ./position { Metres, Position, farthest_metres }

pub data Coordinates { easting: Text = "", northing: Text = "" }

pub fn Coordinates.of(known: Position?) -> Coordinates {
  at = known else return Coordinates {}
  Coordinates { easting: "{at.easting}", northing: "{at.northing}" }
}

pub fn Coordinates.is_blank(self) -> Bool { @easting.is_blank() and @northing.is_blank() }

pub fn Coordinates.position(self, commas: Commas = :decimal_or_thousands) -> Position?
    fails Mistake {
  if @is_blank() { return none }
  Position {
    easting: coordinate(@easting, :easting, commas),
    northing: coordinate(@northing, :northing, commas),
  }
}

fn coordinate(typed: Str, field: Field, commas: Commas) -> Metres fails Mistake {
  if typed.is_blank() {
    fail Mistake { field, message: "Give the {field.name} too, or leave both blank." }
  }

  numbers.metres(typed, commas) catch refusal {
    fail Mistake { field, message: advice(refusal, field) }
  }
}

fn advice(refusal: Refusal, field: Field) -> Text {
  match refusal {
    :point_before_comma =>
      "Write the {field.name} with no point before a comma, as in 1100,5 or 1100.5."
    :point_in_doubt(as_thousands, as_decimal) => "The {field.name}'s point could be marking thousands. Write {as_thousands} if it is, or {as_decimal} if it's a decimal mark."
    :not_a_distance =>
      "The {field.name} is a number of metres, within ±{farthest_metres.with_commas()}."
  }
}
