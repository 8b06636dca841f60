// How the page writes angles, dates and verdicts.
import locale
import time { Date }
import ./rules/hinge { Bend }
import ./rules/layer { Bearing, Layer }
import ./rules/position { Position }
import ./rules/vector { Line }
import ./rules/verdict { Estimate, Kind }

const compass_points: List<Text> = [
  "north", "northeast", "east", "southeast", "south", "southwest", "west", "northwest",
]

pub fn compass(toward: Bearing) -> Text { compass_points[(toward + 22) / 45 % 8] }

pub fn bearing(degrees: Bearing) -> Text { "{degrees.zero_pad(3)}°" }

pub fn layer_angles(it: Layer) -> Text { "{it.dip}° → {bearing(it.direction)}" }

pub fn line_angles(it: Line) -> Text { "{it.plunge}° → {bearing(it.trend)}" }

pub fn coordinates(at: Position) -> Text { "({at.easting}, {at.northing})" }

pub fn margin(estimate: Estimate) -> Text { "±{estimate.shown_margin()}°" }

pub fn short_date(day: Date) -> Text { locale.date(day, :month_and_day) }

pub table title(kind: Kind) -> Str {
  :too_few => "Too few outcrops"
  :cluster => "One cluster"
  :fold    => "A fold"
  :scatter => "No clear pattern"
}

pub table a_bend(bend: Bend) -> Str {
  :arch   => "An arch"
  :trough => "A trough"
}

pub fn about_axis(axis: Line) -> Text {
  match axis.plunge {
    0 => "Its axis is level, and runs {both_ways(axis.trend)}."
    90 => "Its axis is vertical."
    else => "Its axis plunges {axis.plunge}° to the {compass(axis.trend)}."
  }
}

pub fn about_layers(mean: Layer) -> Text {
  match mean.dip {
    0 => "The layers lie flat."
    90 => "The layers stand vertical, and run {both_ways(layer.turn(mean.direction, 90))}."
    else => "The layers dip about {mean.dip}° to the {compass(mean.direction)}."
  }
}

pub fn about_layer(it: Layer) -> Text {
  match it.dip {
    0 => "This layer lies flat."
    90 => "This layer is vertical, and runs {both_ways(layer.turn(it.direction, 90))}."
    else => "This layer dips {it.dip}° to the {compass(it.direction)}."
  }
}

fn both_ways(along: Bearing) -> Text { "{compass(along % 180)} to {compass(along % 180 + 180)}" }

expect [0, 22, 23, 337, 338].map(compass) == ["north", "north", "northeast", "northwest", "north"]

expect about_axis(Line { plunge: 0, trend: 40 })
  == "Its axis is level, and runs northeast to southwest."

expect about_layers(Layer { dip: 90, direction: 90 })
  == "The layers stand vertical, and run north to south."
