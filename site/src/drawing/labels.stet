// Writes the dips and the names on the map, wherever they'd cover nothing.
import ../rules/hinge { Site }
import ./chart { Frame }
import ./net { Point }

// These allow for a phone's larger letters.
const letter_width = 6.0
const line_height = 11.0

// Beside smaller symbols than this, nobody could tell whose label is whose.
const least_labelled_size = 8.0

// `offset` is from the outcrop, and stays the same on the screen at any zoom.
pub data Label { text: Text, outcrop: Point, offset: Point, is_name: Bool }

data Patch { x: F64, y: F64, half_width: F64, half_height: F64 }

fn Patch.overlaps(self, other: Patch) -> Bool {
  (@x - other.x).abs() < @half_width + other.half_width
    and (@y - other.y).abs() < @half_height + other.half_height
}

// `size` is that of the symbols. The dips have first call on the room.
pub fn labels_of(sites: [Site], frame: Frame, zoom: F64, size: F64) -> List<Label> {
  if size < least_labelled_size { return [] }

  var taken = sites.map(site => {
    at = frame.plot(site.position)
    Patch { x: at.x * zoom, y: at.y * zoom, half_width: 0.65 * size, half_height: 0.65 * size }
  })

  var labels = List<Label>()
  for is_name in [false, true] {
    for site in sites {
      choices = if is_name { names_for(site, frame, size) } else { dips_for(site, frame, size) }
      label = choices.first_where(it => is_free(patch_of(it, zoom), taken, zoom)) else continue
      taken.push(patch_of(label, zoom))
      labels.push(label)
    }
  }

  labels
}

// A dip is written just past its tick. A level or vertical layer's symbol says it all.
fn dips_for(site: Site, frame: Frame, size: F64) -> List<Label> {
  if site.mean.dip is 0 | 90 { return [] }
  bearing = F64(site.mean.direction).to_radians()
  (east, north) = (bearing.sin(), bearing.cos())
  distance = (0.65 * size + 6.5) / max(east.abs(), north.abs())
  offset = Point { x: (east * distance).round_to(1), y: (-north * distance).round_to(1) }
  [Label { text: "{site.mean.dip}", outcrop: frame.plot(site.position), offset, is_name: false }]
}

// Below, above, to the right or to the left.
fn names_for(site: Site, frame: Frame, size: F64) -> List<Label> {
  (down, across) = (size + 6.0, size + 2.0 + half_width_of(site.name))
  [(0.0, down), (0.0, -down), (across, 0.0), (-across, 0.0)].map(((x, y)) => {
    Label {
      text: site.name,
      outcrop: frame.plot(site.position),
      offset: Point { x, y },
      is_name: true,
    }
  })
}

fn half_width_of(text: Str) -> F64 { F64(text.char_count()) * letter_width / 2.0 }

fn patch_of(label: Label, zoom: F64) -> Patch {
  Patch {
    x: label.outcrop.x * zoom + label.offset.x,
    y: label.outcrop.y * zoom + label.offset.y,
    half_width: half_width_of(label.text),
    half_height: line_height / 2.0,
  }
}

fn is_free(patch: Patch, taken: [Patch], zoom: F64) -> Bool {
  patch.x.abs() + patch.half_width <= chart.width * zoom / 2.0
    and patch.y.abs() + patch.half_height <= chart.height * zoom / 2.0
    and not taken.any(other => other.overlaps(patch))
}
