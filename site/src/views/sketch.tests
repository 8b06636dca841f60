import test_tabs { BrowserTab, css, open_tab }
import ../steps { glen_with, log, number, open_new_area, open_with, shown }

with test_tabs

test "a fold is sketched as an arch or a trough, and a cluster as neither" {
  tab = open_new_area()
  for (dip, direction) in [(45, 60), (45, 300), (27, 0)] { log(tab, "{direction}", dip, direction) }
  crest = number(tab, css(".hinge"), "y1")
  tab.click("Trough")
  expect number(tab, css(".hinge"), "y1") > crest
  tab.click("North Quarry")
  expect tab.count(css(".hinge")) == 0 and not tab.is_visible("Trough")
}

// The hinge is above the middle of an arch, and below the middle of a trough.
test "a fold with one hinge is sketched as that kind, however steep its limbs are" {
  (dip, is_arch) = (each(40, 75), each(true, false))
  (west, east) = if is_arch { (270, 90) } else { (90, 270) }
  tab = open_with(glen_with("{dip},{west}", "{dip},{east}"))
  expect shown(tab, ".sketch p").starts_with(if is_arch { "An arch," } else { "A trough," })
  expect tab.count(css(".sketch button")) == 0

  height = -(number(tab, css(".hinge"), "y1") + number(tab, css(".hinge"), "y2")) / 2.0
  expect if is_arch { height > 10.0 } else { height < -10.0 }
}

test "the sketch's near side follows a drag, and stops when it's let go" {
  tab = open_tab("/")
  north = css(".sketch text", text: "N")
  at_first = number(tab, north, "x")
  tab.point_at(css(".sketch svg"), 50.0, 50.0)
  tab.pointer_down()
  tab.point_at(css(".sketch svg"), 90.0, 50.0)
  tab.pointer_up()
  dragged = number(tab, north, "x")
  tab.point_at(css(".sketch svg"), 130.0, 50.0)
  expect dragged > at_first and number(tab, north, "x") == dragged
}

test "flat layers are sketched flat" {
  tab = open_new_area()
  for name in ["A", "B", "C"] { log(tab, name, 0, 0) }

  // However it's turned, a level slab is at most 66 × (2.67 sin 20° + 0.36 cos 20°) = 83 tall.
  corners = List
    .filled_by(tab.count(css(".face")), i => {
      tab.attribute(css(".face:nth-of-type({i + 2})"), "points") else ""
    })
    .join(" ")
    .split(' ')
    .list()
  ys = corners.filter_map(corner => corner.cut(',').1?.to_float())
  expect 0.0 < extent(ys) < 83.0
}

fn extent(values: [F64]) -> F64 { (values.max() else 0.0) - (values.min() else 0.0) }
