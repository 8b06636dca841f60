import test_tabs { BrowserTab, css, open_tab, role, wait }
import ../steps { glen, glen_with, number, open_with, shown, transform, unplaced }

with test_tabs

fn symbol(outcrop: Str) -> Text { ".site[data-tip^='{outcrop},']" }

// The glen's 400 m take 340 of the map's 400 units, so a metre is 0.85.
test "each outcrop is drawn where it is, with its tick down the dip, beside a true scale bar" {
  tab = open_with(glen)
  expect transform(tab, symbol("A")).starts_with("translate(-170 21.25)")
  expect transform(tab, symbol("B")).starts_with("translate(-85 -21.25)")
  expect transform(tab, "{symbol("A")} .strike") == "rotate(270)"
  expect transform(tab, "{symbol("D")} .strike") == "rotate(90)"
  expect shown(tab, ".scale-bar") == "100 m"
  expect (tab.attribute(css(".scale-bar"), "style") else "").contains("21.25%")
}

test "a symbol is for the mean layer, and level and vertical layers have their own" {
  tab = open_with([
    "01,A,30,350,0,0", "01,A,30,10,,", "01,B,0,0,9,9", "01,C,90,225,0,9", "01,D,5,5,,",
  ])
  expect transform(tab, "{symbol("A")} .strike") == "rotate(0)"
  expect tab.count(css(".site .level")) == 1 and tab.count(css("{symbol("B")} .level")) == 1
  expect transform(tab, ".site .vertical") == "rotate(45)"
  expect tab.count(css(".site")) == 3 and shown(tab, ".unplaced") == "1 outcrop is unplaced."
}

test "the map shows the chosen night, keeps still, and marks that day's outcrops" {
  tab = open_with(
    glen + ["02,E,40,270,700,0", "02,A,40,270,,", "03,F,40,270,800,0", "03,G,40,90,,"]
  )
  at_first = transform(tab, symbol("E"))
  expect tab.count(css("{symbol("F")}.fresh")) == 1 and tab.count(css(".site.fresh")) == 1
  tab.type("Day shown", "2")
  expect tab.count(css(symbol("F"))) == 0 and transform(tab, symbol("E")) == at_first
  expect tab.count(css(".site.fresh")) == 2 and tab.count(css("{symbol("A")}.fresh")) == 1
  expect shown(tab, ".unplaced") == "Every outcrop is placed."
}

test "an area with no positions says how to give them" {
  tab = open_with(["01,A,30,350,,", "01,B,30,10,,"])
  expect shown(tab, ".unplaced") == "2 outcrops are unplaced."
  expect shown(tab, ".map .empty").starts_with("Give an outcrop an easting")
}

test "picking an outcrop on the map or the net picks it on both" {
  set_time_limit(120s)
  tab = open_tab("/")
  tab.click(css(symbol("Old Adit")))
  expect tab.count(css(".net .dot:not(.faded)")) == 9 and tab.count(css(".site.faded")) == 18
  expect tab.count(css(".net .ring")) == 9
  tab.click(css(`.dot[data-tip^="The Saddle"]`))
  expect tab.count(css("{symbol("The Saddle")}.chosen")) == 1
    and tab.count(css(".site.faded")) == 18
  tab.click(css(symbol("The Saddle")))
  expect tab.count(css(".faded")) == 0
}

// Old Adit is picked, and its second reading spells it another way.
fn open_with_old_adit_picked() -> BrowserTab {
  tab = open_with([
    "01,A,40,270,0,0",
    "01,Old Adit,38,270,100,50",
    "01,C,40,90,300,0",
    "01,D,40,90,400,50",
    "02,OLD ADIT,42,270,,",
  ])
  tab.click("Outcrops")
  tab.click(css("td button", text: "Old Adit"))
  tab
}

fn expect_picked_as(tab: BrowserTab, name: Str, dip: Int) {
  expect shown(tab, ".whereabouts")
    == "{name} is at (100, 50), and its mean layer is {dip}° → 270°. Unpick it"
  expect shown(tab, "#plot .picked") == "The thin curves are the layers at {name}. Show all"
  expect shown(tab, ".hinges p") == "An arch lies between {name} and C, in a gap of 200 m."
  expect tab.count(css("{symbol(name)}.chosen")) == 1
}

test "a twice-spelled outcrop is picked as one, and unpicking it removes both its notes" {
  set_time_limit(120s)
  tab = open_with_old_adit_picked()
  expect_picked_as(tab, "Old Adit", 40)
  expect tab.count(css(".net .dot:not(.faded)")) == 2
  tab.click("Unpick it")
  expect shown(tab, ".whereabouts, #plot .picked") == ""
}

test "a twice-spelled outcrop stays picked and placed when its first spelling is deleted" {
  set_time_limit(120s)
  tab = open_with_old_adit_picked()
  tab.click(role(:tab, "Readings"))
  tab.press_in("Delete 38° → 270° at Old Adit", "enter")
  expect_picked_as(tab, "OLD ADIT", 42)
  tab.click(css(".toast:first-of-type button", text: "Undo"))
  expect_picked_as(tab, "Old Adit", 40)
}

// Easting 200 is the middle of the map.
test "the glen's hinge runs north to south at easting 200, with its gap shaded" {
  (lines, kind, tip) =
    each((glen, "arch", "M-18,0l7"), (glen_with("40,90", "40,270"), "trough", "M-2,0l-7"))
  tab = open_with(lines)
  for part in [".terrain .hinge-line.{kind}", ".gap.{kind}"] {
    expect transform(tab, part) == "translate(0 0) rotate(0)"
  }

  expect number(tab, css(".gap"), "x") == -85.0 and number(tab, css(".gap"), "width") == 170.0
  expect (tab.attribute(css(".terrain .arrows"), "d") else "").contains(tip)
}

test "a plunging fold's hinge runs along its trend, through the outcrop on its crest" {
  tab = open_with([
    "01,A,40,340,0,600", "01,B,40,340,500,800", "01,C,40,110,300,200", "01,D,40,110,900,500",
    "01,E,20,45,400,500",
  ])
  (through, _) = transform(tab, symbol("E")).cut(')')
  expect transform(tab, ".terrain .hinge-line") == "{through}) rotate(45)"
}

test "every hinge is drawn, though the finding lists only three" {
  tab = open_with(List.filled_by(12, i => "01,S{i},40,{270 - i / 2 % 2 * 180},{i * 1000},0"))
  expect tab.count(css(".terrain .hinge-line.arch")) == 3 and tab.count(css(".gap.arch")) == 3
  expect tab.count(css(".terrain .hinge-line.trough")) == 2 and tab.count(css(".gap.trough")) == 2
}

test "a steep fold, a one-sided fold and a cluster each have a map, with no hinge" {
  (west, east) = each(("70,320", "70,40"), ("80,90", "20,90"), ("10,270", "10,90"))
  tab = open_with(glen_with(west, east))
  expect tab.count(css(".site")) == 4 and tab.count(css(".hinge-line, .gap")) == 0
}

test "dips and names are written beside the symbols" {
  expect shown(open_with(glen), ".terrain text") == "40 | 40 | 40 | 40 | A | B | C | D"
}

test "on a phone, zooming in parts the symbols, keeps the scale true, and follows a pick" {
  set_time_limit(120s)
  tab = open_with(glen + ["01,E,30,90,,"])
  tab.resize(360, 740)
  expect not tab.overflows_horizontally(css("html"))
  at_first = tab.bounding_box(css("{symbol("B")} .spot")).width
  for _ in 0..2 { tab.click("Zoom in") }
  wait(1s)

  (a, b) =
    (tab.bounding_box(css("{symbol("A")} .spot")), tab.bounding_box(css("{symbol("B")} .spot")))
  expect shown(tab, ".scale-bar") == "20 m" and b.width.is_near(at_first, 0.5)
  expect tab.bounding_box(css(".scale-bar")).width.is_near((b.x - a.x) / 5.0, 1.0)

  tab.click("Outcrops")
  tab.click(css("td button", text: "A"))
  wait(1s)
  expect tab.bounding_box(css("{symbol("A")} .spot")).overlaps(tab.bounding_box(css(".map-sheet")))
  expect shown(tab, ".whereabouts").starts_with("A is at (0, 0), and its mean layer is 40° → 270°.")
  tab.click(css("td button", text: "E"))
  expect shown(tab, ".whereabouts").starts_with("E has no position.")
}

test "a stray is marked on the net and the map, from the night that it becomes one" {
  tab = open_with(glen + ["01,G,40,90,200,0", "01,G,40,90,,", "02,G,60,10,,"])
  expect tab.count(css(".net .stray")) == 3
  expect tab.count(css(".terrain .stray")) == 1 and tab.count(css("{symbol("G")} .stray")) == 1
  tab.type("Day shown", "1")
  expect tab.count(css(".stray")) == 0
}

// A wave 6 km long, with its arches at eastings 0 and 6,000, logged over 25 days. The outcrops are
// 40 by 25, and every 171st is off the arc.
fn thousand_outcrops() -> List<Text> {
  List.filled_by(1000, i => {
    (easting, northing) = (i % 40 * 225 - 1200 + i * 7 % 60, i / 40 * 270 + i * 37 % 200)
    slope = (50.0 * (F64(easting) * 0.06).to_radians().sin()).round()
    direction = (if slope < 0.0 { 270 } else { 90 }) + i * 13 % 21 - 10
    layer = if i % 171 == 85 { "60,0" } else { "{slope.abs().to_fixed(0)},{direction}" }
    "{(i / 40 + 1).zero_pad(2)},S{i},{layer},{easting + 500_000},{northing + 6_200_000}"
  })
}

test "a map of 1,000 outcrops shows its hinges, and one can be picked on a phone" {
  set_time_limit(300s)
  tab = open_with(thousand_outcrops())
  tab.resize(390, 800)
  expect tab.count(css(".site")) == 1000 and tab.count(css(".terrain .stray")) == 6
  expect shown(tab, ".hinges strong") == "An arch | A trough | An arch"
  expect tab.count(css(".terrain text")) == 0

  for _ in 0..3 { tab.click("Zoom in") }
  wait(1s)
  expect tab.bounding_box(css("{symbol("S500")} .spot")).width > 22.0
  tab.click(css(symbol("S500")))
  expect shown(tab, ".whereabouts").starts_with("S500 is at")
  expect tab.is_visible(css(".terrain text", text: "S500"))
}
