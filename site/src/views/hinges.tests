// A fold's hinges, as the finding gives them.
import test_tabs { BrowserTab, css, open_tab }
import ../steps { glen, glen_with, import_file, import_lines, open_with, place, shown, start_area }

with test_tabs

const glen_arch = "An arch lies between B and C, in a gap of 200 m."

fn hinges(tab: BrowserTab) -> Text { shown(tab, ".hinges p") }

test "the glen is an arch, or with its dips swapped a trough, wherever the origin is" {
  (west, east, kind) = each((270, 90, "An arch"), (90, 270, "A trough"))
  (e, n) = each((0, 0), (500_000, 6_200_000))
  tab = open_with([
    "01,A,40,{west},{e},{n}", "01,B,40,{west},{e + 100},{n + 50}",
    "01,C,40,{east},{e + 300},{n}", "01,D,40,{east},{e + 400},{n + 50}",
  ])
  expect shown(tab, ".finding dd").starts_with("0° → 000°")
  expect hinges(tab) == "{kind} lies between B and C, in a gap of 200 m."
}

test "one outcrop makes no limb, however often it's read" {
  set_time_limit(120s)
  tab = open_with(glen + List.filled(10, "01,C,40,90,,"))
  expect hinges(tab) == glen_arch
  place(tab, "D", "", "")
  expect hinges(tab)
    == "No hinge yet. It takes two placed outcrops that dip each way across the axis, by 10° to 80°, "
      + "and aren't strays. You have 2 to the west and 1 to the east. 1 outcrop has no position."
}

test "each night has its own hinges, and the sketch offers both kinds unless there's just one" {
  tab = open_with(glen + ["02,E,40,270,700,0", "03,F,40,270,800,0"])
  expect hinges(tab) == "{glen_arch} | A trough lies between D and E, in a gap of 300 m."
  expect shown(tab, ".sketch button") == "Arch | Trough"
  tab.type("Day shown", "2")
  expect hinges(tab) == glen_arch and shown(tab, ".sketch button") == ""
}

test "an outcrop in the gap narrows it only if it dips clearly one way" {
  set_time_limit(120s)
  tab = open_with(glen)
  narrowed = "An arch lies between B and G, in a gap of 100 m."
  for (lines, expected) in [
    ("10,90,200,0", narrowed),
    ("80,90,200,0", narrowed),
    ("9,90,200,0", glen_arch),
    ("81,90,200,0", glen_arch),
    ("90,90,200,0", glen_arch),
    ("90,270,200,0", glen_arch),
    ("40,90,200,0 40,90,, 60,10,,", "An arch lies between B and C,"),
    ("40,270,298,900", "An arch lies between G and C, in a gap of 2 m."),
    ("40,270,300,900", "No hinge yet. Outcrops that dip opposite ways are under 1 m apart"),
  ] {
    import_lines(tab, lines.split(' ').list().map(line => "01,G,{line}"))
    expect shown(tab, ".tally").ends_with("5 outcrops") and hinges(tab).starts_with(expected)
    tab.click(css(".toast:first-of-type button", text: "Undo"))
    expect shown(tab, ".tally") == "4 readings at 4 outcrops"
  }
}

test "a plunging fold's gap is measured square to its trend" {
  tab = open_with([
    "01,A,40,340,0,600", "01,B,40,340,500,800", "01,C,40,110,300,200", "01,D,40,110,900,500",
    "01,E,20,45,400,500",
  ])
  expect shown(tab, ".finding dd").starts_with("20° → 045°")
  expect hinges(tab) == "An arch lies between B and C, in a gap of 283 m."
}

test "a fold without a hinge says what's lacking, and a cluster says nothing of hinges" {
  (west, east, verdict, ending) = each(
    ("80,90", "20,90", "A fold", "You have 0 to the west and 4 to the east."),
    ("70,320", "70,40", "A fold", "that takes an axis that plunges under 60°."),
    ("10,270", "10,90", "One cluster", ""),
  )
  tab = open_with(glen_with(west, east))
  expect shown(tab, ".finding h2") == verdict and hinges(tab).ends_with(ending)
  expect shown(tab, ".finding").contains("hinge") == (verdict == "A fold")
}

test "a fold whose outcrops dip each way by turns has no hinge, since each may be a slump" {
  tab = open_with(["01,A,40,270,0,0", "01,B,40,90,100,0", "01,C,40,270,200,0", "01,D,40,90,300,0"])
  expect shown(tab, ".finding h2") == "A fold"
  expect hinges(tab)
    == "No hinge yet. It takes two neighbours that dip west, and two that dip east. "
      + "An outcrop with no such neighbour may be a slump."
}

test "three hinges are listed, and the rest are counted" {
  (pairs, rest) = each((4, ""), (5, " | The map has 1 more hinge."))
  tab = open_with(List.filled_by(pairs * 2, i => "01,S{i},40,{270 - i / 2 % 2 * 180},{i * 1000},0"))
  expect hinges(tab)
    == "An arch lies between S1 and S2, in a gap of 1,000 m. | "
      + "A trough lies between S3 and S4, in a gap of 1,000 m. | "
      + "An arch lies between S5 and S6, in a gap of 1,000 m.{rest}"
}

test "Kestrel Ridge has one arch, and without its positions all the rest is the same" {
  tab = open_tab("/")
  expect hinges(tab) == "An arch lies between Juniper Knoll and Goat Ledge, in a gap of 280 m."
  figures = ".finding h2, .finding dd, .caution, .strays, .standing, .day"
  placed = shown(tab, figures)

  tab.click("Export CSV")
  start_area(tab, "Unplaced")
  import_file(tab, tab.downloads()[0].text().replace("easting,northing", "x,y"))
  expect hinges(tab) == "No hinge yet. Give the outcrops positions, to tell an arch from a trough."
  expect shown(tab, figures) == placed
}

const advice = "To tell which, measure the two limbs straight across from each other."

fn in_doubt(whereabouts: Str) -> Text {
  "A hinge lies between {whereabouts}. It could be an arch or a trough. | {advice}"
}

// The east limb was measured this far along the fold from the west one.
fn limbs_apart(northing: Int, b_direction: Int = 270) -> List<Text> {
  [
    "01,A,40,270,-20,0",
    "01,B,40,{b_direction},-10,0",
    "01,C,40,90,10,{northing}",
    "01,D,40,90,20,{northing}",
  ]
}

test "limbs that were measured far apart along the fold give a hinge of neither kind" {
  (b_direction, axis, whereabouts) = each(
    (270, "0° → 000° ±14°", "B and C, in a gap of 20 m"),
    (277, "1° → 002° ±14°", "D and A, in a gap of 30 m"),
  )
  tab = open_with(limbs_apart(2000, b_direction: b_direction))
  expect shown(tab, ".finding dd") == axis
  expect hinges(tab) == in_doubt(whereabouts)

  expect tab.count(css(".terrain .hinge-line")) == 1 and tab.count(css(".gap")) == 1
  expect tab.count(css(".map .arch, .map .trough, .map .arrows")) == 0
  expect shown(tab, ".map figcaption").ends_with("A hinge, kind in doubt")
  expect shown(tab, ".sketch button") == "Arch | Trough"
  expect shown(tab, ".sketch p").starts_with("Both fit the dips, and the map has a hinge in doubt.")
}

test "a hinge is in doubt up to the margin that's shown, and no farther" {
  northing = each(120, -120, 110)
  tab = open_with(limbs_apart(northing))
  expect hinges(tab)
    == if northing == 110 {
      "An arch lies between B and C, in a gap of 20 m."
    } else {
      in_doubt("B and C, in a gap of 20 m")
    }
}

test "it's the sides' averages that count, and not the two outcrops beside the hinge" {
  tab = open_with([
    "01,A,40,270,-400,2000", "01,B,40,270,-10,0", "01,C,40,90,10,2000", "01,D,40,90,400,0",
  ])
  expect hinges(tab) == "An arch lies between B and C, in a gap of 20 m."
}

test "a later day that measures straight across the fold ends the doubt, from that night on" {
  tab = open_with(limbs_apart(2000) + ["02,E,40,270,-400,2000", "02,F,40,90,400,0"])
  expect shown(tab, ".finding dd") == "0° → 000° ±6°"
  expect hinges(tab) == "An arch lies between B and C, in a gap of 20 m."
  expect tab.is_visible("An arch, as the map shows.")
  tab.click(css(".date", text: "Jun 1"))
  expect shown(tab, ".finding dd") == "0° → 000° ±14°"
  expect hinges(tab) == in_doubt("B and C, in a gap of 20 m")
}

test "each hinge has its own doubt, which is told even if the hinge isn't listed" {
  // Of five pairs of outcrops, the last is far along the fold.
  tab = open_with(
    List.filled_by(10, i => "01,S{i},40,{270 - i / 2 % 2 * 180},{i * 10},{i / 8 * 9000}")
  )
  expect shown(tab, ".hinges strong") == "An arch | A trough | An arch"
  expect hinges(tab).ends_with(
    "The map has 1 more hinge, including 1 that could be an arch or a trough. | {advice}"
  )
  expect tab.count(css(".terrain .hinge-line")) == 4 and tab.count(css(".terrain .arrows")) == 3
}

test "no hinge of Kestrel Ridge is in doubt on any night" {
  set_time_limit(120s)
  tab = open_tab("/")
  for night in 1..=tab.count(css(".day")) {
    tab.type("Day shown", "{night}")
    expect not hinges(tab).contains("could be")
  }

  expect hinges(tab) == "An arch lies between Juniper Knoll and Goat Ledge, in a gap of 280 m."
}
