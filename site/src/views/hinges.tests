// The ticket's cases for hinges, as the finding gives them.
import test_tabs { BrowserTab, css, open_tab }
import ../steps { glen, import_file, import_lines, open_new_area, place, shown, start_area }

with test_tabs

const glen_arch = "An arch lies between B and C, in a gap of 200 m."

fn open_with(lines: [Text]) -> BrowserTab {
  tab = open_new_area()
  import_lines(tab, lines)
  tab
}

fn hinges(tab: BrowserTab) -> Text { shown(tab, ".hinges p") }

fn at_the_glen(west: Str, east: Str) -> List<Text> {
  ["01,A,{west},0,0", "01,B,{west},100,50", "01,C,{east},300,0", "01,D,{east},400,50"]
}

test "the glen is an arch, or with its dips swapped a trough, wherever the origin is" {
  (west, east, kind) = each((270, 90, "An arch"), (90, 270, "A trough"))
  (e, n) = each((0, 0), (500_000, 6_200_000))
  tab = open_with([
    "01,A,40,{west},{e},{n}", "01,B,40,{west},{e + 100},{n + 50}",
    "01,C,40,{east},{e + 300},{n}", "01,D,40,{east},{e + 400},{n + 50}",
  ])
  expect shown(tab, ".finding dd").starts_with("0° → 000°")
  expect hinges(tab) == "{kind} lies between B and C, in a gap of 200 m."
}

test "one outcrop makes no limb, however often it's read" {
  set_time_limit(120s)
  tab = open_with(glen + List.filled(10, "01,C,40,90,,"))
  expect hinges(tab) == glen_arch
  place(tab, "D", "", "")
  expect hinges(tab)
    == "No hinge yet. It takes two placed outcrops that dip each way across the axis, by 10° to 80°, "
      + "and aren't strays. You have 2 to the west and 1 to the east. 1 outcrop has no position."
}

test "each night has its own hinges, and the sketch offers both kinds unless there's just one" {
  tab = open_with(glen + ["02,E,40,270,700,0", "03,F,40,270,800,0"])
  expect hinges(tab) == "{glen_arch} | A trough lies between D and E, in a gap of 300 m."
  expect shown(tab, ".sketch button") == "Arch | Trough"
  tab.type("Day shown", "2")
  expect hinges(tab) == glen_arch and shown(tab, ".sketch button") == ""
}

test "an outcrop in the gap narrows it only if it dips clearly one way" {
  set_time_limit(120s)
  tab = open_with(glen)
  narrowed = "An arch lies between B and G, in a gap of 100 m."
  for (lines, expected) in [
    ("10,90,200,0", narrowed),
    ("80,90,200,0", narrowed),
    ("9,90,200,0", glen_arch),
    ("81,90,200,0", glen_arch),
    ("90,90,200,0", glen_arch),
    ("90,270,200,0", glen_arch),
    ("40,90,200,0 40,90,, 60,10,,", "An arch lies between B and C,"),
    ("40,270,298,900", "An arch lies between G and C, in a gap of 2 m."),
    ("40,270,300,900", "No hinge yet. Outcrops that dip opposite ways are under 1 m apart"),
  ] {
    import_lines(tab, lines.split(' ').list().map(line => "01,G,{line}"))
    expect shown(tab, ".tally").ends_with("5 outcrops") and hinges(tab).starts_with(expected)
    tab.click(css(".toast:first-of-type button", text: "Undo"))
    expect shown(tab, ".tally") == "4 readings at 4 outcrops"
  }
}

test "a plunging fold's gap is measured square to its trend" {
  tab = open_with([
    "01,A,40,340,0,600", "01,B,40,340,500,800", "01,C,40,110,300,200", "01,D,40,110,900,500",
    "01,E,20,45,400,500",
  ])
  expect shown(tab, ".finding dd").starts_with("20° → 045°")
  expect hinges(tab) == "An arch lies between B and C, in a gap of 283 m."
}

test "a fold without a hinge says what's lacking, and a cluster says nothing of hinges" {
  (west, east, verdict, ending) = each(
    ("80,90", "20,90", "A fold", "You have 0 to the west and 4 to the east."),
    ("70,320", "70,40", "A fold", "that takes an axis that plunges under 60°."),
    ("10,270", "10,90", "One cluster", ""),
  )
  tab = open_with(at_the_glen(west, east))
  expect shown(tab, ".finding h2") == verdict and hinges(tab).ends_with(ending)
  expect shown(tab, ".finding").contains("hinge") == (verdict == "A fold")
}

test "three hinges are listed, and the rest are counted" {
  (pairs, rest) = each((4, ""), (5, " | The map has 1 more hinge."))
  tab = open_with(List.filled_by(pairs * 2, i => "01,S{i},40,{270 - i / 2 % 2 * 180},{i * 1000},0"))
  expect hinges(tab)
    == "An arch lies between S1 and S2, in a gap of 1,000 m. | "
      + "A trough lies between S3 and S4, in a gap of 1,000 m. | "
      + "An arch lies between S5 and S6, in a gap of 1,000 m.{rest}"
}

test "Kestrel Ridge has one arch, and without its positions all the rest is the same" {
  tab = open_tab("/")
  expect hinges(tab) == "An arch lies between Juniper Knoll and Goat Ledge, in a gap of 280 m."
  figures = ".finding h2, .finding dd, .caution, .strays, .standing, .day"
  placed = shown(tab, figures)

  tab.click("Export CSV")
  start_area(tab, "Unplaced")
  import_file(tab, tab.downloads()[0].text().replace("easting,northing", "x,y"))
  expect hinges(tab) == "No hinge yet. Give the outcrops positions, to tell an arch from a trough."
  expect shown(tab, figures) == placed
}
