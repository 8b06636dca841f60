// The examples' figures were worked out separately, by power iteration on floats.
import test_tabs { css, open_tab, wait }
import ./steps {
  field, import_lines, log, log_at, open_new_area, position_in_form, shown, unplaced,
}

with test_tabs

test "the first visit shows an example of a fold" {
  tab = open_tab("/")
  expect tab.texts(css(".finding h2")) == ["A fold"]
  expect tab.texts(css(".finding dd")) == ["22° → 043° ±5°"]
  expect tab.texts(css(".tally")) == ["43 readings at 19 outcrops"]
  expect tab.has_text(css(".explanation"), "Its axis plunges 22° to the northeast.")
  expect tab.count(css(".net .dot")) == 43 and tab.count(css(".net .fresh")) == 4
  expect tab.count(css(".net .axis")) == 1 and tab.count(css(".net .arc")) == 1
}

test "README.md's example gives what it shows" {
  set_time_limit(120s)
  tab = open_new_area()
  for row in [
    ["A", "40", "270", "0", "0"],
    ["B", "40", "270", "100", "50"],
    ["C", "40", "90", "300", "0"],
    ["D", "40", "90", "400", "50"],
  ] {
    for i, label in ["Outcrop", "Dip", "Dip direction", "Easting", "Northing"] {
      tab.type(field(label), row[i])
    }

    tab.click("Add reading")
  }

  expect tab.texts(
    css(".finding h2, .finding dd, .explanation, .caution, .hinges, .standing strong")
  )
    == [
      "A fold",
      "0° → 000° ±14°",
      "The points spread along an arc, as a fold's do. Its axis is level, and runs north to south.",
      "An arch lies between B and C, in a gap of 200 m.",
      "Not tested yet",
    ]
  expect tab.count(css(".site")) == 4 and tab.count(css(".terrain .hinge-line.arch")) == 1
}

test "a tight cluster across north has a mean to the north, and no axis" {
  tab = open_tab("/")
  tab.click("North Quarry")
  tab.reload()
  expect tab.texts(css(".finding h2")) == ["One cluster"]
  expect tab.texts(css(".finding dd")) == ["34° → 001° ±5°"]
  expect tab.count(css(".net .axis")) == 0 and tab.count(css(".net .arc")) == 0
}

test "the guide opens and closes" {
  tab = open_tab("/")
  tab.click("How it works")
  expect tab.is_visible("One outcrop, one vote")
  expect tab.has_text(css(".guide"), "31° or more off the mean")
  expect tab.is_visible("Reading the map")
  expect tab.has_text(css(".guide"), "a rough figure with no margin")
  expect tab.has_text(css(".guide"), "the hinge could be either kind")
  tab.press("escape")
  expect not tab.is_visible("One outcrop, one vote")
}

test "the page fits a phone, where a button leads to the form" {
  tab = open_tab("/")
  tab.resize(360, 740)
  expect not tab.overflows_horizontally(css("html"))
  tab.click(css(".to-form"))
  expect tab.is_focused(css("#new-outcrop"))
}

test "two tabs can log readings at once" {
  (first, second) = (open_tab("/"), open_tab("/"))
  first.type(field("Outcrop"), "Near")
  first.type(field("Dip"), "0")
  log(second, "Far", 50, 330)
  first.click("Add reading")
  for tab in [first, second] {
    expect tab.texts(css(".tally")) == ["45 readings at 21 outcrops"]
  }
}

test "clicking and typing at random breaks nothing" {
  set_time_limit(120s)
  open_tab("/").run_random_steps(80)
}

test "a damaged reading is left out, and the page says so" {
  tab = open_tab("/")
  tab.store_file("readings/kestrel_ridge-0", "smudged")
  tab.reload()
  expect tab.is_visible("What's shown leaves out 1 saved entry that couldn't be read.")
  expect tab.texts(css(".tally")) == ["42 readings at 19 outcrops"]
}

test "the arc, the margin and the trail are drawn from the axis" {
  tab = open_tab("/")
  [arc, margin, trail] = ["arc", "margin", "trail"].map(
    name => tab.attribute(css(".net .{name}"), "d") else ""
  ) else panic("there are three")
  expect arc.starts_with("M146.8,135.9L") and arc.contains("L-36.9,39.8L")
  expect margin.starts_with("M117.1,-106.2L")
  expect trail.starts_with("M93.9,-145.9L") and trail.ends_with("L107.3,-115.9")
}

test "the browser asks before leaving just when something that's been typed isn't saved" {
  set_time_limit(120s)
  tab = open_tab("/")
  (form, is_correction) = each((".log-form", false), ("dialog", true))
  for i, input in ["[id$=dip]", "[id$=bearing]", "[placeholder=Optional]"] {
    if is_correction { tab.click("Correct 48° → 331° at Last Bluff") }
    tab.type(css("{form} {input}"), "12")
    tab.reload()
    expect tab.browser_messages().size == i + 1
  }

  // The outcrop that's left in the form is no loss, and nor is a dialog that's untouched.
  log(tab, "Crag", 30, 90)
  wait(1s)
  if is_correction { tab.click("Correct 30° → 090° at Crag") }
  tab.reload()
  expect tab.browser_messages().size == 3
}

test "the arc, the axis and the mean are drawn over every point" {
  tab = open_tab("/")
  expect tab.count(css(".dot ~ .halo + .arc")) == 1 and tab.count(css(".dot ~ .answer .axis")) == 1
  expect tab.count(css(".arc ~ .dot, .answer ~ .dot")) == 0
  tab.click("North Quarry")
  expect tab.count(css(".dot ~ .answer .halo + .mean")) == 1
}

test "a book that was saved before there were positions opens with none" {
  tab = open_tab("/")
  tab.store_file("areas/old", `{"id":"old","serial":3,"name":"Old","is_example":false}`)
  tab.store_file(
    "readings/one",
    `{"id":"one","serial":60,"area_id":"old","reading":{"day":"2026-06-01","outcrop":"Cairn","layer":{"dip":30,"direction":90},"note":""}}`,
  )
  tab.reload()
  tab.click("Old")
  expect tab.texts(css(".tally, .unplaced")) == ["1 reading at 1 outcrop", "1 outcrop is unplaced."]
}

test "a position that an earlier version saved opens, and is still saved in the same way" {
  set_time_limit(120s)
  tab = open_tab("/")
  saved = `{"area_id":"kestrel_ridge","place":"oldadit","position":{"easting":1,"northing":2}}`
  tab.store_file("positions/kestrel_ridge oldadit", saved)
  tab.reload()
  expect position_in_form(tab, "Old Adit") == "1, 2"
  log_at(tab, "Old Adit", "3", "2")
  tab.reload()
  expect tab.stored_file("positions/kestrel_ridge oldadit")?.text() == saved.replace("1", "3")
}

test "both examples are placed, and a damaged position is left out with a warning" {
  tab = open_tab("/")
  expect tab.count(css(".site")) == 19
  tab.click("North Quarry")
  expect tab.count(css(".site")) == 8
  tab.store_file("positions/north_quarry gate", "smudged")
  tab.reload()
  expect tab.is_visible("What's shown leaves out 1 saved entry that couldn't be read.")
  expect tab.count(css(".site")) == 7
}

test "once it has been opened with a connection, the book opens and works without one" {
  set_time_limit(120s)
  home = open_new_area()
  log(home, "Crag", 30, 90)
  home.set_network(:offline)
  home.close()

  camp = open_tab("/")
  expect shown(camp, ".tally") == "1 reading at 1 outcrop"
  log(camp, "Ford", 40, 90)
  camp.click("How it works")
  expect camp.is_visible("One outcrop, one vote")
  camp.press("escape")
  camp.click("Export CSV")
  expect camp.downloads()[0].text().lines().size == 1 + 2
  import_lines(camp, ["01,Tarn,50,90,,"])

  camp.set_network(:ok)
  camp.reload()
  expect shown(camp, ".tally") == "3 readings at 3 outcrops"
}
