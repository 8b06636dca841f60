import test_tabs { css, open_tab }
import ../steps {
  column, log, open_new_area, open_position, place, positions_in_table, shown, start_area,
}

with test_tabs

test "each outcrop's mean, misfit and pull are listed" {
  tab = open_new_area()
  log(tab, "Low", 28, 90)
  log(tab, "Low", 32, 90)
  log(tab, "Middle", 34, 90)
  log(tab, "Twin", 34, 90)
  log(tab, "High", 38, 90)
  tab.click("Outcrops")
  expect tab.texts(css("td")) == [
    "Low", "2", "30° → 090°", "4°", "6°", "moves 1.3°", "Set",
    "Middle", "1", "34° → 090°", "0°", "0°", "moves 0.0°", "Set",
    "Twin", "1", "34° → 090°", "0°", "0°", "moves 0.0°", "Set",
    "High", "1", "38° → 090°", "4°", "4°", "moves 1.3°", "Set",
  ]
}

test "a fold that rests on one outcrop says so, until another bears it out" {
  tab = open_new_area()
  for dip in [30, 33, 36] { log(tab, "Bank {dip}", dip, 90) }
  log(tab, "Odd Block", 35, 270)
  expect shown(tab, ".caution")
    == "Without Odd Block, this would be one cluster. Check those readings."
  tab.click("Outcrops")
  expect shown(tab, "td .warning") == "One cluster"
  log(tab, "Far Side", 30, 270)
  expect shown(tab, ".finding h2") == "A fold" and shown(tab, ".caution") == ""
}

test "picking an outcrop picks out its points, and draws its layers" {
  tab = open_tab("/")
  tab.click("Outcrops")
  tab.click("Old Adit")
  expect tab.count(css(".net .dot:not(.faded)")) == 9 and tab.count(css(".net .layer")) == 9
  tab.click(css("#plot button", text: "Show all"))
  expect tab.count(css(".net .faded")) == 0
  tab.click(css(`.dot[data-tip^="The Saddle"]`))
  expect tab.count(css(".net .faded")) == 42

  // It hadn't been visited by the second night.
  tab.type("Day shown", "2")
  expect tab.count(css(".net .faded")) == 0
}

test "a picked layer's curve bows the way that it dips" {
  tab = open_new_area()
  log(tab, "Crag", 30, 90)
  tab.click(css(".net .dot"))
  expect (tab.attribute(css(".net .layer"), "d") else "").contains("L141.4,")
}

test "on an earlier night, the table has only the outcrops and readings known by then" {
  tab = open_tab("/")
  tab.click("Outcrops")
  tab.type("Day shown", "2")
  expect column(tab, "Outcrop") == "Camp Creek | The Ford | Alder Bank | Old Adit"
  expect column(tab, "Readings") == "3 | 1 | 2 | 6"
}

test "three outcrops can't spare one" {
  tab = open_new_area()
  for dip in [30, 33, 36] { log(tab, "Bank {dip}", dip, 90) }
  tab.click("Outcrops")
  expect column(tab, "Answer without it")
    == "Too few outcrops | Too few outcrops | Too few outcrops"
}

test "a gap between digits tells outcrops apart, and the kind of apostrophe doesn't" {
  tab = open_new_area()
  for (name, tally) in [
    ("L 1 12", "1 reading at 1 outcrop"),
    ("l1  12", "2 readings at 1 outcrop"),
    ("L 11 2", "3 readings at 2 outcrops"),
    ("Devil's Gully", "4 readings at 3 outcrops"),
    ("Devil’s Gully", "5 readings at 3 outcrops"),
    ("Stop 7", "6 readings at 4 outcrops"),
    ("stop7", "7 readings at 4 outcrops"),
  ] {
    log(tab, name, 40, 90)
    expect shown(tab, ".tally") == tally
  }

  tab.reload()
  expect shown(tab, ".tally") == "7 readings at 4 outcrops"
}

test "the table sets, moves and clears a position, which holds on every night" {
  set_time_limit(120s)
  tab = open_new_area()
  tab.type(css("#new-day"), "2026-06-01")
  log(tab, "Crag", 30, 90)
  tab.type(css("#new-day"), "2026-06-02")
  log(tab, "Ford", 30, 90)
  place(tab, "Crag", "1200.4", "-350")
  tab.reload()
  expect positions_in_table(tab) == "(1200, -350) | Set"

  tab.type("Day shown", "1")
  open_position(tab, "Crag")
  expect tab.value(css("#outcrop-easting")) == "1200"
  tab.type(css("#outcrop-northing"), "7")
  tab.click("Save")
  expect positions_in_table(tab) == "(1200, 7)"

  open_position(tab, "Crag")
  tab.click("Clear")
  tab.reload()
  expect positions_in_table(tab) == "Set | Set"
}

test "the table refuses half a position, and takes a blank one for none" {
  set_time_limit(120s)
  tab = open_new_area()
  log(tab, "Crag", 30, 90)
  place(tab, "Crag", "1", "2")
  place(tab, "Crag", "5", "")
  expect shown(tab, "dialog .danger") == "Give the northing too, or leave both blank."
  expect tab.is_focused(css("#outcrop-northing"))
  tab.click("Cancel")
  expect positions_in_table(tab) == "(1, 2)"
  place(tab, "Crag", "", "")
  expect positions_in_table(tab) == "Set"
}

test "a position is saved whatever its outcrop is called, and only in its own area" {
  set_time_limit(120s)
  name = "../a/b%2F é 山"
  tab = open_new_area()
  log(tab, name, 30, 90)
  place(tab, name, "1", "2")
  start_area(tab, "Moor")
  log(tab, name, 30, 90)
  tab.reload()
  expect positions_in_table(tab) == "Set"
  tab.click("Glen")
  expect positions_in_table(tab) == "(1, 2)"
}

test "two tabs can place outcrops at once, and saving an untouched position moves nothing" {
  set_time_limit(120s)
  first = open_new_area()
  for name in ["Crag", "Ford"] { log(first, name, 30, 90) }
  second = open_tab("/")
  open_position(first, "Crag")
  place(second, "Crag", "1", "2")
  first.click("Save")
  place(first, "Ford", "3", "4")
  for tab in [first, second] { expect positions_in_table(tab) == "(1, 2) | (3, 4)" }
}
