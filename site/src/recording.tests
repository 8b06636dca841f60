// What becomes of a position when its outcrop's readings are deleted or corrected.
import test_tabs { BrowserTab, css, open_tab }
import ./steps { column, log, log_at, open_new_area, place, position_in_form, unplaced }

with test_tabs

// These use the keyboard, since a toast may cover a row's buttons.
fn delete(tab: BrowserTab, reading: Str) { tab.press_in("Delete {reading}", "enter") }

fn correct_outcrop(tab: BrowserTab, reading: Str, outcrop: Str) {
  tab.press_in("Correct {reading}", "enter")
  tab.type(css("#old-outcrop"), outcrop)
  tab.press_in(css("#old-dip"), "enter")
}

test "a position goes with the last reading, comes back with Undo, and follows a correction" {
  set_time_limit(120s)
  tab = open_new_area()
  log_at(tab, "D", "400", "50")
  delete(tab, "40° → 090° at D")
  expect position_in_form(tab, "D") == unplaced
  tab.click("Undo")
  expect position_in_form(tab, "D") == "400, 50"

  correct_outcrop(tab, "40° → 090° at D", "Dell")
  log(tab, "D", 30, 90)
  expect position_in_form(tab, "Dell") == "400, 50" and position_in_form(tab, "D") == unplaced

  delete(tab, "40° → 090° at Dell")
  log(tab, "Dell", 20, 90)
  tab.reload()
  expect position_in_form(tab, "Dell") == unplaced
}

test "a position stays while its outcrop has a reading, and never replaces another's" {
  set_time_limit(120s)
  tab = open_new_area()
  log_at(tab, "Ford", "3", "4")
  log_at(tab, "Crag", "1", "2")
  for dip in [20, 30] { log(tab, "Crag", dip, 90) }
  delete(tab, "20° → 090° at Crag")
  correct_outcrop(tab, "30° → 090° at Crag", "Tarn")
  correct_outcrop(tab, "40° → 090° at Crag", "CRAG")
  expect position_in_form(tab, "Crag") == "1, 2" and position_in_form(tab, "Tarn") == unplaced

  correct_outcrop(tab, "40° → 090° at CRAG", "Ford")
  log(tab, "Crag", 10, 90)
  expect position_in_form(tab, "Ford") == "3, 4" and position_in_form(tab, "Crag") == unplaced
}

test "Undo brings an outcrop back at its position, whichever of its readings comes back first" {
  set_time_limit(120s)
  tab = open_new_area()
  log_at(tab, "Crag", "1", "2")
  log(tab, "Crag", 30, 90)
  delete(tab, "40° → 090° at Crag")
  delete(tab, "30° → 090° at Crag")
  tab.click(css(".toast:last-of-type button", text: "Undo"))
  expect column(tab, "Dip") == "40°"
  expect position_in_form(tab, "Crag") == "1, 2"
}

test "Undo leaves a position as another tab has set or cleared it since" {
  set_time_limit(120s)
  first = open_new_area()
  log_at(first, "Crag", "1", "2")
  second = open_tab("/")
  delete(first, "40° → 090° at Crag")
  log_at(second, "Crag", "3", "4")
  log(second, "Crag", 30, 90)
  first.click("Undo")
  expect position_in_form(first, "Crag") == "3, 4"

  delete(first, "30° → 090° at Crag")
  place(second, "Crag", "", "")
  first.click("Undo")
  expect position_in_form(first, "Crag") == unplaced
}

// The Saddle has one reading, and so has The Ford, at (4898, 7660).
test "a position whose only reading is damaged doesn't stop another from following a correction" {
  set_time_limit(120s)
  tab = open_tab("/")
  tab.store_file("readings/kestrel_ridge-16", "smudged")
  tab.reload()
  expect position_in_form(tab, "The Saddle") == unplaced
  tab.type(css(".ledger input[type=search]"), "The Ford")
  correct_outcrop(tab, "41° → 100° at The Ford", "The Saddle")
  expect position_in_form(tab, "The Saddle") == "4898, 7660"
}
