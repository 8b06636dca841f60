import test_tabs { open_tab }
import ../steps { log, open_new_area, shown, start_area }

with test_tabs

test "a new area is empty, and is still there after it's renamed and reloaded" {
  tab = open_new_area()
  tab.click("This area")
  tab.click("Rename area")
  tab.type("Name", " Upper Glen ")
  tab.click("Save")
  tab.reload()
  expect shown(tab, ".area-bar [role=tab]") == "Kestrel Ridge | North Quarry | Upper Glen"
  expect shown(tab, ".tally") == "0 readings at 0 outcrops"
}

test "an area's name can't be blank or taken" {
  tab = open_tab("/")
  tab.click("New area")
  expect tab.is_disabled("Save")
  tab.type("Name", "north quarry")
  tab.press("enter")
  expect tab.is_visible("Another area has that name.")
  tab.click("Cancel")
  expect shown(tab, ".area-bar [role=tab]") == "Kestrel Ridge | North Quarry"
}

test "deleting asks first, and the examples come back only when they're asked for" {
  tab = open_tab("/")
  for (answer, left) in [
    ("Cancel", "Kestrel Ridge | North Quarry"),
    ("Delete", "North Quarry"),
    ("Delete", ""),
  ] {
    tab.click("This area")
    tab.click("Delete area")
    tab.click(answer)
    expect shown(tab, ".area-bar [role=tab]") == left
  }

  tab.reload()
  tab.click("Bring back the examples")
  expect shown(tab, ".tally") == "43 readings at 19 outcrops"
}

test "an area that's started in one tab appears in another, without taking it over" {
  (first, second) = (open_tab("/"), open_tab("/"))
  start_area(second, "Glen")
  expect shown(first, ".area-bar [role=tab]") == "Kestrel Ridge | North Quarry | Glen"
  expect shown(first, ".tally") == "43 readings at 19 outcrops"
}

test "deleting an area erases its readings, and no other area's" {
  tab = open_tab("/")
  expect tab.stored_file("readings/kestrel_ridge-0") is not none
  tab.click("This area")
  tab.click("Delete area")
  tab.click("Delete")
  tab.reload()
  expect tab.stored_file("readings/kestrel_ridge-0") is none
  expect shown(tab, ".tally") == "11 readings at 8 outcrops"
}

test "Undo doesn't bring back a reading whose area another tab has deleted" {
  (first, second) = (open_tab("/"), open_tab("/"))
  first.click("Delete 48° → 331° at Last Bluff")
  second.click("This area")
  second.click("Delete area")
  second.click("Delete")
  first.click("Undo")
  first.reload()
  expect first.stored_file("readings/kestrel_ridge-42") is none
}

test "a yes to deleting an empty area doesn't delete what another tab has logged in it since" {
  first = open_new_area()
  second = open_tab("/")
  first.click("This area")
  first.click("Delete area")
  expect shown(first, "dialog").contains("It has 0 readings.")
  log(second, "Crag", 40, 120)
  first.click("Delete")
  expect shown(second, ".tally") == "1 reading at 1 outcrop"
}
