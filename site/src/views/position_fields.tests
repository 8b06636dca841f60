import test_tabs { css, open_tab }
import ../steps {
  field, log, log_at, open_new_area, place, position_in_form, positions_in_table, shown, start_area,
  unplaced,
}

with test_tabs

test "the form takes a position, shows a known outcrop's, and gives it to no other" {
  set_time_limit(120s)
  tab = open_new_area()
  log_at(tab, "Crag", "1200.4", "−350")
  expect shown(tab, ".receipt") == "Logged 40° → 090° at Crag. It's now at (1200, -350)."
  expect tab.value(field("Easting")) == "1200"
  log(tab, "Ford", 30, 90)
  expect position_in_form(tab, "crag") == "1200, -350"
  tab.reload()
  expect position_in_form(tab, "Ford") == unplaced and position_in_form(tab, "crag") == "1200, -350"
}

test "half a position or one that's too far adds no reading" {
  set_time_limit(120s)
  tab = open_new_area()
  log_at(tab, "Crag", "1200", "")
  expect shown(tab, "form [role=alert]") == "Give the northing too, or leave both blank."
  expect tab.is_focused(field("Northing"))
  log_at(tab, "Crag", "100,000,000", "0")
  expect shown(tab, "form [role=alert]") == "The easting is a number of metres, within ±99,999,999."
  expect shown(tab, ".tally") == "0 readings at 0 outcrops"
}

test "a blank position changes nothing, and another moves the outcrop" {
  set_time_limit(120s)
  tab = open_new_area()
  log_at(tab, "Crag", "1", "2")
  log_at(tab, "Crag", "", "")
  expect shown(tab, ".receipt") == "Logged 40° → 090° at Crag."
  expect position_in_form(tab, "Crag") == "1, 2"
  tab.type(field("Northing"), "3")
  log(tab, "Crag", 40, 90)
  tab.reload()
  expect position_in_form(tab, "Crag") == "1, 3"
}

test "a position that's typed for one outcrop goes to no other, in its area or another" {
  set_time_limit(120s)
  tab = open_new_area()
  tab.type(field("Outcrop"), "A")
  tab.type(field("Dip"), "40")
  tab.type(field("Easting"), "1")
  tab.type(field("Northing"), "2")
  expect position_in_form(tab, "B") == unplaced and position_in_form(tab, "a") == "1, 2"
  start_area(tab, "Moor")
  log(tab, "A", 40, 90)
  expect shown(tab, ".tally") == "1 reading at 1 outcrop" and position_in_form(tab, "A") == unplaced
}

test "a position that's typed before any name goes with the name that follows" {
  set_time_limit(120s)
  tab = open_new_area()
  tab.type(field("Easting"), "1")
  tab.type(field("Northing"), "2")
  log(tab, "Crag", 40, 90)
  expect position_in_form(tab, "Ford") == unplaced and position_in_form(tab, "Crag") == "1, 2"

  tab.type(field("Outcrop"), "")
  for text in ["5", ""] { tab.type(field("Easting"), text) }
  expect position_in_form(tab, "Crag") == "1, 2"
}

test "a reading doesn't undo another tab's move of its outcrop" {
  set_time_limit(120s)
  first = open_new_area()
  log_at(first, "Crag", "1", "2")
  second = open_tab("/")
  first.type(field("Dip"), "0")
  log_at(second, "Crag", "3", "4")
  first.click("Add reading")
  for tab in [first, second] { expect position_in_form(tab, "Crag") == "3, 4" }
}

test "an outcrop with a very long name keeps its position" {
  set_time_limit(120s)
  name = "Long".repeat(200)
  tab = open_new_area()
  tab.paste(field("Outcrop"), name)
  for label in ["Easting", "Northing", "Dip"] { tab.type(field(label), "0") }
  tab.press("enter")
  tab.reload()
  tab.paste(field("Outcrop"), name)
  expect tab.value(field("Easting")) == "0"
}

test "the browser asks before a reload loses a position that's typed, but not one that's shown" {
  set_time_limit(120s)
  tab = open_new_area()
  log_at(tab, "Crag", "1", "2")
  tab.reload()
  expect position_in_form(tab, "Crag") == "1, 2"
  tab.reload()
  expect tab.browser_messages().is_empty()
  tab.type(css("#new-easting"), "5")
  tab.reload()
  expect tab.browser_messages() == ["Leave site?"]
}

test "the form and the table refuse a point before a comma, and read other numbers" {
  set_time_limit(120s)
  tab = open_new_area()
  in_table = each(false, true)
  log_at(tab, "Crag", "7", "8")
  for typed in ["1.100,5", "512.345,6", "12.3,4,5"] {
    if in_table { place(tab, "Crag", "0", typed) } else { log_at(tab, "Crag", "0", typed) }
    expect shown(tab, "form [role=alert]")
      == "Write the northing with no point before a comma, as in 1100,5 or 1100.5."
    if in_table { tab.click("Cancel") }
    expect positions_in_table(tab) == "(7, 8)"
  }

  for (typed, metres) in [("1,100.5", 1101), ("500,000", 500_000), ("1.100", 1)] {
    if in_table { place(tab, "Crag", typed, "0") } else { log_at(tab, "Crag", typed, "0") }
    expect positions_in_table(tab) == "({metres}, 0)"
  }
}
