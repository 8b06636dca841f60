import test_tabs { BrowserTab }
import ../rules/helpers { taken }
import ../rules/reading { Reading }
import ../rules/sheet
import ../steps { import_file, open_new_area, shown }

with test_tabs

fn add(tab: BrowserTab, readings: [Reading]) { import_file(tab, sheet.write(readings)) }

// Three new outcrops a day from June 1 to 10, which all dip about 40° to the east.
fn open_ten_days() -> BrowserTab {
  var readings = List<Reading>()
  for day in 1..=10 {
    for dip in [38, 40, 42] { readings.push(taken(day, "E{day}-{dip}", dip, 90)) }
  }

  tab = open_new_area()
  add(tab, readings)
  tab
}

fn open_other_limb() -> BrowserTab {
  tab = open_ten_days()
  add(tab, [taken(11, "W1", 40, 270), taken(11, "W2", 40, 270)])
  tab
}

test "the day that the other limb turns up doesn't fit" {
  tab = open_other_limb()
  expect shown(tab, ".finding h2") == "One cluster"
  expect shown(tab, ".standing strong") == "New ground doesn't fit"
}
