import test_tabs { BrowserTab, css, open_tab }
import ../rules/helpers { taken }
import ../rules/reading { Reading }
import ../rules/sheet
import ../steps { import_file, open_new_area, shown }

with test_tabs

fn add(tab: BrowserTab, readings: [Reading]) { import_file(tab, sheet.write(readings)) }

// Three new outcrops a day from June 1 to 10, which all dip about 40° to the east.
fn open_ten_days() -> BrowserTab {
  var readings = List<Reading>()
  for day in 1..=10 {
    for dip in [38, 40, 42] { readings.push(taken(day, "E{day}-{dip}", dip, 90)) }
  }

  tab = open_new_area()
  add(tab, readings)
  tab
}

fn open_other_limb() -> BrowserTab {
  tab = open_ten_days()
  add(tab, [taken(11, "W1", 40, 270), taken(11, "W2", 40, 270)])
  tab
}

fn misfit_of(tab: BrowserTab, outcrop: Str) -> Text {
  tab.click("Outcrops")
  tab.type(css(".ledger input[type=search]"), outcrop)
  shown(tab, "td:nth-child(4)")
}

test "the day that the other limb turns up doesn't fit" {
  tab = open_other_limb()
  expect shown(tab, ".finding h2") == "One cluster"
  expect shown(tab, ".standing strong") == "New ground doesn't fit"
  expect shown(tab, ".standing p").ends_with("Measure more there.")
  tab.type("Day shown", "10")
  expect shown(tab, ".standing strong") == "Settled"
  expect shown(tab, ".standing p").contains("through 9 days")
}

test "new ground fits at 30° off in the table, and not at 31°" {
  (dip, off, standing, words) = each(
    (71, "30°", "Settled", "through 10 days"),
    (72, "31°", "New ground doesn't fit", "Measure more there."),
  )
  tab = open_ten_days()
  add(tab, [taken(11, "X", dip, 90)])
  expect misfit_of(tab, "X") == off
  expect shown(tab, ".standing strong") == standing and shown(tab, ".standing p").contains(words)
}

test "new ground that's off a fold's arc doesn't fit" {
  tab = open_tab("/")
  add(tab, [taken(22, "X", 30, 223)])
  expect shown(tab, ".finding h2") == "A fold" and shown(tab, ".finding dd") == "20° → 043° ±13°"
  expect shown(tab, ".day[aria-pressed=true] .movement") == "2.3°"
  expect misfit_of(tab, "X") == "50°"
  expect shown(tab, ".standing strong") == "New ground doesn't fit"
}
