import test_tabs { BrowserTab, css, open_tab }
import ../steps { column, field, import_file, log, open_new_area, open_with, shown, table_rows }

with test_tabs

fn open_three_readings() -> BrowserTab {
  tab = open_new_area()
  tab.type(field("Date"), "2026-06-01")
  log(tab, "East", 45, 60)
  log(tab, "West", 45, 300)
  tab.type(field("Note"), "Shale")
  log(tab, "Crest", 27, 0)
  tab
}

test "readings are listed with the newest first" {
  tab = open_three_readings()
  expect column(tab, "Outcrop") == "Crest | West | East"
  expect table_rows(tab)[0] == ["Jun 1, 2026", "Crest", "27°", "000°", "270°", "Shale"]
}

test "a correction is checked, and changes the answer only once it's saved" {
  tab = open_three_readings()
  tab.click("Correct 45° → 300° at West")
  tab.type(css("#old-outcrop"), "East")
  tab.click("Cancel")
  expect shown(tab, ".finding h2") == "A fold"

  tab.click("Correct 45° → 300° at West")
  expect tab.value(css("#old-outcrop")) == "West"
  tab.type(css("#old-outcrop"), "East")
  tab.type(css("#old-dip"), "95")
  tab.click("Save")
  expect shown(tab, "dialog .danger") == "Dip is from 0° (flat) to 90° (vertical)."
  tab.type(css("#old-dip"), "59")
  tab.click("Save")
  tab.reload()
  expect column(tab, "Dip") == "27° | 59° | 45°"
  expect shown(tab, ".tally") == "3 readings at 2 outcrops"
}

test "a double click deletes one reading, and Undo puts it back in its place" {
  tab = open_three_readings()
  tab.double_click("Delete 45° → 300° at West")
  expect column(tab, "Outcrop") == "Crest | East"
  expect shown(tab, ".finding h2") == "Too few outcrops"
  tab.click("Undo")
  expect column(tab, "Outcrop") == "Crest | West | East"
}

test "on a phone, Delete doesn't overlap Correct" {
  tab = open_three_readings()
  tab.resize(390, 800)
  correct = tab.bounding_box("Correct 45° → 300° at West")
  expect correct.x + correct.width <= tab.bounding_box("Delete 45° → 300° at West").x
}

test "a double click spares the row that moves up under the pointer" {
  tab = open_tab("/")
  tab.resize(1360, 1400)
  clicked = tab.bounding_box("Delete 48° → 331° at Last Bluff")
  tab.double_click("Delete 48° → 331° at Last Bluff")
  expect tab.bounding_box("Delete 58° → 329° at Last Bluff") == clicked
  expect shown(tab, ".tally") == "42 readings at 19 outcrops"
}

test "correcting a reading's outcrop keeps the dip that another tab has corrected meanwhile" {
  first = open_three_readings()
  second = open_tab("/")
  for tab in [first, second] { tab.click("Correct 27° → 000° at Crest") }
  second.type(css("#old-dip"), "29")
  second.click("Save")
  first.type(css("#old-outcrop"), "Summit")
  first.click("Save")
  expect table_rows(second)[0] == ["Jun 1, 2026", "Summit", "29°", "000°", "270°", "Shale"]
}

fn correct_top_row(tab: BrowserTab) {
  tab.click(css(`tbody tr:first-child [aria-label^="Correct"]`))
}

// Each value is one that the field hasn't had before.
fn value_for(label: Str, round: Int) -> Text {
  if label == "Date" { "2026-06-{round + 10}" } else { "{round + 50}" }
}

fn in_dialog(label: Str) -> Text {
  match label {
    "Date" => css("#old-day")
    "Outcrop" => css("#old-outcrop")
    "Dip" => css("#old-dip")
    "Dip direction" => css("#old-bearing")
    else => css("dialog [placeholder=Optional]")
  }
}

test "whichever fields two tabs correct at once, both corrections are kept" {
  set_time_limit(120s)
  labels = ["Date", "Outcrop", "Dip", "Dip direction", "Note"]
  first = open_three_readings()
  second = open_tab("/")
  for round, mine in labels {
    for tab in [first, second] { correct_top_row(tab) }
    for label in labels {
      (if label == mine { first } else { second }).type(in_dialog(label), value_for(label, round))
    }

    for tab in [second, first] { tab.click("Save") }
    cells = [
      "Jun {round + 10}, 2026",
      "{round + 50}",
      "{round + 50}°",
      "0{round + 50}°",
      "{round + 320}°",
      "{round + 50}",
    ]
    expect table_rows(second)[0] == cells
  }
}

test "if two tabs correct the same field, the one that saves last wins" {
  set_time_limit(120s)
  first = open_with(["01,Crag,30,90,,"])
  second = open_tab("/")
  for (tab, dip) in [(first, "35"), (second, "38")] {
    correct_top_row(tab)
    tab.type(css("#old-dip"), dip)
  }

  (order, last_dip) = each(([first, second], "38°"), ([second, first], "35°"))
  for tab in order { tab.click("Save") }
  for tab in order {
    expect column(tab, "Dip") == last_dip and shown(tab, ".tally") == "1 reading at 1 outcrop"
  }
}

test "a correction outlasts another tab's Delete, and then its Undo" {
  first = open_three_readings()
  second = open_tab("/")
  correct_top_row(first)
  first.type(css("#old-dip"), "29")
  second.click("Delete 27° → 000° at Crest")
  first.click("Save")
  second.click("Undo")
  expect column(first, "Dip") == "29° | 45° | 45°"
}

test "a reading is found by its dip direction as the table shows it" {
  tab = open_three_readings()
  tab.type(css(".ledger input[type=search]"), "060")
  expect column(tab, "Outcrop") == "East"
}

test "a reading is found by the text of any of its cells" {
  tab = open_three_readings()
  for row in table_rows(tab) {
    for cell in row {
      tab.type(css(".ledger input[type=search]"), cell)
      expect table_rows(tab).has(row)
    }
  }
}

test "on a phone, a reading takes two lines, apart from its note" {
  set_time_limit(120s)
  tab = open_new_area()
  import_file(
    tab,
    "date,outcrop,dip,strike,note\n2026-06-21,Crag,48,241,Shale\n2026-06-21,{"Long Spur ".repeat(9)},48,241,\n",
  )
  for width in [320, 390, 768] {
    tab.resize(width, 800)
    line = tab.bounding_box(css("tbody tr:first-child .reading-dip")).height
    [plain, noted] = tab.bounding_boxes(css("tbody tr")) else panic("there are two rows")
    cells = tab.bounding_boxes(css("tbody tr:first-child td:not(.wide-only, .wrap)"))
    top = cells.map(it => it.y).min() else 0.0
    expect line < 24.0 and cells.all(it => it.y + it.height <= top + 2.0 * line + 1.0)
    expect noted.height.is_near(plain.height + line, 2.0) and tab.is_visible("Shale")
    expect not tab.overflows_horizontally(css("html"))
  }
}
