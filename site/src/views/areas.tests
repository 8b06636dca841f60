import random
import test_tabs { BoundingBox, BrowserTab, css, open_tab, wait }
import ../steps {
  ask_to_delete_area, delete_area, import_file, log, open_new_area, place, rename_area, shown,
  start_area,
}

with test_tabs

test "a new area is empty, and is still there after it's renamed and reloaded" {
  tab = open_new_area()
  rename_area(tab, " Upper Glen ")
  tab.reload()
  expect shown(tab, ".area-bar [role=tab]") == "Kestrel Ridge | North Quarry | Upper Glen"
  expect shown(tab, ".tally") == "0 readings at 0 outcrops"
}

test "an area's name can't be blank or taken" {
  tab = open_tab("/")
  tab.click("New area")
  expect tab.is_disabled("Save")
  tab.type("Name", "\u{200b}")
  expect tab.is_disabled("Save")
  tab.type("Name", each("north quarry", "North  Quarry", "North Quarry\u{200b}"))
  tab.press("enter")
  expect tab.is_visible("Another area has that name.")
  tab.click("Cancel")
  expect shown(tab, ".area-bar [role=tab]") == "Kestrel Ridge | North Quarry"
}

test "areas' names are told apart as outcrops' are" {
  tab = open_tab("/")
  start_area(tab, "Devil's 1 12")
  tab.click("New area")
  tab.type("Name", "Devil’s 1  12")
  expect tab.is_disabled("Save")
  tab.type("Name", "Devil's 11 2")
  expect not tab.is_disabled("Save")
}

test "deleting asks first, and the examples come back only when they're asked for" {
  tab = open_tab("/")
  for (answer, left) in [
    ("Cancel", "Kestrel Ridge | North Quarry"),
    ("Delete", "North Quarry"),
    ("Delete", ""),
  ] {
    ask_to_delete_area(tab)
    tab.click(answer)
    expect shown(tab, ".area-bar [role=tab]") == left
  }

  tab.reload()
  expect tab.is_visible("A blank book")
  tab.click("Bring back the examples")
  expect shown(tab, ".tally") == "43 readings at 19 outcrops"
}

test "an area that's started in one tab appears in another, without taking it over" {
  (first, second) = (open_tab("/"), open_tab("/"))
  start_area(second, "Glen")
  expect shown(first, ".area-bar [role=tab]") == "Kestrel Ridge | North Quarry | Glen"
  expect shown(first, ".tally") == "43 readings at 19 outcrops"
}

test "deleting an area erases its readings, and no other area's" {
  tab = open_tab("/")
  expect tab.stored_file("readings/kestrel_ridge-0") is not none
  delete_area(tab)
  tab.reload()
  expect tab.stored_file("readings/kestrel_ridge-0") is none
  expect shown(tab, ".tally") == "11 readings at 8 outcrops"
}

test "Undo doesn't bring back a reading whose area another tab has deleted" {
  (first, second) = (open_tab("/"), open_tab("/"))
  first.click("Delete 48° → 331° at Last Bluff")
  delete_area(second)
  first.click("Undo")
  first.reload()
  expect first.stored_file("readings/kestrel_ridge-42") is none
}

test "a yes to deleting an empty area doesn't delete what another tab has logged in it since" {
  first = open_new_area()
  second = open_tab("/")
  ask_to_delete_area(first)
  expect shown(first, "dialog").contains("It has 0 readings.")
  log(second, "Crag", 40, 120)
  first.click("Delete")
  expect shown(second, ".tally") == "1 reading at 1 outcrop"
}

type Change = correct | replace | undo | import_a_file

test "an area isn't deleted while it has anything that's newer than the question" {
  set_time_limit(120s)
  first = open_new_area()
  second = open_tab("/")
  log(second, "Crag", 40, 120)
  for change in Change.all {
    ask_to_delete_area(first)
    match change {
      :correct => {
        second.click("Correct 40° → 120° at Crag")
        second.type(css("dialog [placeholder=Optional]"), "Shale")
        second.click("Save")
      }
      :replace => {
        second.click("Delete 40° → 120° at Crag")
        log(second, "Ford", 30, 100)
      }
      :undo => second.click("Undo")
      :import_a_file => import_file(second, "date,outcrop,dip,strike\n2026-06-01,Tarn,30,10\n")
    }

    rows = shown(second, "td")
    first.click("Delete")
    expect shown(second, "td") == rows
    expect first.is_visible("Glen wasn't deleted, since another tab has changed its readings.")
    first.click(css(".toast button"))
  }

  // With less to lose than she agreed to, her yes stands.
  ask_to_delete_area(first)
  second.click("Delete 30° → 100° at Ford")
  first.click("Delete")
  expect shown(second, ".area-bar [role=tab]") == "Kestrel Ridge | North Quarry"
}

test "an area isn't deleted if another tab has placed an outcrop since the question" {
  set_time_limit(120s)
  first = open_new_area()
  second = open_tab("/")
  log(second, "Crag", 40, 120)
  ask_to_delete_area(first)
  place(second, "Crag", "1", "2")
  first.click("Delete")
  expect first.is_visible("Glen wasn't deleted, since another tab has changed its positions.")

  saved = "positions/{first.stored(:local, "open area") else ""} crag"
  expect first.stored_file(saved) is not none
  delete_area(first)
  first.reload()
  expect first.stored_file(saved) is none
}

test "a book whose areas are all damaged isn't called blank, and the examples don't replace it" {
  tab = open_tab("/")
  for id in ["kestrel_ridge", "north_quarry"] { tab.store_file("areas/{id}", "smudged") }
  tab.store(:local, "has had examples", each(some("true"), none))
  tab.reload()
  expect shown(tab, "main h2") == "No area could be read"
  expect shown(tab, "main button") == "Start an area"
  expect tab.stored_file("areas/kestrel_ridge")?.text() == "smudged"
}

const open_one = ".area-bar [aria-selected=true]"
const earlier = "Show earlier areas"
const later = "Show later areas"

fn end_of(box: BoundingBox) -> F64 { box.x + box.width }

fn is_open_one_in_view(tab: BrowserTab) -> Bool {
  (row, open) = (tab.bounding_box(css("#areas")), tab.bounding_box(css(open_one)))
  open.x > row.x - 1.0 and end_of(open) < end_of(row) + 1.0
}

fn is_open_one_shortened(tab: BrowserTab) -> Bool {
  tab.overflows_horizontally(css("{open_one}, {open_one} *"))
}

test "on a phone, her first area's whole name is in view, and the row shows that it has more" {
  set_time_limit(120s)
  tab = open_tab("/")
  tab.resize(each(360, 390), 740)
  start_area(tab, "Eagle Pass")
  for _ in 0..2 {
    wait(1s)
    expect shown(tab, open_one) == "Eagle Pass"
    expect is_open_one_in_view(tab) and not is_open_one_shortened(tab)
    expect tab.is_visible(earlier) and not tab.is_visible(later)
    tab.reload()
  }

  tab.press_in(css(open_one), "home")
  wait(1s)
  expect shown(tab, open_one) == "Kestrel Ridge"
  expect tab.is_visible(later) and not tab.is_visible(earlier)
  tab.click(later)
  wait(1s)
  expect tab.is_visible(earlier) and not tab.is_visible(later)
}

test "of eight areas on a phone, the open one is always in view, beside Import and Export" {
  set_time_limit(120s)
  width = each(360, 390)
  tab = open_tab("/")
  tab.resize(width, 740)
  long = "Roadcut north of Highway 16, kilometre 234, the upper bench."
  for name in ["Eagle Pass", "Glen", long, "Moor", "West Fork of Goat Creek", "Tarn"] {
    start_area(tab, name)
  }

  for _ in 0..8 {
    tab.press_in(css(open_one), "right")
    wait(1s)
    expect is_open_one_in_view(tab)
    expect is_open_one_shortened(tab) == (shown(tab, open_one) == long)
    expect not tab.overflows_horizontally(css("html"))
    for label in ["Import CSV", "Export CSV"] {
      box = tab.bounding_box(label)
      expect end_of(tab.bounding_box(css("#areas"))) <= box.x and end_of(box) <= F64(width)
    }
  }

  tab.click("Export CSV")
  expect tab.downloads()[0].name == "Tarn.csv"
}

type Step = start | rename | delete | open_next | resize | reload | rename_elsewhere

test "whatever changes the row, the open tab is in view, and each side says if it hides one" {
  set_time_limit(300s)
  var rng = random.new(each(1, 2))
  (tab, other) = (open_tab("/"), open_tab("/"))
  tab.resize(360, 740)
  var steps: List<Step> = Step.all[..] + Step.all + [:start, :start]
  rng.shuffle(edit steps)
  for i, step in [Step.start, :start] + steps {
    name = "{i} {"Wm".repeat(rng.below(12))}"
    match step {
      :start => start_area(tab, name)
      :rename => rename_area(tab, name)
      :delete => delete_area(tab)
      :open_next => tab.press_in(css(open_one), "right")
      :resize => tab.resize(320 + rng.below(500), 740)
      :reload => tab.reload()
      :rename_elsewhere => rename_area(other, name)
    }

    wait(1s)
    row = tab.bounding_box(css("#areas"))
    boxes = tab.bounding_boxes(css("#areas [role=tab]"))
    expect is_open_one_in_view(tab)
    expect not is_open_one_shortened(tab) or tab.bounding_box(css(open_one)).width > row.width - 1.0
    expect tab.is_visible(earlier) == boxes.any(it => it.x < row.x - 1.0)
    expect tab.is_visible(later) == boxes.any(it => end_of(it) > end_of(row) + 1.0)
    expect not tab.overflows_horizontally(css("html"))
  }
}
