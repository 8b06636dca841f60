import test_tabs { BrowserTab, css, open_tab }
import ../steps { column, import_lines, line_of, open_new_area, open_with, shown }

with test_tabs

const advice = "Check for a slip of the pen."

// Three new outcrops a day from June 1 to 10, which all dip about 40° to the east.
fn open_ten_days() -> BrowserTab {
  var lines = List<Text>()
  for day in 1..=10 {
    for dip in [38, 40, 42] { lines.push(line_of(day, "E{day}-{dip}", dip, 90)) }
  }

  open_with(lines)
}

fn open_other_limb() -> BrowserTab {
  tab = open_ten_days()
  import_lines(tab, [line_of(11, "W1", 40, 270), line_of(11, "W2", 40, 270)])
  tab
}

fn look_up(tab: BrowserTab, outcrop: Str) {
  tab.click("Outcrops")
  tab.type(css(".ledger input[type=search]"), outcrop)
}

fn marked_days(tab: BrowserTab) -> Text { shown(tab, ".day:has(.no-fit) .date") }

test "the day that the other limb turns up doesn't fit" {
  tab = open_other_limb()
  expect shown(tab, ".finding h2") == "One cluster"
  expect shown(tab, ".finding dd") == "39° → 090° ±6°"
  expect shown(tab, ".standing strong") == "New ground doesn't fit"
  expect shown(tab, ".standing p").ends_with("Measure more there.")
  expect shown(tab, ".strays")
    == "W1 and W2 are strays, 31° or more off the mean on average. {advice}"
  expect marked_days(tab) == "Jun 11" and shown(tab, ".no-fit") == "doesn't fit"
  tab.type("Day shown", "10")
  expect shown(tab, ".finding dd") == "40° → 090° ±2°"
  expect shown(tab, ".standing strong") == "Settled" and shown(tab, ".strays") == ""
  expect shown(tab, ".standing p").contains("through 9 days")
}

test "new ground fits at 30° off in the table, and not at 31°" {
  (dip, off, standing, words) = each(
    (71, "30°", "Settled", "through 10 days"),
    (72, "31°", "New ground doesn't fit", "Measure more there."),
  )
  tab = open_ten_days()
  import_lines(tab, [line_of(11, "X", dip, 90)])
  look_up(tab, "X")
  expect column(tab, "Off the mean") == off
  expect shown(tab, "td .warning") == if off == "31°" { off } else { "" }
  expect shown(tab, ".strays").starts_with("X is a stray") == (off == "31°")
  expect shown(tab, ".standing strong") == standing and shown(tab, ".standing p").contains(words)
}

test "new ground that's off a fold's arc doesn't fit" {
  tab = open_tab("/")
  expect marked_days(tab) == "" and shown(tab, ".strays") == ""
  import_lines(tab, [line_of(22, "X", 30, 223)])
  expect marked_days(tab) == "Jun 22"
  expect shown(tab, ".finding h2") == "A fold" and shown(tab, ".finding dd") == "20° → 043° ±13°"
  expect shown(tab, ".day[aria-pressed=true] .movement") == "2.3°"
  look_up(tab, "X")
  expect column(tab, "Off the arc") == "50°"
  expect shown(tab, ".strays") == "X is a stray, 31° or more off the arc on average. {advice}"
  expect shown(tab, ".standing strong") == "New ground doesn't fit"
}

test "a third outcrop on the other limb makes a fold, which has no strays" {
  tab = open_other_limb()
  import_lines(tab, [line_of(12, "W3", 40, 270)])
  expect shown(tab, ".finding h2") == "A fold" and shown(tab, ".finding dd") == "0° → 000° ±4°"
  expect shown(tab, ".standing strong") == "Upset" and shown(tab, ".strays") == ""
  expect marked_days(tab) == "Jun 11"
}

test "three more days on new ground settle it again, and the strays are still named" {
  tab = open_other_limb()
  for (next, standing, days) in [
    (line_of(12, "A", 40, 90), "Settling", "1 day"),
    (line_of(13, "W1", 40, 270), "Settling", "1 day"),
    (line_of(14, "B", 40, 90), "Settling", "2 days"),
    (line_of(15, "C", 40, 90), "Settled", "3 days"),
  ] {
    import_lines(tab, [next])
    expect shown(tab, ".standing strong") == standing
    expect shown(tab, ".standing p").contains("through {days} on new ground")
    expect shown(tab, ".strays")
      == "W1 and W2 are strays, 31° or more off the mean on average. {advice}"
    expect marked_days(tab) == "Jun 11"
  }
}

test "three strays are named, and any more are counted" {
  (count, names) = each((3, "W1, W2, and W3"), (4, "W1, W2, W3, and 1 more"))
  tab = open_ten_days()
  import_lines(tab, List.filled_by(count, i => line_of(11, "W{i + 1}", 80, 90)))
  expect shown(tab, ".strays")
    == "{names} are strays, 31° or more off the mean on average. {advice}"
}

test "a small cluster's margin is Fisher's" {
  (angles, expected) = each(
    ([(40, 350), (40, 0), (40, 10)], "40° → 000° ±10°"),
    ([(40, 0), (40, 0), (40, 0)], "40° → 000° ±2°"),
    ([(90, 90), (86, 270), (86, 90)], "90° → 090° ±7°"),
    ([(90, 270), (86, 270), (86, 90)], "90° → 090° ±7°"),
  )
  tab = open_with(List.filled_by(3, i => line_of(1, "Crag {i}", angles[i].0, angles[i].1)))
  expect shown(tab, ".finding dd") == expected

  import_lines(tab, List.filled_by(9, i => line_of(i + 2, "Crag 0", angles[0].0, angles[0].1)))
  expect shown(tab, ".tally") == "12 readings at 3 outcrops"
  expect shown(tab, ".finding dd") == expected
}

// The mean dip was worked out separately.
test "outcrops that mirror each other across north have a mean to the north" {
  tab = open_with([
    line_of(1, "A", 30, 20), line_of(1, "A", 36, 8), line_of(1, "B", 50, 345),
    line_of(2, "C", 40, 0), line_of(2, "D", 36, 352), line_of(3, "E", 50, 15),
    line_of(3, "D", 30, 340),
  ])
  expect shown(tab, ".finding dd").starts_with("40° → 000°")
}

// One outcrop for each (dip, direction), each with a name of its own.
fn add_day(tab: BrowserTab, day: Int, angles: [(Int, Int)]) {
  import_lines(
    tab,
    List.filled_by(angles.size, i => line_of(day, "Stop {day}.{i + 1}", angles[i].0, angles[i].1)),
  )
}

test "vertical layers that face different ways are a fold with a vertical axis" {
  tab = open_new_area()
  add_day(tab, 1, [(90, 0), (90, 30), (90, 60), (90, 90)])
  expect shown(tab, ".finding h2") == "A fold" and shown(tab, ".finding dd") == "90° → 000° ±16°"
  expect shown(tab, ".explanation").ends_with("Its axis is vertical.")
}

test "a dome upsets a cluster, and is given no axis, mean or strays" {
  tab = open_new_area()
  add_day(tab, 1, [(40, 0), (40, 0), (40, 0)])
  for day in 2..=4 { add_day(tab, day, [(40, 90), (40, 180), (40, 270)]) }
  expect shown(tab, ".finding h2") == "No clear pattern"
  expect shown(tab, ".explanation").contains("This may be a dome")
  expect shown(tab, ".finding dd, .strays, .standing") == ""
  expect tab.count(css(".net .marker, .net .arc, .sketch")) == 0
  expect shown(tab, ".ribbon") == "Cluster | Unclear | Unclear | Unclear"
  look_up(tab, "Stop 4.1")
  expect column(tab, "Off the arc") == "–" and column(tab, "Farthest reading") == "–"
  expect column(tab, "Answer without it") == "–"
  tab.type("Day shown", "2")
  expect shown(tab, ".standing strong") == "Upset"
  expect shown(tab, ".standing p") == "This day's readings changed the verdict. Keep measuring."
}

// Three at 30° and three at 40° have a mean of 35°.
test "an answer that moves by 5° is still moving, and is neither upset nor settled" {
  tab = open_new_area()
  add_day(tab, 1, List.filled(3, (30, 90)))
  add_day(tab, 2, List.filled(3, (40, 90)))
  expect shown(tab, ".standing strong") == "Still moving"
  expect shown(tab, ".standing p")
    == "This day's readings moved the answer by 5.0°. Keep measuring."
  expect tab.count(css(".settled, .upset, .pip.done")) == 0
}

test "an answer doesn't look settled until the third day on new ground" {
  tab = open_new_area()
  for days in 0..=3 {
    add_day(tab, days + 1, List.filled(3, (30, 90)))
    expect tab.count(css(".pip.done")) == days
    expect (tab.count(css(".standing.settled")) == 1) == (days == 3)
  }
}

// Each of these is only just a fold, so it can't spare an outcrop from a limb that has no more than
// the other.
test "up to three outcrops that a fold rests on are named, and any more are counted" {
  (west, east, apart, names) = each(
    (2, 3, 31, "Stop 1.1 or Stop 1.2"),
    (3, 4, 30, "Stop 1.1, Stop 1.2, or Stop 1.3"),
    (2, 2, 30, "any one of 4 outcrops"),
  )
  tab = open_new_area()
  add_day(tab, 1, List.filled(west, (15, 270)) + List.filled(east, (apart - 15, 90)))
  expect shown(tab, ".caution")
    == "Without {names}, this would be one cluster. Check those readings."
}

// These margins were worked out separately, as 19.97° and 20.42°.
test "a fold is only a first guess once its margin is over 20°" {
  (dip, margin, is_doubted) = each((36, "±20°", false), (35, "±21°", true))
  tab = open_new_area()
  add_day(tab, 1, [(dip, 90), (dip, 270), (0, 0), (0, 0)])
  expect shown(tab, ".finding dd") == "0° → 000° {margin}"
  expect shown(tab, ".caution").starts_with("The margin is wide") == is_doubted
}

// S1 to S30, three a day from June 1 to 10, each read once as 40° → 090°.
fn open_ridge() -> BrowserTab {
  open_with(List.filled_by(30, i => line_of(i / 3 + 1, "S{i + 1}", 40, 90)))
}

fn add_gully(tab: BrowserTab, dip: Int, direction: Int) {
  import_lines(
    tab,
    List.filled(2, line_of(11, "Gully", 40, 90)) + [line_of(11, "Gully", dip, direction)],
  )
}

fn is_settled_through(tab: BrowserTab, days: Int) -> Bool {
  shown(tab, ".standing strong") == "Settled"
    and shown(tab, ".standing p").contains("through {days} days")
}

test "the other limb doesn't fit at a new outcrop that also has ordinary readings" {
  tab = open_ridge()
  expect is_settled_through(tab, 9)
  add_gully(tab, 40, 270)
  expect shown(tab, ".finding h2") == "One cluster"
  expect shown(tab, ".finding dd") == "40° → 090° ±2°"
  expect shown(tab, ".standing strong") == "New ground doesn't fit"
  expect shown(tab, ".strays").starts_with("Gully is a stray") and marked_days(tab) == "Jun 11"

  add_day(tab, 12, [(40, 90)])
  expect shown(tab, ".standing strong") == "Settling"
  for day in 13..=14 { add_day(tab, day, [(40, 90)]) }
  expect is_settled_through(tab, 3) and shown(tab, ".strays").starts_with("Gully is a stray")
}

test "the other limb doesn't fit at an old outcrop, but going back to that stray does" {
  tab = open_ridge()
  import_lines(tab, [line_of(11, "S1", 40, 270)])
  expect shown(tab, ".standing strong") == "New ground doesn't fit"
  expect shown(tab, ".strays").starts_with("S1 is a stray")

  for day in 12..=14 { add_day(tab, day, [(40, 90)]) }
  import_lines(tab, [line_of(15, "S1", 40, 270)])
  expect is_settled_through(tab, 3) and marked_days(tab) == "Jun 11"
}

test "one reading fits at 43.7° off, and not at 44.7°" {
  (dip, is_far) = each((84, false), (85, true))
  tab = open_ridge()
  add_gully(tab, dip, 90)
  expect is_settled_through(tab, 10) == not is_far
  expect shown(tab, ".strays").starts_with("Gully is a stray") == is_far
  expect marked_days(tab) == if is_far { "Jun 11" } else { "" }
  look_up(tab, "Gully")
  expect column(tab, "Off the mean") == "15°"
  expect column(tab, "Farthest reading") == if is_far { "45°" } else { "44°" }
  expect shown(tab, "td .warning") == if is_far { "45°" } else { "" }
}

test "each sort of stray is named in its own words, and neither crowds out the other" {
  tab = open_ridge()
  add_gully(tab, 40, 270)
  expect shown(tab, ".strays")
    == "Gully is a stray, with a reading 45° or more off the mean. {advice}"

  import_lines(tab, [line_of(12, "S1", 40, 90), line_of(12, "S1", 40, 270)])
  add_day(tab, 12, List.filled(3, (80, 90)))
  expect tab.texts(css(".strays")) == [
    "Stop 12.1, Stop 12.2, and Stop 12.3 are strays, 31° or more off the mean on average. "
      + "S1 and Gully are strays, each with a reading 45° or more off the mean. {advice}",
  ]
}

test "an old outcrop doesn't fit if one new reading there is off a fold's arc" {
  tab = open_tab("/")
  import_lines(tab, [line_of(22, "Old Adit", 30, 223)])
  expect shown(tab, ".strays")
    == "Old Adit is a stray, with a reading 45° or more off the arc. {advice}"
  expect shown(tab, ".standing strong") == "New ground doesn't fit" and marked_days(tab) == "Jun 22"
}

test "a fold that rests on one slumped block doesn't settle until another outcrop bears it out" {
  tab = open_new_area()
  add_day(tab, 1, List.filled(4, (40, 90)))
  import_lines(tab, [line_of(1, "Slump", 40, 270)])
  expect shown(tab, ".standing strong") == "Not tested yet"
  for day in 2..=4 {
    add_day(tab, day, [(40, 90)])
    expect shown(tab, ".finding h2") == "A fold"
    expect shown(tab, ".caution").starts_with("Without Slump, this would be one cluster.")
    expect shown(tab, ".standing strong") == "Rests on one outcrop"
    expect shown(tab, ".standing p").ends_with("Look for that limb at another outcrop.")
    expect tab.count(css(".settled, .pip.done")) == 0
  }

  expect shown(tab, ".finding dd") == "0° → 000° ±8°"
  add_day(tab, 5, [(40, 270)])
  expect is_settled_through(tab, 4)
  expect shown(tab, ".finding dd") == "0° → 000° ±5°" and shown(tab, ".caution") == ""
  tab.click(css(".date", text: "Jun 4"))
  expect shown(tab, ".standing strong") == "Rests on one outcrop"
}
