// The examples' figures were worked out separately, by power iteration on floats.
import test_tabs { css, open_tab, wait }
import ../steps { field, log, shown }

with test_tabs

test "the trace shows a cluster becoming a fold, which is upset and then settles" {
  tab = open_tab("/")
  expect shown(tab, ".ribbon") == "Too few | Cluster | Cluster" + " | Fold".repeat(9)
  expect shown(tab, ".bearing text")
    == "033° | 033° | 034° | 043° | 042° | 042° | 042° | 043° | 043°"
  expect shown(tab, ".slope text") == "14° | 16° | 16° | 21° | 21° | 21° | 22° | 22° | 22°"
  expect shown(tab, ".movement")
    == "– | – | 2.0° | new verdict | 1.6° | 0.9° | 9.7° | 0.6° | 0.1° | 0.2° | 0.6° | 0.5°"
  expect shown(tab, ".movement.upset") == "new verdict | 9.7°"
  expect shown(tab, ".ground") == "+2 | +2 | +1 | +2 | +1 | +1 | +2 | +2 | none | +2 | +2 | +2"

  // The trends span 10° of a lane of 16°, so 034° is a quarter of the way up, and 043° is 13/16.
  leap = css(".day:nth-of-type(6) .bearing line")
  expect tab.attribute(leap, "y1") == "39.5" and tab.attribute(leap, "y2") == "24.9"

  // The plunges run from 14° to 22°, so 16° is 3/8 of the way up.
  expect tab.attribute(css(".day:nth-of-type(6) .slope circle"), "cy")?.to_float()?.round() == 36.0
}

// On the fifth night, the poles would be within 20° of each other without The Saddle.
test "each night has its own standing" {
  tab = open_tab("/")
  var standings = List<Text>()
  for day in 1..=12 {
    tab.type("Day shown", "{day}")
    standings.push(shown(tab, ".standing strong"))
  }

  expect standings == [
    "",
    "Not tested yet",
    "Settling",
    "Upset",
    "Rests on one outcrop",
    "Settling",
    "Upset",
    "Settling",
    "Settling",
    "Settling",
    "Settled",
    "Settled",
  ]
  expect shown(tab, ".standing p")
    == "It has stayed within 3° through 4 days on new ground. More of the same ground is unlikely to change it."
}

test "an earlier night shows only what was known by then" {
  tab = open_tab("/")
  tab.click(css(".date", text: "Jun 10"))
  expect shown(tab, ".night") == "Day 3 of 12, Jun 10, 2026"
  expect shown(tab, ".tally") == "14 readings at 5 outcrops" and tab.count(css(".net .dot")) == 14
  expect shown(tab, ".finding dd") == "47° → 108° ±9°" and tab.count(css(".net .axis")) == 0
  tab.click("Go to latest")
  expect shown(tab, ".finding h2") == "A fold"
}

test "a replay can be paused and resumed, and stops at the end" {
  tab = open_tab("/")
  tab.click("Replay")
  wait(2500ms)
  tab.click("Pause")
  wait(5s)
  expect tab.value("Day shown") == "3"
  tab.click("Replay")
  wait(1500ms)
  expect tab.value("Day shown") == "4"
  wait(9s)
  expect tab.value("Day shown") == "12" and tab.is_visible("Replay")
}

test "logging a reading ends a replay, and one that's late goes under its own day" {
  tab = open_tab("/")
  tab.click("Replay")
  tab.type(field("Date"), "2026-06-14")
  log(tab, "Forgotten", 30, 90)
  wait(3s)
  expect shown(tab, ".night") == "Day 13 of 13, Jun 21, 2026"
  expect tab.texts(css(".date"))[5..8] == ["Jun 13", "Jun 14", "Jun 15"]
}

test "opening another area ends a replay" {
  tab = open_tab("/")
  tab.click("Replay")
  tab.click("North Quarry")
  expect shown(tab, ".night") == "Day 4 of 4, Jun 26, 2026" and tab.is_visible("Replay")
  expect shown(tab, ".bearing text") == "007° | 000° | 001° | 001°"
}

test "on a phone, the trace scrolls along with a replay" {
  tab = open_tab("/")
  tab.resize(390, 800)
  tab.click("Replay")
  for _ in 0..13 {
    wait(1s)
    box = tab.bounding_box(css(".day[aria-pressed=true]"))
    expect box.x > 100.0 and box.x + box.width < 390.0
  }
}
