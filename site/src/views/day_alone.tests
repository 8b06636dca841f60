// A day's own axis, as the trace and the net show it.
import test_tabs { BrowserTab, css, open_tab }
import ../steps { log, open_new_area, open_with, shown, transform }

with test_tabs

fn ridge(days: Int = 10) -> List<Text> {
  List
    .filled_by(days, i => (i + 1).zero_pad(2))
    .flat_map(day => ["{day},A{day},50,345,,", "{day},B{day},50,105,,"])
}

const second_fold: List<Text> = ["11,P,50,15,,", "11,Q,50,135,,"]

// A day's axis, its angle and any warning, or else all that its cell has.
fn alone(tab: BrowserTab, day: Int) -> Text {
  cell = ".day:nth-of-type({day}) .alone"
  parts = tab.texts(css("{cell} > span:not(.sign)"))
  if parts.is_empty() { return shown(tab, cell) }
  is_warned = tab.count(css("{cell}.far [aria-label=Warning]")) == 1
  parts.join(", ") + if is_warned { ", warning" } else { "" }
}

fn has_key(tab: BrowserTab) -> Bool { tab.texts(css("#plot .key")).has("That day alone") }

fn correct_direction(tab: BrowserTab, reading: Str, direction: Int) {
  tab.click("Correct {reading}")
  tab.type(css("#old-bearing"), "{direction}")
  tab.click("Save")
}

test "every day of the ridge has its axis, and an angle once the night before was a fold" {
  tab = open_with(ridge())
  expect tab.has_text(css(".headings"), "That day alone")
  expect List.filled_by(10, i => alone(tab, i + 1))
    == List.filled(2, Text("31° → 045°")) + List.filled(8, Text("31° → 045°, 0° off"))
  tab.type("Day shown", "1")
  expect shown(tab, ".finding h2") == "Too few outcrops"
  expect tab.count(css(".net .own-axis")) == 1 and tab.count(css(".net .axis")) == 0
}

test "a day on a second fold is a warning, though the answer stays settled" {
  tab = open_with(ridge() + second_fold)
  expect shown(tab, ".finding dd").starts_with("31° → 047°")
  expect shown(tab, ".standing strong") == "Settled"
  expect alone(tab, 11) == "31° → 075°, 26° off, warning"
}

// The places on the net were worked out separately.
test "the net marks the shown day's axis as well as the night's, and never over it" {
  tab = open_with(ridge() + second_fold)
  expect transform(tab, ".net .own-axis") == "translate(135 -36.2)" and has_key(tab)
  expect tab.count(css(".net .own-axis ~ .answer .axis")) == 1
  tab.click(css(".date", text: "Jun 10"))
  expect transform(tab, ".net .own-axis") == "translate(98.8 -98.8)"
  expect transform(tab, ".net .marker") == "translate(98.8 -98.8)"
}

test "a level axis is marked at the end that its figures name" {
  tab = open_with(["01,A,40,60,,", "01,B,40,240,,"])
  expect alone(tab, 1) == "0° → 150°" and transform(tab, ".net .own-axis") == "translate(100 173.2)"
}

test "at old outcrops, only that day's readings count" {
  tab = open_with(ridge() + ["11,A01,50,15,,", "11,B01,50,135,,"])
  expect alone(tab, 11) == "31° → 075°, 26° off, warning"
  expect alone(tab, 1) == "31° → 045°"
}

test "the row follows corrections, and warns from 20°" {
  set_time_limit(120s)
  tab = open_with(ridge() + second_fold)
  correct_direction(tab, "50° → 015° at P", 8)
  correct_direction(tab, "50° → 135° at Q", 128)
  expect alone(tab, 11) == "31° → 068°, 20° off, warning"
  correct_direction(tab, "50° → 008° at P", 7)
  correct_direction(tab, "50° → 128° at Q", 127)
  expect alone(tab, 11) == "31° → 067°, 19° off" and tab.count(css(".far")) == 0
}

test "an outcrop has one vote in its day, however often it's read" {
  repeats = List.filled(each(1, 10), Text("11,R,50,45,,"))
  tab = open_with(ridge() + ["11,P,50,345,,", "11,Q,50,105,,"] + repeats)
  expect alone(tab, 11) == "40° → 045°, 9° off"
}

test "there's no axis for one outcrop, for poles far off their arc, or for a tight cluster" {
  day: List<Text> = each(
    ["11,P,50,345,,", "11,P,50,105,,"],
    ["11,P,0,0,,", "11,Q,90,0,,", "11,R,90,90,,"],
    ["11,P,50,345,,", "11,Q,52,350,,"],
  )
  tab = open_with(ridge() + day)
  expect alone(tab, 11) == "–"
  expect tab.count(css(".own-axis")) == 0 and not has_key(tab)
}

test "each day keeps its axis with no clear pattern, and when the other day is deleted" {
  tab = open_with(ridge(days: 1) + ["02,C,50,75,,", "02,D,50,195,,"])
  expect shown(tab, ".finding h2") == "No clear pattern"
  expect alone(tab, 1) == "31° → 045°" and alone(tab, 2) == "31° → 135°"
  tab.click("Delete 50° → 345° at A01")
  expect alone(tab, 1) == "–" and alone(tab, 2) == "31° → 135°"
  tab.click("Delete 50° → 105° at B01")
  expect shown(tab, ".alone") == "31° → 135°"
}

// These were worked out separately. The other days have one outcrop, or tight poles.
test "the examples have an axis only on days whose layers differ enough" {
  tab = open_tab("/")
  expect List.filled_by(12, i => alone(tab, i + 1))
    == List.filled(7, Text("–")) + [
      "27° → 035°, 9° off", "–", "26° → 036°, 7° off", "22° → 046°, 3° off", "27° → 037°, 7° off",
    ]
  tab.click("North Quarry")
  expect shown(tab, ".alone") == "– | – | – | –"
}

test "on a phone, an axis and its warning stay inside their column" {
  tab = open_with(ridge() + second_fold)
  tab.resize(360, 740)
  expect not tab.overflows_horizontally(css("html"))
  tile = tab.bounding_box(css(".far"))
  expect tile.x + tile.width < 360.0
  for part in [".far > :first-child", ".far .off"] {
    box = tab.bounding_box(css(part))
    expect tile.x <= box.x and box.x + box.width <= tile.x + tile.width
    expect tile.y <= box.y and box.y + box.height <= tile.y + tile.height
  }
}

test "a vertical layer gives the same axis from either side" {
  tab = open_new_area()
  log(tab, "A", 90, each(135, 315))
  log(tab, "B", 30, 45)
  expect alone(tab, 1) == "30° → 045°"
}
