import test_tabs { BrowserTab, css, open_tab, wait }
import ../steps {
  column, delete_area, field, import_file, log, open_new_area, shown, start_area, table_rows,
  transform,
}

with test_tabs

fn point_on_net(tab: BrowserTab, circle: Str) -> Text {
  ["cx", "cy"].map(name => tab.attribute(css(circle), name) else "?").join(",")
}

test "three outcrops reveal a fold, which is still there after a reload" {
  tab = open_new_area()
  log(tab, "East", 45, 60)
  log(tab, "West", 45, 300)
  expect shown(tab, ".finding h2") == "Too few outcrops"
  expect tab.has_text(css(".explanation"), "Measure 1 more.")
  log(tab, "Crest", 27, 0)
  expect shown(tab, ".receipt") == "Logged 27° → 000° at Crest."
  expect tab.is_focused(field("Dip"))
    and tab.value(field("Dip")) == ""
    and tab.value(field("Outcrop")) == "Crest"
  tab.reload()
  expect shown(tab, ".finding dd").starts_with("27° → 000°")
  expect shown(tab, ".caution") == "The margin is wide, so take this as a first guess."

  // That's 200 × √2 × sin((90° - 26.8°) / 2) from the middle.
  expect transform(tab, ".marker") == "translate(0 -148.3)"
}

test "a point is previewed where it then lands, opposite its dip" {
  tab = open_new_area()
  tab.type(field("Dip"), "60")
  tab.type(field("Dip direction"), "120")
  expect shown(tab, ".receipt") == "This layer dips 60° to the southeast."
  expect point_on_net(tab, ".pending circle") == "-122.5,-70.7"
  log(tab, "Crag", 60, 120)
  expect point_on_net(tab, ".net .dot") == "-122.5,-70.7" and tab.count(css(".pending")) == 0
}

test "a vertical layer lands in one place from either side" {
  tab = open_new_area()
  log(tab, "Wall", 90, each(45, 225))
  expect point_on_net(tab, ".net .dot") == "-141.4,141.4"
}

test "an outcrop that's measured five times still has one vote" {
  tab = open_new_area()
  log(tab, "Low", 30, 90)
  log(tab, "Middle", 30, 90)
  for name in ["High", "high", "HIGH", " High", "High"] { log(tab, name, 48, 90) }
  expect shown(tab, ".tally") == "7 readings at 3 outcrops"
  expect shown(tab, ".finding dd").starts_with("36° → 090°")
  expect tab.count(css(`.net .dot[r="3.13"]`)) == 5
}

test "a strike is turned into a dip direction, and the choice is remembered" {
  tab = open_new_area()
  tab.click("By strike")
  tab.reload()
  tab.type(field("Outcrop"), "Crag")
  tab.type(field("Dip"), "40")
  tab.type(field("Strike"), "300")
  tab.double_click("Add reading")
  expect shown(tab, ".receipt") == "Logged 40° → 030° at Crag."
  expect shown(tab, ".tally") == "1 reading at 1 outcrop" and shown(tab, "form [role=alert]") == ""
}

test "a mistake is named, and what was typed is kept" {
  tab = open_new_area()
  tab.click("Add reading")
  expect shown(tab, "form [role=alert]") == "Name the outcrop." and tab.is_focused(field("Outcrop"))
  log(tab, "Crag", 120, 35)
  expect shown(tab, "form [role=alert]") == "Dip is from 0° (flat) to 90° (vertical)."
  expect tab.is_focused(field("Dip")) and tab.value(field("Dip direction")) == "35"
  tab.type(field("Date"), "2999-01-01")
  log(tab, "Crag", 35, 120)
  expect shown(tab, "form [role=alert]") == "That date hasn't come yet."
  tab.type(field("Date"), "")
  tab.click("Add reading")
  expect shown(tab, "form [role=alert]").starts_with("Give the date")
  expect shown(tab, ".tally") == "0 readings at 0 outcrops"
}

test "known outcrops are suggested" {
  tab = open_tab("/")
  tab.type(field("Outcrop"), "adit")
  tab.click(css("[role=option]"))
  expect tab.value(field("Outcrop")) == "Old Adit"
}

test "the date catches up after a long break, unless a reading is half typed" {
  set_time_limit(120s)
  tab = open_new_area()
  today = tab.value(field("Date"))
  tab.type(field("Date"), "2026-06-01")
  tab.type(field("Dip"), "35")
  wait(6h + 1m)
  expect tab.value(field("Date")) == "2026-06-01"
  log(tab, "Crag", 35, 120)
  expect tab.value(field("Date")) == today

  tab.type(field("Date"), "2026-06-01")
  log(tab, "Crag", 35, 120)
  wait(1h)
  expect tab.value(field("Date")) == "2026-06-01"
  wait(5h + 1m)
  expect tab.value(field("Date")) == today and tab.value(field("Outcrop")) == ""
}

test "a half-typed reading is carried to another area, but a finished one's outcrop isn't" {
  tab = open_tab("/")
  tab.type(field("Outcrop"), "Ledge")
  tab.type(field("Dip"), "0")
  tab.click("North Quarry")
  tab.click("Add reading")
  expect shown(tab, ".tally") == "12 readings at 9 outcrops"
  tab.click("Kestrel Ridge")
  expect tab.value(field("Outcrop")) == ""
}

test "a half-typed dip direction stays one when another tab switches to strike" {
  (first, second) = (open_tab("/"), open_tab("/"))
  first.type(field("Outcrop"), "Crag")
  first.type(field("Dip"), "40")
  first.type(field("Dip direction"), "120")
  second.click("By strike")
  first.click("Add reading")
  expect shown(first, ".receipt") == "Logged 40° → 120° at Crag."
}

type Errand =
  | open_an_area
  | start_an_area
  | delete_that_area
  | log_a_reading
  | import_a_file
  | switch_notation
  | reload

test "nothing that's done in another tab changes what a half-typed reading logs, or where" {
  set_time_limit(120s)
  first = open_new_area()
  second = open_tab("/")
  for i, errand in Errand.all {
    first.type(field("Date"), "2026-06-01")
    first.type(field("Outcrop"), "Crag {i}")
    first.type(field("Dip"), "40")
    first.type(css("#new-bearing"), "120")
    first.type(field("Note"), "Shale")

    match errand {
      :open_an_area => second.click("North Quarry")
      :start_an_area => start_area(second, "Moor")
      :delete_that_area => delete_area(second)
      :log_a_reading => log(second, "Ford", 10, 20)
      :import_a_file => import_file(second, "date,outcrop,dip,strike\n2026-06-02,Ford,30,10\n")
      :switch_notation => second.click("By strike")
      :reload => second.reload()
    }

    first.click("Add reading")
    expect shown(first, ".area-bar [aria-selected=true]") == "Glen"
    expect table_rows(first)[0] == ["Jun 1, 2026", "Crag {i}", "40°", "120°", "030°", "Shale"]
  }
}

test "the browser asks before a reload loses a half-typed reading" {
  tab = open_tab("/")
  tab.type(field("Dip"), "40")
  tab.type(field("Note"), "Slickensides on the bedding, and pyrite in the joints")
  tab.reload()
  expect tab.browser_messages() == ["Leave site?"]
}

test "the mean of three vertical layers is marked on their points, and not across the plot" {
  tab = open_new_area()
  for name in ["A", "B", "C"] { log(tab, name, 90, 90) }
  expect point_on_net(tab, ".net .dot:last-of-type") == "-200,0"
  expect transform(tab, ".marker") == "translate(-200 0)"
}

test "a level axis is marked at the trend that the finding gives" {
  tab = open_new_area()
  for (dip, direction) in [(40, 45), (0, 0), (40, 225)] {
    log(tab, "At {direction}", dip, direction)
  }

  expect shown(tab, ".finding dd").starts_with("0° → 135°")
  expect transform(tab, ".marker") == "translate(141.4 141.4)"
}

const not_today = "This isn't today's date."

// The clock starts at 09:00 on March 1, 2027.
fn open_with_a_digit_left_overnight() -> BrowserTab {
  tab = open_new_area()
  tab.type(field("Dip"), "4")
  expect not tab.is_visible(not_today)
  wait(20h)
  expect tab.value(field("Dip")) == "4" and tab.value(field("Date")) == "2027-03-01"
  expect tab.is_visible(not_today)
  tab
}

test "a digit left overnight keeps its date, with a warning, but the next reading is today's" {
  set_time_limit(120s)
  tab = open_with_a_digit_left_overnight()
  log(tab, "Crag", 40, 90)
  expect tab.value(field("Date")) == "2027-03-02" and not tab.is_visible(not_today)
  expect tab.value(field("Outcrop")) == "Crag"
  log(tab, "Ford", 40, 90)
  expect column(tab, "Date") == "Mar 2, 2027 | Mar 1, 2027"
}

test "a date that she sets after the break stays" {
  set_time_limit(120s)
  tab = open_with_a_digit_left_overnight()
  tab.type(field("Date"), "2027-02-27")
  log(tab, "Crag", 40, 90)
  log(tab, "Ford", 40, 90)
  expect column(tab, "Date") == "Feb 27, 2027 | Feb 27, 2027"
}

test "clearing the reading that was left overnight brings the date up to today" {
  set_time_limit(120s)
  tab = open_with_a_digit_left_overnight()
  tab.type(field("Dip"), "")
  expect tab.value(field("Date")) == "2027-03-02" and not tab.is_visible(not_today)
}

test "typing the old date in again counts as setting it" {
  set_time_limit(120s)
  tab = open_with_a_digit_left_overnight()
  tab.type(field("Date"), "")
  tab.type(field("Date"), "2027-03-01")
  log(tab, "Crag", 40, 90)
  expect tab.value(field("Date")) == "2027-03-01" and not tab.is_visible(not_today)
}

// The page looks at the clock every five seconds, and this break ends between two looks.
test "a break counts even if she types before the page has noticed it" {
  set_time_limit(120s)
  (left, date) = each(("4", "2027-03-01"), ("", "2027-03-02"))
  tab = open_new_area()
  wait(10h + 1s)
  tab.type(field("Note"), "Shale")
  tab.type(field("Dip"), left)
  wait(6h + 1s)
  tab.type(field("Dip"), "40")
  expect tab.value(field("Date")) == date and tab.is_visible(not_today) == (left == "4")
}

test "the date that's shown catches up even if the focus was left in it" {
  tab = open_new_area()
  tab.type(field("Outcrop"), "Crag")
  tab.type(field("Date"), "2026-06-03")
  wait(6h + 1m)
  expect tab.value(field("Date")) == "2027-03-01"
}
