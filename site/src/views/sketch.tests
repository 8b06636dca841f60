import test_tabs { BrowserTab, css, open_tab }

with test_tabs

fn number(tab: BrowserTab, target: Str, attribute: Str) -> F64 {
  tab.attribute(target, attribute)?.to_float() else panic("that isn't a number")
}

test "a fold is sketched as an arch or a trough, and a cluster as neither" {
  tab = open_tab("/")
  crest = number(tab, css(".hinge"), "y1")
  tab.click("Trough")
  expect number(tab, css(".hinge"), "y1") > crest
  tab.click("North Quarry")
  expect tab.count(css(".hinge")) == 0 and not tab.is_visible("Trough")
}

test "the sketch's near side follows a drag, and stops when it's let go" {
  tab = open_tab("/")
  north = css(".sketch text", text: "N")
  at_first = number(tab, north, "x")
  tab.point_at(css(".sketch svg"), 50.0, 50.0)
  tab.pointer_down()
  tab.point_at(css(".sketch svg"), 90.0, 50.0)
  tab.pointer_up()
  dragged = number(tab, north, "x")
  tab.point_at(css(".sketch svg"), 130.0, 50.0)
  expect dragged > at_first and number(tab, north, "x") == dragged
}
