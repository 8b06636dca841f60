// What a person does with the page, for the page tests to share.
import test_tabs { BrowserTab, css, open_tab }

pub fn start_area(tab: BrowserTab, name: Str) {
  tab.click("New area")
  tab.type("Name", name)
  tab.click("Save")
}

pub fn open_new_area() -> BrowserTab {
  tab = open_tab("/")
  start_area(tab, "Glen")
  tab
}

pub fn shown(tab: BrowserTab, selector: Str) -> Text { tab.texts(css(selector)).join(" | ") }

pub fn log(tab: BrowserTab, outcrop: Str, dip: Int, direction: Int) {
  tab.type("Outcrop", outcrop)
  tab.type("Dip", "{dip}")
  tab.type("Dip direction", "{direction}")
  tab.press("enter")
}

pub fn position(tab: BrowserTab, circle: Str) -> Text {
  ["cx", "cy"].map(name => tab.attribute(css(circle), name) else "?").join(",")
}
