// What a person does with the page, for the page tests to share.
import test_tabs { BrowserTab, css, open_tab }

pub fn start_area(tab: BrowserTab, name: Str) {
  tab.click("New area")
  tab.type("Name", name)
  tab.click("Save")
}

pub fn open_new_area() -> BrowserTab {
  tab = open_tab("/")
  start_area(tab, "Glen")
  tab
}

pub fn shown(tab: BrowserTab, selector: Str) -> Text { tab.texts(css(selector)).join(" | ") }
