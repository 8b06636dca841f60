// The examples' figures were worked out separately, by power iteration on floats.
import test_tabs { css, open_tab }

with test_tabs

test "the first visit shows an example of a fold" {
  tab = open_tab("/")
  expect tab.texts(css(".finding h2")) == ["A fold"]
  expect tab.texts(css(".finding dd")) == ["22° → 043° ±5°"]
  expect tab.texts(css(".tally")) == ["43 readings at 19 outcrops"]
  expect tab.has_text(css(".explanation"), "Its axis plunges 22° to the northeast.")
  expect tab.count(css(".net .dot")) == 43 and tab.count(css(".net .fresh")) == 4
  expect tab.count(css(".net .axis")) == 1 and tab.count(css(".net .arc")) == 1
}

test "a tight cluster across north has a mean to the north, and no axis" {
  tab = open_tab("/")
  tab.click("North Quarry")
  tab.reload()
  expect tab.texts(css(".finding h2")) == ["One cluster"]
  expect tab.texts(css(".finding dd")) == ["34° → 001° ±8°"]
  expect tab.count(css(".net .axis")) == 0 and tab.count(css(".net .arc")) == 0
}
