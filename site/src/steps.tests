// What a person does with the page, for the page tests to share.
import test_tabs { BrowserTab, css, open_tab, role }

pub fn start_area(tab: BrowserTab, name: Str) {
  tab.click("New area")
  tab.type("Name", name)
  tab.click("Save")
}

pub fn open_new_area() -> BrowserTab {
  tab = open_tab("/")
  start_area(tab, "Glen")
  tab
}

pub fn shown(tab: BrowserTab, selector: Str) -> Text { tab.texts(css(selector)).join(" | ") }

// The tables have headers with the same labels as the fields.
pub fn field(label: Str) -> Text { role(:field, label) }

pub fn log(tab: BrowserTab, outcrop: Str, dip: Int, direction: Int) {
  tab.type(field("Outcrop"), outcrop)
  tab.type(field("Dip"), "{dip}")
  tab.type(field("Dip direction"), "{direction}")
  tab.press("enter")
}

pub fn import_file(tab: BrowserTab, bytes: [u8]) {
  tab.add_file("sheet.csv", "text/csv", bytes)
  tab.type(css("input[type=file]"), "sheet.csv")
}

pub fn position(tab: BrowserTab, circle: Str) -> Text {
  ["cx", "cy"].map(name => tab.attribute(css(circle), name) else "?").join(",")
}

pub fn open_position(tab: BrowserTab, outcrop: Str) {
  tab.click("Outcrops")
  tab.click(css("[aria-label$='the position of {outcrop}']"))
}

pub fn place(tab: BrowserTab, outcrop: Str, easting: Str, northing: Str) {
  open_position(tab, outcrop)
  tab.type(css("#outcrop-easting"), easting)
  tab.type(css("#outcrop-northing"), northing)
  tab.click("Save")
}

// As the table of outcrops shows them, where an unplaced one reads "Set".
pub fn positions(tab: BrowserTab) -> Text {
  tab.click("Outcrops")
  listed = shown(tab, "td:nth-child(7)")
  tab.click(role(:tab, "Readings"))
  listed
}

pub fn log_at(tab: BrowserTab, outcrop: Str, easting: Str, northing: Str) {
  tab.type(field("Outcrop"), outcrop)
  tab.type(css("#new-easting"), easting)
  tab.type(css("#new-northing"), northing)
  log(tab, outcrop, 40, 90)
}

// What the form's position fields hold once it has been given this outcrop.
pub fn known_position(tab: BrowserTab, outcrop: Str) -> Text {
  tab.type(field("Outcrop"), outcrop)
  "{tab.value(css("#new-easting"))}, {tab.value(css("#new-northing"))}"
}

pub const unplaced = ", "

// Each line has a day of June, an outcrop, its dip and dip direction, and its easting and northing.
pub fn import_lines(tab: BrowserTab, lines: [Text]) {
  rows = lines.map(line => "2026-06-{line}\n").join("")
  import_file(tab, "date,outcrop,dip,dip direction,easting,northing\n{rows}")
}

pub const glen: List<Text> = [
  "01,A,40,270,0,0", "01,B,40,270,100,50", "01,C,40,90,300,0", "01,D,40,90,400,50",
]

// As an export has them.
pub fn saved_positions(tab: BrowserTab) -> Text {
  tab.click("Export CSV")
  file = tab.downloads().last() else panic("nothing was exported")
  var found = Map<Text, Text>()
  for line in file.text().lines()[1..] {
    cells = line.replace("\"", "").trim().split(',').list().map(cell => Text(cell))
    if cells[5] != "" { found[cells[1].upper_ascii()] = "{cells[5]} {cells[6]}" }
  }

  found.map((name, at) => "{name} {at}").join(" | ")
}
