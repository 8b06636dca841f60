// What a person does with the page and what she sees there, for the page tests to share.
import test_tabs { BrowserTab, css, open_tab, role }

pub fn shown(tab: BrowserTab, selector: Str) -> Text { tab.texts(css(selector)).join(" | ") }

// The tables have headers with the same labels as the fields.
pub fn field(label: Str) -> Text { role(:field, label) }

pub fn transform(tab: BrowserTab, selector: Str) -> Text {
  tab.attribute(css(selector), "transform") else panic("that has no transform")
}

pub fn number(tab: BrowserTab, target: Str, attribute: Str) -> F64 {
  tab.attribute(target, attribute)?.to_float() else panic("that isn't a number")
}

// This and the next two read whichever table is open.
pub fn cells_under(tab: BrowserTab, heading: Str) -> List<Text> {
  at = tab.texts(css("th")).find(heading) else panic("the table has no such column")
  tab.texts(css("td:nth-child({at + 1})"))
}

pub fn column(tab: BrowserTab, heading: Str) -> Text { cells_under(tab, heading).join(" | ") }

// Each row's cells, apart from its buttons.
pub fn table_rows(tab: BrowserTab) -> List<List<Text>> {
  headings = tab.texts(css("th"))
  width = headings.find("Actions") else headings.size
  tab.texts(css("td")).chunks(headings.size).map(row => copy row[..width])
}

pub fn start_area(tab: BrowserTab, name: Str) {
  tab.click("New area")
  tab.type("Name", name)
  tab.click("Save")
}

pub fn rename_area(tab: BrowserTab, name: Str) {
  tab.click("This area")
  tab.click("Rename area")
  tab.type("Name", name)
  tab.click("Save")
}

pub fn ask_to_delete_area(tab: BrowserTab) {
  tab.click("This area")
  tab.click("Delete area")
}

pub fn delete_area(tab: BrowserTab) {
  ask_to_delete_area(tab)
  tab.click("Delete")
}

pub fn open_new_area() -> BrowserTab {
  tab = open_tab("/")
  start_area(tab, "Glen")
  tab
}

// A new area that has these lines, which are as `import_lines` takes them.
pub fn open_with(lines: [Text]) -> BrowserTab {
  tab = open_new_area()
  import_lines(tab, lines)
  tab
}

pub fn log(tab: BrowserTab, outcrop: Str, dip: Int, direction: Int) {
  tab.type(field("Outcrop"), outcrop)
  tab.type(field("Dip"), "{dip}")
  tab.type(field("Dip direction"), "{direction}")
  tab.press("enter")
}

pub fn log_at(tab: BrowserTab, outcrop: Str, easting: Str, northing: Str) {
  tab.type(field("Outcrop"), outcrop)
  tab.type(css("#new-easting"), easting)
  tab.type(css("#new-northing"), northing)
  log(tab, outcrop, 40, 90)
}

pub fn import_file(tab: BrowserTab, bytes: [u8]) {
  tab.add_file("sheet.csv", "text/csv", bytes)
  tab.type(css("input[type=file]"), "sheet.csv")
}

// Each line has a day of June, an outcrop, its dip and dip direction, and its easting and northing.
pub fn import_lines(tab: BrowserTab, lines: [Text]) {
  rows = lines.map(line => "2026-06-{line}\n").join("")
  import_file(tab, "date,outcrop,dip,dip direction,easting,northing\n{rows}")
}

// A line that has no position.
pub fn line_of(day: Int, outcrop: Str, dip: Int, direction: Int) -> Text {
  "{day.zero_pad(2)},{outcrop},{dip},{direction},,"
}

// Two outcrops to the west of easting 200, and two to the east. Each side's layer is given as its
// dip and dip direction.
pub fn glen_with(west: Str, east: Str) -> List<Text> {
  ["01,A,{west},0,0", "01,B,{west},100,50", "01,C,{east},300,0", "01,D,{east},400,50"]
}

// It's an arch.
pub const glen = glen_with("40,270", "40,90")

pub fn open_position(tab: BrowserTab, outcrop: Str) {
  tab.click("Outcrops")
  tab.click(css("[aria-label$='the position of {outcrop}']"))
}

pub fn place(tab: BrowserTab, outcrop: Str, easting: Str, northing: Str) {
  open_position(tab, outcrop)
  tab.type(css("#outcrop-easting"), easting)
  tab.type(css("#outcrop-northing"), northing)
  tab.click("Save")
}

// An unplaced outcrop's reads "Set".
pub fn positions_in_table(tab: BrowserTab) -> Text {
  tab.click("Outcrops")
  listed = column(tab, "Position")
  tab.click(role(:tab, "Readings"))
  listed
}

// What the form's position fields hold once it has been given this outcrop.
pub fn position_in_form(tab: BrowserTab, outcrop: Str) -> Text {
  tab.type(field("Outcrop"), outcrop)
  "{tab.value(css("#new-easting"))}, {tab.value(css("#new-northing"))}"
}

// What they hold for an outcrop that has no position.
pub const unplaced = ", "

pub fn positions_in_export(tab: BrowserTab) -> Text {
  tab.click("Export CSV")
  file = tab.downloads().last() else panic("nothing was exported")
  var found = Map<Text, Text>()
  for line in file.text().lines()[1..] {
    [_, outcrop, _, _, _, easting, northing] = line.replace("\"", "")
        .trim()
        .split(',')
        .list()
        .map(cell => Text(cell))
      else panic("an export has seven columns")
    if easting != "" { found[outcrop.upper_ascii()] = "{easting} {northing}" }
  }

  found.map((name, at) => "{name} {at}").join(" | ")
}
