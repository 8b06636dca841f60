import test_tabs { css, open_tab }
import ./steps {
  cells_under, column, glen, import_file, import_lines, log_at, open_new_area, positions_in_export,
  shown, start_area,
}

with test_tabs

test "an exported area is imported whole, and only once" {
  tab = open_tab("/")
  tab.click("Export CSV")
  saved = tab.downloads()[0]
  expect saved.name == "Kestrel Ridge.csv"

  start_area(tab, "Copy")
  import_file(tab, saved.body)
  import_file(tab, saved.body)
  expect tab.is_visible("Added 43 readings to Copy. Placed 19 outcrops.")
  expect tab.is_visible("Added 0 readings to Copy. It already had 43.")
  expect shown(tab, ".tally") == "43 readings at 19 outcrops"
  expect shown(tab, ".finding dd") == "22° → 043° ±5°"
  tab.click("Export CSV")
  expect tab.downloads()[1].body == saved.body
}

test "an export has every reading, even while an earlier night is shown" {
  tab = open_tab("/")
  tab.type("Day shown", "1")
  tab.click("Export CSV")
  expect tab.downloads()[0].body.utf8_lossy().lines().size == 1 + 43
}

test "a file with a bad line adds nothing" {
  tab = open_new_area()
  import_file(tab, "date,outcrop,dip,strike\n2026-06-01,Crag,30,10\n2026-06-01,,30,10\n")
  expect tab.is_visible("Nothing was imported. Line 3: Name the outcrop.")
  expect shown(tab, ".tally") == "0 readings at 0 outcrops"
}

test "a file whose year isn't in full adds nothing" {
  tab = open_new_area()
  import_file(tab, "date,outcrop,dip,dip direction\n0026-06-01,Crag,40,90\n")
  expect tab.is_visible("Nothing was imported. Line 2: Give the year in full.")
  expect shown(tab, ".tally") == "0 readings at 0 outcrops"
}

test "an import into the wrong area can be undone" {
  tab = open_tab("/")
  import_file(tab, "date,outcrop,dip,strike\n2026-06-01,Crag,30,10\n")
  expect shown(tab, ".tally") == "44 readings at 20 outcrops"
  tab.click("Undo")
  expect shown(tab, ".tally") == "43 readings at 19 outcrops"
}

test "a file that isn't UTF-8 adds nothing, and the page says so" {
  tab = open_new_area()
  import_file(tab, concat(["date,outcrop,dip,strike\n2026-06-01,Cr", [0xea], "te,30,10\n"]))
  expect tab.is_visible("Nothing was imported. That file isn't UTF-8 text.")
  expect shown(tab, ".tally") == "0 readings at 0 outcrops"
}

// Goat Ledge has two readings of one layer on one day, and only the first has a note.
test "a backup brings back a deleted reading with its note, even if it has a twin" {
  tab = open_tab("/")
  tab.click("Export CSV")
  tab.type(css(".ledger input[type=search]"), "uphill")
  tab.click("Delete 21° → 089° at Goat Ledge")
  import_file(tab, tab.downloads()[0].body)
  tab.type(css(".ledger input[type=search]"), "Goat")
  expect cells_under(tab, "Note") == ["Dips are easing uphill", ""]
}

test "an export doesn't count as leaving a half-typed reading" {
  tab = open_tab("/")
  tab.type(css("#new-dip"), "40")
  tab.click("Export CSV")
  expect tab.downloads().size == 1 and tab.browser_messages().is_empty()
}

test "an import tells names apart as the book does" {
  tab = open_new_area()
  start = "date,outcrop,dip,strike\n2026-06-01,"
  for name in ["L 1 12", "Devil's Gully", "L 11 2", "Devil’s Gully"] {
    import_file(tab, "{start}{name},30,10\n")
  }

  expect column(tab, "Outcrop") == "L 11 2 | Devil's Gully | L 1 12"
}

test "a column of notes is read, and the message names the column that's left out" {
  tab = open_new_area()
  start = "date,outcrop,dip,dip direction,notes,lithology\n2026-06-01,A,40,90"
  import_file(tab, "{start},slumped?,shale\n")
  expect column(tab, "Note") == "slumped?"
  expect tab.is_visible("Added 1 reading to Glen. The column “lithology” was left out.")

  import_file(tab, "{start},in place,shale\n")
  expect column(tab, "Note") == "slumped?"
  expect tab.is_visible(
    "Added 0 readings to Glen. It already had 1. The column “lithology” was left out."
  )
}

test "a file with both a dip direction and a strike is read by its dip direction" {
  tab = open_new_area()
  import_file(tab, "date,outcrop,dip,dip direction,strike,rock\n2026-06-01,Crag,40,90,180,shale\n")
  expect tab.is_visible("Added 1 reading to Glen. The columns “strike” and “rock” were left out.")
  expect column(tab, "Dip direction") == "090°" and column(tab, "Strike") == "000°"
}

// Every combination of these follows the four columns that a file needs.
const other_headings: List<Text> = ["Note", " NOTES", "strike", "Rock_Type", " "]

test "each column of a file is read, or named as it's headed, unless its heading is blank" {
  set_time_limit(120s)
  tab = open_new_area()
  for choice in 0..1 << other_headings.size {
    var headings = List<Text>()
    for i, heading in other_headings {
      if (choice >> i) % 2 == 1 { headings.push(heading) }
    }

    header = ["date,outcrop,dip,dip direction"] + headings
    row = ["2026-06-01,Crag {choice},40,90"] + headings.map(it => "From {it.trim()}")
    import_file(tab, "{header.join(",")}\n{row.join(",")}\n")

    source = headings.first_where(it => it == "Note" or it == " NOTES")
    expect cells_under(tab, "Note")[0] == (source.map(it => "From {it.trim()}") else "")
    named = shown(tab, ".toast").split_text("“").list()[1..].map(it => Text(it.cut_text("”").0))
    expect named == headings.filter(it => it != source and it != " ").map(it => Text(it.trim()))
    tab.click("Undo")
  }
}

test "an import places outcrops even from skipped readings, moves none, and can be undone" {
  tab = open_new_area()
  import_lines(tab, ["01,A,40,270,5,5", "01,B,40,270,,", "01,C,40,90,,", "01,D,40,90,,"])
  import_lines(tab, glen[..3] + ["01,D,40,90,400,"])
  expect tab.is_visible("Nothing was imported. Line 5: Give the northing too, or leave both blank.")
  expect positions_in_export(tab) == "A 5 5"

  import_lines(tab, glen)
  expect tab.is_visible(
    "Added 0 readings to Glen. It already had 4. Placed 3 outcrops. "
      + "The file also puts 1 outcrop elsewhere, but an import moves none."
  )
  expect positions_in_export(tab) == "A 5 5 | B 100 50 | C 300 0 | D 400 50"
  expect shown(tab, ".hinges").starts_with("An arch lies between B and C")

  tab.click(css(".toast:first-of-type button", text: "Undo"))
  expect positions_in_export(tab) == "A 5 5" and shown(tab, ".tally") == "4 readings at 4 outcrops"
}

test "an outcrop gets the file's first position, and is counted once however many others it has" {
  tab = open_new_area()
  import_lines(tab, ["03,A,40,90,,", "02,a,41,90,1,2", "01,A,42,90,3,4", "01,A,43,90,5,6"])
  expect shown(tab, ".toast").contains("Placed 1 outcrop. The file also puts 1 outcrop elsewhere")
  expect positions_in_export(tab) == "A 1 2"
}

test "undoing an import keeps a position that another tab has changed since" {
  set_time_limit(120s)
  first = open_new_area()
  second = open_tab("/")
  import_lines(first, glen)
  log_at(second, "A", "7", "8")
  first.click("Undo")
  expect positions_in_export(first) == "A 7 8"
}

test "eastings with points for thousands import nothing, and without them give the arch" {
  tab = open_new_area()
  west: List<Text> = [`01,A,40,270,"800,5",0`, `01,B,40,270,"900,5",0`]
  import_lines(tab, west + [`01,C,40,90,"1.100,5",0`, `01,D,40,90,"1.200,5",0`])
  expect shown(tab, ".tally") == "0 readings at 0 outcrops"
  expect tab.is_visible(
    "Nothing was imported. Line 4: Write the easting with no point before a comma, as in 1100,5 or 1100.5."
  )

  import_lines(tab, west + [`01,C,40,90,"1100,5",0`, `01,D,40,90,"1200,5",0`])
  expect shown(tab, ".hinges p") == "An arch lies between B and C, in a gap of 200 m."
}
