import unicode
import ./helpers { june, taken }
import ./layer { Layer }
import ./position { Placing, Position, placing_of }

test "what's written is read back" (lines: List<(Text, Layer, Text)>) {
  readings = lines.map(((name, layer, note)) => {
    Reading { day: june(1), outcrop: unicode.trim("{name}1"), layer, note: unicode.trim(note) }
  })

  expect read(write(readings), june(1)) == Contents { readings, left_out: [] }
}

test "tabs in a name aren't taken for the separator" {
  readings = [taken(1, "a\t\n\t\n\t1", 0, 0)]
  expect read(write(readings), june(1)) == Contents { readings, left_out: [] }
}

test "a sheet may have strikes, semicolons, and its columns in any order" {
  text = "Strike;Dip;Rock;Outcrop;Date\n300;34,6;shale;Crag;2026-06-02\n"
  expect read(text, june(9))
    == Contents { readings: [taken(2, "Crag", 35, 30)], left_out: ["Rock"] }
}

test "a bad sheet is refused, with the line that's wrong" {
  start = "date,outcrop,dip,dip_direction\n2026-06-01,Crag,30,100\n"
  expect read("{start}2026-06-01,Crag,100,30", june(9)) fails Unreadable {
    message: "Line 3: Dip is from 0° (flat) to 90° (vertical).",
  }

  expect read(each("", "name,age\nAda,36", "{start}\"Crag"), june(9)) fails Unreadable { .. }
}

type Few = Int where 1 <= it <= 3

test "an export gives an empty area every position" (lines: List<(Text, Few, Position?)>) {
  var readings = List<Reading>(), positions = Positions()
  for (name, times, given) in lines {
    line = taken(1, unicode.trim("{name}1"), 30, 100)
    readings.extend(List.filled(times, line))
    if given is some(at) { positions[line.outcrop_key()] = at }
  }

  placing = placing_of(Positions(), read(write(readings, positions: positions), june(1)).fixes)
  expect placing == Placing { placed: positions, elsewhere: Set() }
}

test "a comma in a position marks thousands, unless the file has semicolons" {
  (text, easting) = each(
    ("date,outcrop,dip,strike,Easting,NORTHING\n2026-06-01,A,30,10,\"123,456\",-7", 123_456),
    ("date;outcrop;dip;strike;easting;northing\n2026-06-01;A;30;10;123,456;-7", 123),
  )
  expect read(text, june(1)).fixes
    == [Fix { key: "a", position: Position { easting, northing: -7 } }]
  expect read(text, june(1)).left_out == []
}

test "half a position is a bad line, and latitude and longitude aren't read" {
  expect read("date,outcrop,dip,strike,easting\n2026-06-01,A,30,10,5", june(1)) fails Unreadable {
    message: "Line 2: Give the northing too, or leave both blank.",
  }

  found = read("date,outcrop,dip,strike,latitude,longitude\n2026-06-01,A,30,10,56.8,-5.1", june(1))
  expect found.fixes == [] and found.left_out == ["latitude", "longitude"]
}

// The easting that's read from a file of one line.
fn easting_in(separator: Str, easting: Str) -> Int {
  text = "date|outcrop|dip|strike|easting|northing\n2026-06-01|A|30|10|\"{easting}\"|0"
  read(text.replace("|", separator), june(1)).fixes[0].position.easting
}

test "with semicolons, a point that could be marking thousands is a bad line" {
  expect easting_in(
    ";",
    each("1.100", "-1.100", "+12.000", " −999.999 ", "1.100,5"),
  ) fails Unreadable { .. }
  expect easting_in(";", "-1.100") fails Unreadable {
    message: "Line 2: The easting's point could be marking thousands. Write -1100 if it is, or -1,100 if it's a decimal mark.",
  }
}

test easting_in {
  ";", "1100.5"     => 1101
  ";", "512345.678" => 512_346
  ";", "1100.500"   => 1101
  ";", "0.125"      => 0
  ";", "-01.125"    => -1
  ";", ".125"       => 0
  ";", "1.10"       => 1
  ";", "1.1000"     => 1
  ";", "1.1e2"      => 110
  ";", "123,456"    => 123
  ",", "1.100"      => 1
  "\t", "1.100"     => 1
}

type Digits = Int where 0 <= it <= 9_999_999
type Decimals = Int where 0 <= it <= 4

// The marks are for thousands and for decimals, as some country writes them.
test "however a distance is written, it's read as it was meant or refused" (
  digits: Digits,
  decimals: Decimals,
  is_negative: Bool,
) {
  for (thousands, decimal) in [
    ("", "."), ("", ","), (",", "."), (".", ","), (" ", ","), ("'", "."),
  ] {
    for metres in [digits, digits / 100, digits / 10_000] {
      fraction = if decimals == 0 { "" } else { decimal + "2".repeat(decimals) }
      written = "{if is_negative { "-" } else { "" }}{metres.with_commas().replace(",", thousands)}{fraction}"
      is_one_group = 1000 <= metres <= 999_999 and decimals == 0
      has_group_of_decimals = 1 <= metres <= 999 and decimals == 3

      for separator in [",", "\t", ";"] {
        // These could be meant either way, and README.md says which way they're taken.
        is_ambiguous = if separator == ";" {
          is_one_group and thousands == ","
        } else {
          (is_one_group and thousands == ".") or (has_group_of_decimals and decimal == ",")
        }

        if is_ambiguous { continue }
        easting = some(easting_in(separator, written)) catch _ { none }
        if easting is some(found) {
          expect (written, found) == (written, if is_negative { -metres } else { metres })
        } else {
          expect thousands != "" or (separator == ";" and has_group_of_decimals and decimal == ".")
        }
      }
    }
  }
}
