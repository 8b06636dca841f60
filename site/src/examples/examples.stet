// Two made-up areas, so that the first visit has something to explore.
import time { Date }
import ../rules/reading { Reading }
import ../rules/sheet

pub table Example | title: Str {
  kestrel_ridge   | "Kestrel Ridge"
  north_quarry    | "North Quarry"
}

const kestrel_ridge: Str = embed "kestrel_ridge.csv"
const north_quarry: Str = embed "north_quarry.csv"

pub fn Example.readings(self) -> List<Reading> {
  text = match self {
    :kestrel_ridge => kestrel_ridge
    :north_quarry => north_quarry
  }

  end_of_season = Date { year: 2026, month: 6, day: 30 }
  sheet.read(text, end_of_season).readings catch _ { panic("an example can't be read") }
}
