// Two made-up areas, so that the first visit has something to explore.
import time { Date }
import ../rules/sheet { Contents }

pub table Example | title: Str {
  kestrel_ridge   | "Kestrel Ridge"
  north_quarry    | "North Quarry"
}

const kestrel_ridge: Str = embed "kestrel_ridge.csv"
const north_quarry: Str = embed "north_quarry.csv"

pub fn Example.contents(self) -> Contents {
  text = match self {
    :kestrel_ridge => kestrel_ridge
    :north_quarry => north_quarry
  }

  end_of_season = Date { year: 2026, month: 6, day: 30 }
  sheet.read(text, end_of_season) catch _ { panic("an example can't be read") }
}
