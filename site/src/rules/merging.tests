import ./helpers { taken }

test "only what's new is taken from a sheet, though a real repeat is kept" {
  (first, second) = (taken(1, "Crag", 30, 100), taken(2, "Crag", 30, 100))
  expect not_yet_in([first], [first, first, second]) == [first, second]
  expect not_yet_in([first], [Reading { ..first, outcrop: "CRAG", note: "Shale" }]) == []
}

test "a vertical layer is already in the book, whichever side the sheet has it from" {
  expect not_yet_in([taken(1, "Wall", 90, 45)], [taken(1, "Wall", 90, 225)]) == []
}

test "a reading is new if its day, outcrop, dip or direction is" {
  other = each(
    taken(2, "Crag", 30, 100),
    taken(1, "Ford", 30, 100),
    taken(1, "Crag", 31, 100),
    taken(1, "Crag", 30, 280),
  )
  expect not_yet_in([taken(1, "Crag", 30, 100)], [other]) == [other]
}

type Few = Int where 1 <= it <= 3

// There are so few dips and notes that most readings have a twin.
test "a backup brings back just what has been deleted since" (lines: List<(Few, Few, Bool)>) {
  var backup = List<Reading>(), kept = List<Reading>(), deleted = List<Reading>()
  for (dip, note, is_deleted) in lines {
    line = Reading { ..taken(1, "Crag", dip, 100), note: "Note {note}" }
    backup.push(line)
    if is_deleted { deleted.push(line) } else { kept.push(line) }
  }

  restored = not_yet_in(kept, backup).sorted_by(it => (it.layer.dip, it.note))
  expect restored == deleted.sorted_by(it => (it.layer.dip, it.note))
}
