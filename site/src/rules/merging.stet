// Which of an import's readings an area doesn't have yet.
import ./reading { Reading }

// The incoming readings that aren't in the book yet, so that importing a file twice adds nothing.
// A reading can really be taken twice, so each one in the book accounts for only one in the file.
pub fn not_yet_in(book: [Reading], incoming: [Reading]) -> List<Reading> {
  // The book ends up with each reading as often as it or the file had it, whichever is more.
  claim every it: Reading {
    copies(book, it) + copies(result, it) == max(copies(book, it), copies(incoming, it))
  }

  // Nor does it get a second copy of a note that it has, in place of one that it lacks.
  claim every it: Reading, note: Text {
    noted(book, it, note) + noted(result, it, note)
      <= max(noted(book, it, note), noted(incoming, it, note))
  }

  claim every taken in result { incoming.has(taken) }

  // The notes of the book's readings that haven't been paired with one in the file.
  var unpaired = Map<Reading, List<Text>>()
  for i, known in book {
    invariant every it: Reading { notes_of(unpaired, it).size == copies(book[..i], it) }
    invariant every it: Reading, note: Text {
      notes_of(unpaired, it).count_of(note) == noted(book[..i], it, note)
    }

    unpaired.get_or_insert(essence(known), []).push(known.note)
  }

  // Twins differ only in their notes, so those with the same note are paired first.
  var others = List<Reading>()
  for i, arrival in incoming {
    invariant every it: Reading {
      notes_of(unpaired, it).size - copies(others, it)
        == copies(book, it) - copies(incoming[..i], it)
    }

    invariant every it: Reading, note: Text {
      notes_of(unpaired, it).count_of(note)
          == max(0, noted(book, it, note) - noted(incoming[..i], it, note))
        and noted(others, it, note)
          == max(0, noted(incoming[..i], it, note) - noted(book, it, note))
    }

    edit notes = unpaired.get_or_insert(essence(arrival), [])
    if notes.find(arrival.note) is some(at) { _ = notes.remove(at) } else { others.push(arrival) }
  }

  // The rest are paired whatever their notes, since a note may have been corrected.
  spec spare = unpaired
  var fresh = List<Reading>()
  for i, arrival in others {
    invariant every it: Reading {
      notes_of(unpaired, it).size == max(0, notes_of(spare, it).size - copies(others[..i], it))
        and copies(fresh, it) == max(0, copies(others[..i], it) - notes_of(spare, it).size)
    }

    invariant every it: Reading, note: Text {
      noted(fresh, it, note) <= noted(others[..i], it, note)
    }

    if unpaired.get_or_insert(essence(arrival), []).pop() is none { fresh.push(arrival) }
  }

  fresh
}

fn essence(taken: Reading) -> Reading {
  Reading { ..taken, outcrop: Text(taken.outcrop_key()), layer: taken.layer.standard(), note: "" }
}

spec fn copies(readings: [Reading], of: Reading) -> Int { readings.count(it => essence(it) == of) }

spec fn noted(readings: [Reading], of: Reading, note: Text) -> Int {
  readings.count(it => essence(it) == of and it.note == note)
}

spec fn notes_of(notes: Map<Reading, List<Text>>, of: Reading) -> [Text] {
  if notes.get(of) is some(found) { found } else { [] }
}
