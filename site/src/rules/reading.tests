import ./helpers { taken }

test "an outcrop is the same however its name is typed, and keeps its first spelling" {
  found = by_outcrop([
    taken(1, "Gully 2", 10, 0),
    taken(1, "Gully 3", 20, 0),
    taken(2, " gully  2 ", 30, 0),
    taken(2, "GULLY2", 40, 0),
  ]).values()
  expect found.map(outcrop => outcrop.name) == ["Gully 2", "Gully 3"]
  expect found[0].layers.map(it => it.dip) == [10, 30, 40]
}

// A name that's pasted can have a no-break space, and one typed in Japanese a wide one.
test "a space of any kind doesn't give an outcrop a second vote" {
  space = each("\t", "\u{a0}", "\u{2009}", "\u{202f}", "\u{3000}")
  expect by_outcrop([taken(1, "Gully 2", 10, 0), taken(2, "Gully{space}2", 30, 0)]).size == 1
}

// These come along when a name is copied from a message, a web page or a PDF.
test "nor does a character that can't be seen" {
  hidden = each("\u{200b}", "\u{200e}", "\u{2060}", "\u{ad}", "\u{feff}")
  other = each("{hidden}Gully 2", "Gul{hidden}ly 2", "Gully 2{hidden}")
  expect by_outcrop([taken(1, "Gully 2", 10, 0), taken(2, other, 30, 0)]).size == 1
}

test "names that differ in anything else are different outcrops" {
  other = each("Gully 1", "Gully 2a", "Gully 2.", "Gully-2", "Gülly 2", "2 Gully")
  expect by_outcrop([taken(1, "Gully 2", 10, 0), taken(2, other, 30, 0)]).size == 2
}

// One mark of a name, whichever way it's typed. A digit may have a gap before it.
type Mark = letter | apostrophe | digit(value: Bit, has_gap: Bool) | wide_digit(has_gap: Bool)
type Bit = Int where 0 <= it <= 1
type Way = Int where 0 <= it <= 2
type Name = List<(Mark, Way)> where it.size <= 5

fn spelled(name: Name) -> Text {
  var text = ""
  for (mark, way) in name {
    gap = [" ", "  ", "\u{200b}\u{a0}\u{ad}"][way]
    no_gap = ["", "\u{200b}", ""][way]
    text.add(match mark {
      :letter => ["l", " L", "L "][way]
      :apostrophe => ["'", " ‘", "’ "][way]
      :digit(value, has_gap) => "{if has_gap { gap } else { no_gap }}{value}"
      :wide_digit(has_gap) => "{if has_gap { gap } else { no_gap }}７"
    })
  }

  text
}

// Its marks, with only the gaps that are between two digits.
fn meant(name: Name) -> List<Mark> {
  List.filled_by(name.size, i => {
    follows_digit = i > 0 and name[i - 1].0 is :digit(_, _) | :wide_digit(_)
    match name[i].0 {
      :digit(value, has_gap) => :digit(value, has_gap and follows_digit)
      :wide_digit(has_gap) => :wide_digit(has_gap and follows_digit)
      other => other
    }
  })
}

// The second name is the first retyped, with some of its gaps opened or closed.
test "two names are one outcrop just when their marks, and the gaps between digits, are the same" (
  name: Name,
  changes: [(Way, Bool); 5],
) {
  other: Name = List.filled_by(name.size, i => {
    (way, is_flipped) = changes[i]
    mark = match name[i].0 {
      :digit(value, has_gap) => Mark.digit(value, has_gap != is_flipped)
      :wide_digit(has_gap) => Mark.wide_digit(has_gap != is_flipped)
      :apostrophe if is_flipped => Mark.letter
      same => same
    }

    (mark, way)
  })

  expect (key_of(spelled(name)) == key_of(spelled(other))) == (meant(name) == meant(other))
}
