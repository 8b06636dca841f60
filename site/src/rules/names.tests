// One mark of a name, whichever way it's typed. A digit may have a gap before it.
type Mark = letter | apostrophe | digit(value: Bit, has_gap: Bool) | wide_digit(has_gap: Bool)
type Bit = Int where 0 <= it <= 1
type Way = Int where 0 <= it <= 2
type Name = List<(Mark, Way)> where it.size <= 5

fn spelled(name: Name) -> Text {
  var text = ""
  for (mark, way) in name {
    gap = [" ", "  ", "\u{200b}\u{a0}\u{ad}"][way]
    no_gap = ["", "\u{200b}", ""][way]
    text.add(match mark {
      :letter => ["l", " L", "L "][way]
      :apostrophe => ["'", " ‘", "’ "][way]
      :digit(value, has_gap) => "{if has_gap { gap } else { no_gap }}{value}"
      :wide_digit(has_gap) => "{if has_gap { gap } else { no_gap }}７"
    })
  }

  text
}

// Its marks, with only the gaps that are between two digits.
fn meant(name: Name) -> List<Mark> {
  List.filled_by(name.size, i => {
    follows_digit = i > 0 and name[i - 1].0 is :digit(_, _) | :wide_digit(_)
    match name[i].0 {
      :digit(value, has_gap) => :digit(value, has_gap and follows_digit)
      :wide_digit(has_gap) => :wide_digit(has_gap and follows_digit)
      other => other
    }
  })
}

// The second name is the first retyped, with some of its gaps opened or closed.
test "two names are one outcrop just when their marks, and the gaps between digits, are the same" (
  name: Name,
  changes: [(Way, Bool); 5],
) {
  other: Name = List.filled_by(name.size, i => {
    (way, is_flipped) = changes[i]
    mark = match name[i].0 {
      :digit(value, has_gap) => Mark.digit(value, has_gap != is_flipped)
      :wide_digit(has_gap) => Mark.wide_digit(has_gap != is_flipped)
      :apostrophe if is_flipped => Mark.letter
      same => same
    }

    (mark, way)
  })

  expect (key_of(spelled(name)) == key_of(spelled(other))) == (meant(name) == meant(other))
}
