import ./helpers { taken }

test "an outcrop is the same however its name is typed, and keeps its first spelling" {
  found = by_outcrop([
    taken(1, "Gully 2", 10, 0),
    taken(1, "Gully 3", 20, 0),
    taken(2, " gully  2 ", 30, 0),
    taken(2, "GULLY2", 40, 0),
  ]).values()
  expect found.map(outcrop => outcrop.name) == ["Gully 2", "Gully 3"]
  expect found[0].layers.map(it => it.dip) == [10, 30, 40]
}

// A name that's pasted can have a no-break space, and one typed in Japanese a wide one.
test "a space of any kind doesn't give an outcrop a second vote" {
  space = each("\t", "\u{a0}", "\u{2009}", "\u{202f}", "\u{3000}")
  expect by_outcrop([taken(1, "Gully 2", 10, 0), taken(2, "Gully{space}2", 30, 0)]).size == 1
}

// These come along when a name is copied from a message, a web page or a PDF.
test "nor does a character that can't be seen" {
  hidden = each("\u{200b}", "\u{200e}", "\u{2060}", "\u{ad}", "\u{feff}")
  other = each("{hidden}Gully 2", "Gul{hidden}ly 2", "Gully 2{hidden}")
  expect by_outcrop([taken(1, "Gully 2", 10, 0), taken(2, other, 30, 0)]).size == 1
}

test "names that differ in anything else are different outcrops" {
  other = each("Gully 1", "Gully 2a", "Gully 2.", "Gully-2", "Gülly 2", "2 Gully")
  expect by_outcrop([taken(1, "Gully 2", 10, 0), taken(2, other, 30, 0)]).size == 2
}
