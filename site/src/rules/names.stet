// Which names are the same. A name is text, as she typed it and as it's shown.
import json { Json }
import unicode

// What an outcrop is known by, however its name is spelled. It's never shown, and it's saved with
// the outcrop's position, so a change to `plain_form_of` has to bring the saved ones along.
pub type OutcropKey = distinct Text
OutcropKey is Json

pub fn key_of(outcrop_name: Str) -> OutcropKey { OutcropKey(plain_form_of(outcrop_name)) }

pub fn are_same(one: Str, other: Str) -> Bool { plain_form_of(one) == plain_form_of(other) }

// Whether it has only spaces and characters that can't be seen.
pub fn is_blank(name: Str) -> Bool { plain_form_of(name).is_empty() }

// Names that differ only in case, spacing, the kind of apostrophe or characters that can't be seen
// are the same. Otherwise a slip in typing or pasting would give an outcrop a second vote. But a
// gap between two digits counts, since "L 1 12" isn't "L 11 2".
fn plain_form_of(name: Str) -> Text {
  var plain = "", follows_digit = false, follows_gap = false
  for letter in unicode.name_key(name).chars {
    if letter.is_space() {
      follows_gap = true
    } else if not unicode.is_default_ignorable(letter) {
      is_digit = unicode.is_digit(letter)
      if follows_digit and follows_gap and is_digit { plain.push(' ') }
      plain.push_char(if letter is '‘' | '’' { '\'' } else { letter })
      (follows_digit, follows_gap) = (is_digit, false)
    }
  }

  plain
}
