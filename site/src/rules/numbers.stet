// Reads an angle or a distance, as people in different countries write them.
import unicode
import ./position { Metres }
import ./vector { whole }

// Reads an angle such as "035", "35°" or "34,6", to the nearest degree.
pub fn degrees(typed: Str, most: F64) -> Int? {
  text = typed.trim().replace(",", ".")
  number = try (text.strip_suffix("°") else text[..]).to_float()
  if 0.0 <= number <= most { whole(number) } else { none }
}

// What a comma can be, where a distance was written.
pub type Commas = decimal_only | decimal_or_thousands

// Why a distance can't be read. A point that's in doubt comes with both ways to write it clearly.
pub type Refusal =
  | point_before_comma
  | point_in_doubt(as_thousands: Text, as_decimal: Text)
  | not_a_distance

// Reads a distance such as "-350", "1200,4" or "6,200,000", to the nearest metre.
pub fn metres(typed: Str, commas: Commas) -> Metres fails Refusal {
  number = unicode.trim(typed).replace("−", "-")
  plain = match (punctuation_of(number), commas) {
    (:point_before_comma, _) => fail Refusal.point_before_comma
    (:point_before_three, :decimal_only) =>
      fail Refusal.point_in_doubt(number.replace(".", ""), number.replace(".", ","))
    (:commas_in_threes, :decimal_or_thousands) => number.replace(",", "")
    else => number.replace(",", ".")
  }

  nearest(plain) else fail Refusal.not_a_distance
}

// The first three are as in "1.100,5", "1.100" and "6,200,000".
type Punctuation = point_before_comma | point_before_three | commas_in_threes | other

fn punctuation_of(number: Str) -> Punctuation {
  (before_point, after_point) = number.cut('.')
  if after_point is some(decimals) {
    if decimals.has(',') { return :point_before_comma }
    if could_be_thousands(before_point, decimals) { return :point_before_three }
  }

  if is_grouped_in_threes(before_point) { :commas_in_threes } else { :other }
}

fn could_be_thousands(signed: Str, group: Str) -> Bool {
  leading = signed.strip_prefix("-") else signed.strip_prefix("+") else signed
  leading.size <= 3
    and group.size == 3
    and not leading.starts_with("0")
    and [leading, group].all(part => part.parse_digits(10) is not none)
}

fn is_grouped_in_threes(digits: Str) -> Bool {
  groups = digits.split(',').list()
  leading = groups[0].to_int() else return false
  leading is -999..=-1 | 1..=999 and groups[1..].all(group => group.size == 3)
}

fn nearest(text: Str) -> Metres? { Metres.of(try (try text.to_float()).round().to_int()) }
