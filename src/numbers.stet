// Numbers as a chef writes and reads them.
import big { Nat }
import system
import ./fraction { Fraction }

fn parse_digits(text: Str) -> Nat? { Nat.parse_decimal(text, system.no_limit) }

fn power_of_ten(exponent: Size) -> Nat { Nat.from_u64(10).pow(exponent) }

// Reads "12", "0.75", "3/4" or "1 3/4", which is given as its words.
pub fn parse(words: [Str]) -> Fraction? {
  match words {
    [word] => if word.has('/') { parse_ratio(word) } else { parse_decimal(word) }
    [units, part] => {
      remainder = try parse_ratio(part)
      if not remainder.is_less_than(fraction.whole(1)) { return none }
      remainder.plus(try fraction.of(try parse_digits(units), power_of_ten(0)))
    }
    else => none
  }
}

fn parse_ratio(word: Str) -> Fraction? {
  (top, bottom) = word.cut('/')
  fraction.of(try parse_digits(top), try parse_digits(try bottom))
}

fn parse_decimal(word: Str) -> Fraction? {
  (units, after_point) = word.cut('.')
  if units.is_empty() or after_point == "" { return none }
  decimals = after_point else ""
  fraction.of(try parse_digits("{units}{decimals}"), power_of_ten(decimals.size))
}

pub type Places = Int where 1 <= it <= 9

// Rounds to the nearest decimal with that many places. Something that would round to zero is shown
// as in "<0.01", so that it doesn't look free.
pub fn rounded(value: Fraction, places: Places) -> Text {
  steps = value.nearest_steps(power_of_ten(places))
  if steps.is_zero() and not value.is_zero() { return "<{with_point("1", places)}" }
  with_point(steps.decimal(), places)
}

// The same, without zeros at the end of the decimals.
pub fn rounded_short(value: Fraction, places: Places) -> Text {
  text = rounded(value, places)
  var short = text[..]
  while short.strip_suffix("0") is some(shorter) { short = shorter }
  short.trim_suffix(".")
}

fn with_point(digits: Str, places: Places) -> Text {
  padded = digits.pad_start(places + 1, '0')
  point = padded.size - places
  "{padded[..point]}.{padded[point..]}"
}
