// Reads one line of a kitchen file or a plan. README.md describes the notation.
import unicode
import ./fraction { Fraction, Positive }
import ./numbers
import ./units { Amount, Conversion }

// The only unit that the program knows by name.
pub const portion = "portion"

// The part of an ingredient that's still usable after trimming.
pub type Yield = Fraction where not it.is_zero() and not fraction.whole(1).is_less_than(it)

pub data Price { cost: Fraction, per: Amount }

pub type Heading = units | ingredient(Text) | recipe(Text)

// A line that belongs to the heading above it.
pub type Detail =
  | conversion(Conversion)
  | price(Price)
  | trim_yield(Yield)
  | sold_loose
  | makes(Amount)
  | serves(Positive)
  | takes(amount: Amount, name: Text)

pub type Line = blank | heading(Heading) | detail(Detail)

// What's on the shelves isn't an Amount, since it may be 0.
pub type PlanLine =
  | blank
  | wants(amount: Amount, name: Text)
  | has(count: Fraction, unit: Text, name: Text)

pub table LineError | message: Str {
  control_character | "this line has a control character"
  unknown_line      | "expected units, ingredient, recipe, price, yield, makes, serves or a number"
  missing_name      | "expected a name after this heading"
  bad_number        | "expected a number such as 12, 0.75, 3/4 or 1 3/4, with a space after it"
  zero_amount       | "an amount has to be more than 0"
  bad_amount        | "expected a number and a one-word unit, as in: 2.5 kg"
  bad_price         | "expected a price, as in: price 18.50 per 10 kg"
  bad_yield         | "expected a yield above 0% and at most 100%, as in: yield 85%"
  bad_serves        | "expected a number of portions, as in: serves 8"
  bad_use           | "expected a number, a unit and a name, as in: 2 each egg"
  bad_plan_line     | "expected a line such as: 40 portion soup, or: have 3 kg onion"
}

pub fn parse_line(text: Str) -> Line {
  words = words_of(text)
  keyword = words.first() else return :blank
  rest = words[1..]
  match keyword.lower_ascii() {
    "units" if rest.is_empty() => :heading(:units)
    "ingredient" => :heading(:ingredient(parse_name(rest)))
    "recipe" => :heading(:recipe(parse_name(rest)))
    "price" => :detail(:price(parse_price(rest)))
    "yield" => :detail(:trim_yield(parse_yield(rest)))
    "sold" if rest is [word] and word.equals_no_case_ascii("loose") => :detail(:sold_loose)
    "makes" => :detail(:makes(parse_amount(rest)))
    "serves" => :detail(:serves(parse_serves(rest)))
    else => :detail(parse_conversion_or_use(words))
  }
}

// Reads "40 portion soup", or "have 3 kg onion".
pub fn parse_plan_line(text: Str) -> PlanLine {
  words = words_of(text)
  first = words.first() else return :blank
  is_on_shelves = first.equals_no_case_ascii("have")
  rest = if is_on_shelves { words[1..] } else { words[..] }
  unit_at = rest.find_where(word => not starts_with_digit(word)) else fail LineError.bad_plan_line
  if unit_at == 0 or unit_at == rest.size - 1 or rest.has("=") { fail LineError.bad_plan_line }

  (number, unit, name) = (rest[..unit_at], parse_unit(rest[unit_at]), rest[unit_at + 1..].join(" "))
  if is_on_shelves {
    return :has(numbers.parse(number) else fail LineError.bad_number, unit, name)
  }

  :wants(Amount { count: parse_count(number), unit }, name)
}

fn words_of(text: Str) -> List<Str> {
  // Comments are checked too, since a stray carriage return could hide a line inside one.
  for char in text.chars {
    if char.is_unsafe_to_print() and char != '\t' { fail LineError.control_character }
  }

  words_before_comment(text)
}

// The first word in lower case, which says what kind of line was meant, even if it can't be read.
pub fn keyword_of(text: Str) -> Text { (words_before_comment(text).first() else "").lower_ascii() }

// A tab, or a space of any kind, counts as one.
pub fn indent_of(text: Str) -> Int {
  (indent, _) = unicode.split_prefix_where(text, char => char.is_space())
  indent.char_count()
}

// After other words, a # begins a comment only if it stands alone, so "flour #2" is one name.
fn words_before_comment(text: Str) -> List<Str> {
  var words = unicode.words(text)
  if words.first() is some(first) and first.starts_with("#") { return [] }
  if words.find("#") is some(at) { words.truncate(at) }
  words
}

fn parse_name(words: [Str]) -> Text {
  if words.is_empty() { fail LineError.missing_name }
  words.join(" ")
}

pub fn starts_with_digit(word: Str) -> Bool { word.get(0) is some(byte) and byte.is_digit() }

fn parse_count(words: [Str]) -> Positive {
  number = numbers.parse(words) else fail LineError.bad_number
  Positive.of(number) else fail LineError.zero_amount
}

fn parse_amount(words: [Str]) -> Amount {
  unit = words.last() else fail LineError.bad_amount
  number = words[..words.size - 1]
  if number.is_empty() or starts_with_digit(unit) or not number.all(starts_with_digit) {
    fail LineError.bad_amount
  }

  Amount { count: parse_count(number), unit: parse_unit(unit) }
}

fn parse_unit(word: Str) -> Text {
  // In "1 ½ kg flour", the sign was meant as part of the number.
  if word.char_list().first() is some('¼'..='¾' | '⅐'..='⅞') { fail LineError.bad_number }

  // An accented letter can be typed as one character or two, which look the same.
  if word == "portions" { portion } else { unicode.nfc(word) }
}

// Reads "18.50 per 10 kg", or "1.85 per kg".
fn parse_price(words: [Str]) -> Price {
  at = words.find_where(word => word.equals_no_case_ascii("per")) else fail LineError.bad_price
  cost = numbers.parse(words[..at]) else fail LineError.bad_price
  per = match words[at + 1..] {
    [unit] => parse_amount(["1", unit])
    else => parse_amount(words[at + 1..])
  }

  Price { cost, per }
}

// Reads "85%", "0.85" or "17/20".
fn parse_yield(words: [Str]) -> Yield {
  text = words.join(" ")
  scale: Positive = fraction.whole(if text.ends_with("%") { 100 } else { 1 })
  number = numbers.parse(text.trim_suffix("%").words().list()) else fail LineError.bad_yield
  Yield.of(number.over(scale)) else fail LineError.bad_yield
}

fn parse_serves(words: [Str]) -> Positive {
  parse_count(words) catch _ { fail LineError.bad_serves }
}

// Reads "1 each = 150 g", or "1 1/2 kg veal bones".
fn parse_conversion_or_use(words: [Str]) -> Detail {
  if words.find("=") is some(at) {
    return :conversion(Conversion {
      left: parse_amount(words[..at]),
      right: parse_amount(words[at + 1..]),
    })
  }

  unit_at = words.find_where(word => not starts_with_digit(word)) else fail LineError.bad_use
  if unit_at == 0 { fail LineError.unknown_line }
  amount = parse_amount(words[..unit_at + 1])
  name = words[unit_at + 1..]
  if name.is_empty() { fail LineError.bad_use }
  :takes(amount, name.join(" "))
}
