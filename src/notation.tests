import ./helpers { ratio }

fn amount(top: Int, bottom: Int, unit: Str) -> Amount { Amount { count: ratio(top, bottom), unit } }

test "headings" {
  expect parse_line("units") == :heading(:units)
  expect parse_line("ingredient  veal\tbones ") == :heading(:ingredient("veal bones"))
  expect parse_line("Recipe Crème brûlée") == :heading(:recipe("Crème brûlée"))
  expect parse_line(each("recipe", "ingredient # onion")) fails :missing_name
  expect parse_line(
    each("recipie soup", "units kg", "salt to taste", "-1 g salt")
  ) fails :unknown_line
}

test "comments" {
  expect parse_line(each("", " \t", "# a note", "  #note")) == :blank
  expect parse_line("1 kg flour # sifted") == :detail(:takes(amount(1, 1, "kg"), "flour"))
  expect parse_line("1 kg flour #2") == :detail(:takes(amount(1, 1, "kg"), "flour #2"))
}

test "prices" {
  expect parse_line("price 18.50 per 10 kg")
    == :detail(:price(Price { cost: ratio(37, 2), per: amount(10, 1, "kg") }))
  expect parse_line("price 0 per l")
    == :detail(:price(Price { cost: ratio(0), per: amount(1, 1, "l") }))
  expect parse_line(
    each("price 3", "price per kg", "price $3 per kg", "price -3 per kg")
  ) fails :bad_price
  expect parse_line(each("price 3 per", "price 3 per 10", "price 3 per 10kg")) fails :bad_amount
  expect parse_line("price 3 per 0 kg") fails :zero_amount
}

test "yields" {
  expect parse_line(each("yield 85%", "yield 85 %", "yield 0.85", "yield 17/20"))
    == :detail(:trim_yield(ratio(17, 20)))
  expect parse_line("yield 33 1/3%") == :detail(:trim_yield(ratio(1, 3)))
  expect parse_line("yield 100%") == :detail(:trim_yield(ratio(1)))
  expect parse_line(
    each("yield", "yield 0%", "yield 100.1%", "yield 85", "yield 85%%")
  ) fails :bad_yield
}

test "sold loose is just those two words, in any case" {
  expect parse_line(each("sold loose", " SOLD\tLoose ", "Sold loose # cut to order"))
    == :detail(:sold_loose)
  expect parse_line(each("sold", "loose", "sold whole", "sold loose only")) fails :unknown_line
  expect parse_plan_line("sold loose") fails :bad_plan_line
}

test "what a recipe makes" {
  expect parse_line("makes 2 1/2 l") == :detail(:makes(amount(5, 2, "l")))
  expect parse_line("makes 8 portions") == :detail(:makes(amount(8, 1, "portion")))
  expect parse_line("serves 8") == :detail(:serves(ratio(8)))
  expect parse_line(each("makes", "makes 8", "makes l", "makes 8 fl oz")) fails :bad_amount
  expect parse_line(each("serves", "serves 0", "serves 4-6", "serves 4 people")) fails :bad_serves
}

test "conversions and what a recipe takes" {
  expect parse_line("1 each = 150 g")
    == :detail(:conversion(Conversion { left: amount(1, 1, "each"), right: amount(150, 1, "g") }))
  expect parse_line("1 1/2 cup 00 flour") == :detail(:takes(amount(3, 2, "cup"), "00 flour"))
  expect parse_line(each("each = 150 g", "1 each =", "1 a = 2 b = 3 c")) fails :bad_amount
  expect parse_line(each("2 eggs", "2")) fails :bad_use
  expect parse_line(each("500g plain flour", "1,5 kg flour", "2 400 g tin")) fails :bad_number
  expect parse_line("0 g salt") fails :zero_amount
}

test "a unit is the same however its accent was typed, but keeps its case" {
  expect parse_line(each("makes 2 Cuill\u{e8}re", "makes 2 Cuille\u{300}re"))
    == :detail(:makes(amount(2, 1, "Cuill\u{e8}re")))
}

test "a control character can't hide a line or reach the terminal" {
  expect parse_line(each("# note\r1 kg beef", "recipe \u{1b}[2J")) fails :control_character
}

test "any line is read or refused" (text: Text) {
  _ = parse_line(text) catch _ { return }
}

test "a plan's lines" {
  expect parse_plan_line(each("", " # Saturday")) == :blank
  expect parse_plan_line("40 portions onion  soup # early")
    == :wants(amount(40, 1, "portion"), "onion soup")
  expect parse_plan_line("Have 1 1/2 kg 00 flour #2") == :has(ratio(3, 2), "kg", "00 flour #2")
  expect parse_plan_line("have 0 portions soup") == :has(ratio(0), "portion", "soup")
}

test "a plan has no other kind of line" {
  expect parse_plan_line(
    each("", "have ") + each("units", "recipe soup", "serves 4", "2", "2 eggs", "2 eggs = 100 g")
  ) fails :bad_plan_line
  expect parse_plan_line(each("have", "have -1 kg salt", "have have 1 g salt")) fails :bad_plan_line
  expect parse_plan_line(each("", "have ") + each("3kg red onion", "1/0 l oil")) fails :bad_number
  expect parse_plan_line("0 kg onion") fails :zero_amount
  expect parse_plan_line("1 l stock # and\r2 l jus") fails :control_character
}

// What no unit begins with, and other characters that are next to them or like them.
const fraction_signs = "¼½¾⅐⅑⅒⅓⅔⅕⅖⅗⅘⅙⅚⅛⅜⅝⅞"
const other_signs = "»¿º⅏⅟Ⅰ²µ%g"

// Reads a plan's line if it's for soup. Returns the error, if there is one.
fn error_in(line: Str) -> LineError? {
  {
    if line.ends_with("soup") { _ = parse_plan_line(line) } else { _ = parse_line(line) }
  } catch error {
    return error
  }

  none
}

test "wherever a unit stands, it's refused just if it begins with a fraction sign" {
  line = each(
    "1 UNIT kg flour",
    "1 1/2 UNIT flour",
    "makes 1 UNIT",
    "price 3 per UNIT",
    "price 3 per 2 UNIT",
    "1 UNIT = 2 g",
    "2 g = 1 UNIT",
    "1 UNIT soup",
    "have 0 UNIT l soup",
  )
  sign = each("{fraction_signs}{other_signs}".char_list())
  unit = each("{sign}", "{sign}kg")
  expected: LineError? = if fraction_signs.contains("{sign}") { :bad_number } else { none }
  expect error_in(line.replace("UNIT", unit)) == expected
  expect error_in(line.replace("UNIT", "pan{unit}")) is none
}

test "a name may begin with a fraction sign" {
  name = "{each(fraction_signs.char_list())} chicken"
  expect parse_line("recipe {name}") == :heading(:recipe(name))
  expect parse_line("2 each {name}") == :detail(:takes(amount(2, 1, "each"), name))
  expect parse_plan_line("2 each {name}") == :wants(amount(2, 1, "each"), name)
}
