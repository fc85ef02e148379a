import unicode
import ./helpers { kitchen_of, ratio }

const pantry = """
  units
    1 kg = 1000 g
  ingredient beef
    price 60 per 2 kg
    yield 75%
  ingredient water
    price 0 per l
  ingredient air
    price 0 per l
  """

fn costing_of(recipes: Str) -> Costing { of(kitchen_of("{pantry}\n{recipes}")) }

fn first_breakdown(recipes: Str) -> Breakdown {
  :costed(found) = costing_of(recipes).recipes[0].outcome else panic("expected a cost")
  found
}

test "a portion's cost is the same however its size is given" {
  size =
    each("serves 4", "makes 4 portions", "makes 1 kg\nserves 4", "makes 1 kg\n1 portion = 250 g")
  beef = Purchase {
    ingredient: "beef",
    bought: Amount { count: ratio(1, 3), unit: "kg" },
    cost: ratio(10),
  }

  expect first_breakdown("recipe roast\n{size}\n1000 g beef")
    == Breakdown { basis: :one_portion, purchases: [beef], total: ratio(10) }
}

test "a recipe without portions is costed by the batch" {
  found = first_breakdown("recipe stock\nmakes 5 l\n3 kg beef")
  expect found.basis == :batch(Amount { count: ratio(5), unit: "l" }) and found.total == ratio(120)
}

test "the dearest purchase comes first, then by name, and free ones are listed too" {
  found = first_breakdown("recipe broth\nserves 1\n1 l water\n1 g beef\n1 l air")
  expect found.purchases.map(purchase => purchase.ingredient) == ["beef", "air", "water"]
}

test "a portion that can't be converted stops only that recipe" {
  found = costing_of(
    "recipe sauce\nmakes 1 l\n1 portion = 50 g\n3 kg beef\nrecipe dish\nserves 1\n1/2 l sauce"
  )
  expect found.problems.map(problem => problem.cause) == [:no_conversion("sauce", "portion", "l")]
  expect found.recipes[0].outcome == :refused([0])
  expect found.recipes[1].outcome is :costed(dish) and dish.total == ratio(60)
}

test "a portion that can't be converted is reported beside other problems" {
  expect costing_of("recipe sauce\nmakes 1 l\n1 portion = 50 g\n1 g salt").recipes[0].outcome
    == :refused([0, 1])
}

test "a portion that's sized through another unit is reported too, if it can't be converted" {
  found = costing_of("""
    units
      1 serving = 1 portion
    recipe sauce
      makes 1 l
      1 serving = 50 g
      3 kg beef
    recipe stock
      makes 1 l
      3 kg beef
    """)
  expect found.problems.map(problem => problem.cause) == [:no_conversion("sauce", "portion", "l")]
  expect found.recipes[0].outcome == :refused([0])
  expect found.recipes[1].outcome is :costed(stock) and stock.basis is :batch(_)
}

// ## A line that's written wrongly

const larder = """
  ingredient egg
    price 3 per 12 each
  ingredient Radish
    price 1 per 10 each
  ingredient crêpes
    price 4 per 8 each
  ingredient peaches
    price 2 per 3 each
  recipe meatballs
    makes 20 each
    600 g beef
  """

table Food | name_in_larder: Str | one: Str       | many: Str {
  egg      | "egg"               | "egg"          | "eggs"
  radish   | "Radish"            | "radish"       | "radishes"
  crepe    | "crêpes"            | "cre\u{302}pe" | "crêpes"
  meatball | "meatballs"         | "meatball"     | "meatballs"
  peach    | "peaches"           | "peach"        | "peaches"
}

table Count | text: Str {
  whole     | "2"
  decimal   | "0.5"
  fraction  | "3/4"
  mixed     | "1 1/2"
}

table HeadingWord  | text: Str {
  ingredient       | "ingredient"
  recipe           | "recipe"
  capitalized      | "Ingredient"
  indented_capital | "\tRECIPE"
}

data Helping { count: Count, food: Food }

fn Helping.line(self) -> Text { "{@count.text} each {@food.name_in_larder}" }

// Returns a dish's cost, or none if it or the whole run is refused.
fn cost_of_dish(lines: [Text]) -> Fraction? {
  text = "recipe dish\nserves 4\n1 kg beef\n{lines.join("\n")}\n{pantry}\n{larder}"
  known = kitchen_of(text) catch _ { return none }
  if of(known).recipes[0].outcome is :costed(found) { found.total } else { none }
}

fn expect_no_cheaper(above: [Helping], meant: Helping, written: Str, below: [Helping]) {
  (before, after) = (above.map(each => each.line()), below.map(each => each.line()))
  true_cost = cost_of_dish(before + [meant.line()] + after) else panic("the dish is sound")
  cost = cost_of_dish(before + [written] + after)
  expect cost is none or cost == true_cost
}

test "a heading's word before any line doesn't make a dish cheaper" (
  above: List<Helping>,
  meant: Helping,
  below: List<Helping>,
  word: HeadingWord,
) {
  expect_no_cheaper(above, meant, "{word.text} {meant.line()}", below)
}

test "writing any line with its weight doesn't make a dish cheaper" (
  above: List<Helping>,
  meant: Helping,
  below: List<Helping>,
  is_plural: Bool,
  is_in_capitals: Bool,
  is_weight_first: Bool,
) {
  word = if is_plural { meant.food.many } else { meant.food.one }
  amount = "{meant.count.text} {if is_in_capitals { unicode.upper(word) } else { word }}"
  written = if is_weight_first { "100 g = {amount}" } else { "{amount} = 100 g" }
  expect_no_cheaper(above, meant, written, below)
}
