import ./helpers { kitchen_of, ratio }

fn listed(mistakes: [Mistake]) -> Text {
  mistakes.map(mistake => "{mistake.place.line}: {mistake.message}").join("\n")
}

// Returns what's said if the whole run stops.
fn mistakes_in(text: Str) -> Text {
  _ = kitchen_of(text) catch mistakes { return listed(mistakes.all) }
  ""
}

fn mistakes_in_recipes(text: Str) -> Text {
  listed(kitchen_of(text).recipes.flat_map(recipe => copy recipe.mistakes()))
}

fn first_method(text: Str) -> Method {
  :method(method) = kitchen_of(text).recipes[0].body else panic("expected no mistakes")
  method
}

fn one(unit: Str) -> Amount { Amount { count: ratio(1), unit } }

test "names are found whatever their case, and however an accent was typed" {
  kitchen = kitchen_of("ingredient Crème\nrecipe Soup\nserves 2")
  expect kitchen.find("CRE\u{300}ME") == :ingredient(0)
  expect kitchen.find("soup") == :recipe(0)
  expect kitchen.find("soups") is none
}

test "general conversions apply everywhere, and an ingredient's own only to it" {
  kitchen = kitchen_of("ingredient egg\n1 each = 50 g\ningredient leek\nunits\n1 kg = 1000 g")
  expect kitchen.ingredients[0].units.ratio(one("kg"), one("each")) == ratio(20)
  expect kitchen.ingredients[1].units.ratio(one("kg"), one("each")) is none
  expect kitchen.ingredients[1].units.ratio(one("kg"), one("g")) == ratio(1000)
}

test "serves says how many portions a batch is" {
  expect first_method("recipe soup\nserves 8").makes.exact_text() == "8 portion"
  soup = first_method("recipe soup\nserves 8\nmakes 2 l")
  expect soup.units.ratio(one(portion), soup.makes) == ratio(1, 8)
}

test "nothing may be said twice" {
  expect mistakes_in("ingredient stock\nrecipe Stock\nmakes 1 l")
    == "2: Stock is already defined at f:1"
  expect mistakes_in("recipe a\nserves 1\ningredient a") == "3: a is already defined at f:1"
  expect mistakes_in("ingredient a\nprice 1 per g\nprice 2 per g")
    == "3: this is a second price line"
  expect mistakes_in("ingredient a\nyield 1\nyield 1") == "3: this is a second yield line"
  expect mistakes_in_recipes("recipe a\nmakes 1 l\nmakes 2 l\nrecipe b\nserves 1\nserves 2")
    == "3: this is a second makes line\n6: this is a second serves line"
}

test "a line under the wrong heading isn't ignored" {
  expect mistakes_in("units\n1 g salt") == "2: this line doesn't belong under units"
  expect mistakes_in("ingredient a\n1 g salt") == "2: this line doesn't belong under an ingredient"
  expect mistakes_in_recipes("recipe a\nserves 1\nyield 80%")
    == "3: this line doesn't belong under a recipe"
}

test "sold loose can stand anywhere under its ingredient, and marks no other" {
  lines = each("sold loose", "sold loose\nprice 1 per g", "price 1 per g\nsold loose\nyield 1")
  kitchen = kitchen_of("ingredient a\ningredient b\n{lines}\ningredient c")
  expect kitchen.ingredients.map(ingredient => ingredient.is_sold_loose) == [false, true, false]
}

test "sold loose is said once, and only under an ingredient" {
  expect mistakes_in("ingredient a\nsold loose\nyield 1\nSold Loose")
    == "4: this is a second sold loose line"
  expect mistakes_in("units\nsold loose") == "2: this line doesn't belong under units"
  expect mistakes_in("sold loose") == mistakes_in("yield 1")
  expect mistakes_in_recipes("recipe a\nsold loose")
    == "1: a needs a makes line or a serves line\n2: this line doesn't belong under a recipe"
}

test "a recipe has to say how much it makes" {
  expect mistakes_in_recipes("recipe a\n1 g salt") == "1: a needs a makes line or a serves line"
}

test "conversions that disagree are refused" {
  expect mistakes_in("units\n1 kg = 1000 g\n1 lb = 454 g\n1 kg = 2.2 lb")
    == "4: this contradicts other lines, by which 1 kg = 500/227 lb"
  expect mistakes_in("units\n1 case = 12 each\ningredient egg\n1 case = 180 each")
    == "4: this contradicts other lines, by which 1 case = 12 each"
  expect mistakes_in_recipes("recipe a\nmakes 2 l\nserves 6\n1 portion = 1/4 l")
    == "3: this contradicts other lines, by which 2 l = 8 portion"
}

test "all of a recipe's mistakes are listed, in the order of their lines" {
  recipe = "recipe a\n1 cup = 2 g\n1 cup = 3 g\nyield 1\n2 cup = 4 g\n1 cup = 5 g"
  others = """
    3: this contradicts other lines, by which 1 cup = 2 g
    4: this line doesn't belong under a recipe
    6: this contradicts other lines, by which 1 cup = 2 g
    """
  expect mistakes_in_recipes(recipe) == "1: a needs a makes line or a serves line\n{others}"
  expect mistakes_in_recipes("{recipe}\nserves 1") == others
  expect mistakes_in_recipes("{recipe}\n0 g salt") == "{others}\n7: an amount has to be more than 0"
}

test "a recipe with a mistake still takes its name" {
  expect mistakes_in("recipe a\nrecipe A\nserves 1")
    == "1: a needs a makes line or a serves line\n2: A is already defined at f:1"
}

test "a run that stops also lists the recipes' lines that can't be read" {
  (draft, unreadable) = ("recipe a\n0 g salt", "2: an amount has to be more than 0")
  expect mistakes_in("{draft}\nrecipe a\n0 g salt")
    == "{unreadable}\n3: a is already defined at f:1\n4: an amount has to be more than 0"
  expect mistakes_in("{draft}\ningredient b\nserves 1")
    == "{unreadable}\n4: this line doesn't belong under an ingredient"
  expect mistakes_in("{draft}\nunits\nserves 1")
    == "4: this line doesn't belong under units\n{unreadable}"
}

test "a conversion with a name for a unit is one mistake, and only under a recipe" {
  advice = "is a name, not a unit, so write it as in: 2 each egg"
  expect mistakes_in_recipes(
    "recipe a\nserves 1\n1 B = 2 eggs\n1 B = 3 eggs\nrecipe b\nserves 1\ningredient egg"
  ) == "3: \"B\" {advice}\n4: \"B\" {advice}"
  expect mistakes_in_recipes(
    "ingredient egg\n1 egg = 50 g\nrecipe a\nmakes 4 eggs\nserves 2\n4 egg egg"
  ) == ""
}

// Returns the numbers of the lines that are mistakes. These lines begin at 2.
fn refused_lines(lines: Str) -> List<Int> {
  text = "recipe a\n{lines.replace(", ", "\n")}\nunits\n1 kg = 1000 g\n1 plate = 2 portion"
  kitchen_of(text).recipes[0].mistakes().map(mistake => mistake.place.line)
}

test refused_lines {
  // A chain leads to what it makes, or to a portion.
  "1 tray = 6 bun, 50 g = 1 bun, makes 2 kg"          => []
  "makes 1 l, 1 bun = 50 g, 1 plate = 1 kg"           => []
  "makes 1 l, serves 4, 1 ladle = 1/2 portion"        => []
  "makes 1 kg, 1 kg = 1000 g"                         => []
  // None does.
  "makes 1 l, 1 bun = 50 g, 1 l = 4 cup, 1 t = 2 bun" => [3, 5]
  "serves 1, 1 kg = 1000 g"                           => [3]
  "serves 1, 1 bun = 1 bun"                           => [3]
  // That's only said if nothing else is wrong.
  "1 bun = 50 g"                                      => [1]
  "serves 1, 1 bun = 50 g, 1 bun = 60 g"              => [4]
  "serves 1, 1 bun = 50 g, yield 1"                   => [4]
  "serves 1, 1 bun = 50 g, salt"                      => [4]
}
