// Lines that could be read as something else, and so make a dish too cheap.
import server/scenarios
import ./runs { complete, partial, price_list, run_on, stopped }

// ## A line that reads as a heading

test "a recipe's line that begins with a heading's word stops the run" with scenarios {
  stew = "recipe stew\nserves 4\n500 g onion"
  expect run_on("{stew}\ningredient 2 kg beef\nrecipe bread\nserves 4\n1 kg flour")
    == stopped("nothing was costed", [
      "r.txt:4: 2 kg beef has no price. If this is a recipe's line, leave out \"ingredient\", as in: 2 each egg",
    ])

  expect run_on("{stew}\nrecipe 2 l stock\nrecipe stock\nmakes 4 l\n1 kg beef")
    == stopped("nothing was costed", [
      "r.txt:4: 2 l stock has no makes or serves line. If this is a recipe's line, leave out \"recipe\", as in: 2 each egg",
    ])
}

test "a name may begin with a digit, and a general unit may be like a name" with scenarios {
  recipes = """
    recipe dough
      makes 1 kg
      1 cup = 200 g
      1 portion = 1 cup
      1 kg 00 pizza flour
    recipe 12 oz ribeye
      serves 1
      340 g beef
    """
  prices = """
    {price_list}
    units
      1 cup = 250 ml
    ingredient 00 pizza flour
      price 2 per kg
    ingredient cups
      price 5 per 100 each
    """
  report = """
    dough: 0.40 per portion
      00 pizza flour  0.2  kg  0.4000

    12 oz ribeye: 5.95 per portion
      beef  0.425  kg  5.9500

    """
  expect run_on(recipes, prices: prices, arguments: each("p.txt r.txt", "r.txt p.txt"))
    == complete(report)
}

// ## A line that reads as a conversion

test "an ingredient that's written with its weight is a mistake in its recipe" with scenarios {
  recipes = """
    recipe pasta
      serves 2
      200 g flour
      2 eggs = 100 g
    recipe bread
      serves 4
      1 kg flour
    recipe lasagne
      serves 1
      1 portion pasta
      100 g beef
    """
  report = """
    pasta: NO COST, see problem 1

    bread: 0.30 per portion
      flour  0.25  kg  0.3000

    lasagne: NO COST, see problem 1

    Problems
      1. "eggs" is a name, not a unit, so write it as in: 2 each egg (r.txt:4)

    """
  expect run_on(recipes, arguments: each("p.txt r.txt", "r.txt p.txt"))
    == partial(report, "no cost for 2 of 3 recipes")
}

test "so is another recipe, but a recipe's own name may be its unit" with scenarios {
  recipes = """
    recipe beef plate
      serves 1
      50 g onion
      90 g = 3 Meatball
    recipe meatballs
      makes 600 g
      1 meatball = 30 g
      1 portion = 4 meatball
      800 g beef
    """
  report = """
    beef plate: NO COST, see problem 1

    meatballs: 2.80 per portion
      beef  0.2  kg  2.8000

    Problems
      1. "Meatball" is a name, not a unit, so write it as in: 2 each egg (r.txt:4)

    """
  expect run_on(recipes, arguments: each("p.txt r.txt", "r.txt p.txt"))
    == partial(report, "no cost for 1 of 2 recipes")
}

// ## A conversion that would be ignored

const big_steak = "recipe big steak\n  serves 1\n  1 each ribeye\n  1 each = 400 g\n"

const measures_nothing =
  "this conversion doesn't apply to the recipe's lines, and can't measure what it makes"

test "a conversion that can't measure what its recipe makes is a mistake there" with scenarios {
  recipes = """
    recipe steak dinner
      serves 1
      1 portion big steak
      2 each plum
    recipe dumplings
      makes 600 g
      1 each = 30 g
      1 portion = 4 each
      500 g flour
      2 each plum
    """
  report = """
    big steak: NO COST, see problem 1

    steak dinner: NO COST, see problem 1

    dumplings: 0.18 per portion
      flour   0.1  kg  0.1200
      plum   0.02  kg  0.0600

    Problems
      1. {measures_nothing} (r.txt:4)

    """

  expect run_on(big_steak + recipes) == partial(report, "no cost for 2 of 3 recipes")
}

test "a plan leaves that recipe out, but not one whose conversions lead to portions"
    with scenarios {
  recipes = """
    recipe batter
      1 bowl = 2 scoop
      1 scoop = 1 portion
      makes 2 l
      serves 8
      500 g flour
    recipe custard
      makes 1 l
      1 portion = 200 g
      10 each plum
    """
  report = """
    Left out
      big steak: NO COST, see problem 1

    Prep
      batter: 2 l (1 x the recipe)
      custard: 2 l (2 x the recipe)

    Order
      plum: 1 x 1 kg = 3.00 (short by 1 kg)
      flour: 1 x 1 kg = 1.20 (short by 0.5 kg)

    Order total: at least 4.20
    Food cost: NO COST

    Problems
      1. {measures_nothing} (r.txt:4)

    """

  expect run_on(big_steak + recipes, "10 portion big steak\n4 bowl batter\n2 l custard\n")
    == partial(report, "left out 1 of 3 wanted lines")
}

// ## A units heading that's laid out as one thing's own

test "units that's indented under an ingredient stops the run" with scenarios {
  prices = """
    units
      1 kg = 1000 g
      1 l = 1000 ml
      1 cup = 250 ml
    ingredient flour
      price 1.20 per kg
      units
        1 cup = 120 g
    ingredient milk
      price 1 per kg
    """

  expect run_on("recipe custard\n  serves 1\n  1 l milk\n", prices: prices)
    == stopped("nothing was costed", [
      "p.txt:7: this units heading is indented under flour, but would hold for everything. Leave it out, or don't indent it",
    ])
}

test "units may be indented as far as the heading above it, or at a file's top" with scenarios {
  prices = """
        ingredient flour
          price 1.20 per kg
          1 cup = 120 g
        units
          1 kg = 1000 g
    ingredient salt
    """
  recipes = "  units\n    1 cup = 16 tbsp\nrecipe flatbread\n  serves 1\n  32 tbsp flour\n"
  expect run_on(recipes, prices: prices)
    == complete("flatbread: 0.29 per portion\n  flour  0.24  kg  0.2880\n")
}

// ## A fraction sign that reads as a unit

const bad_number = "expected a number such as 12, 0.75, 3/4 or 1 3/4, with a space after it"

test "a fraction sign is no unit, though a name may begin with one" with scenarios {
  lines = each("serves 4\n  1 ½ kg flour", "serves 4\n  1½ kg flour", "1 kg flour\n  makes 1 ½")
  report = """
    bread: NO COST, see problem 1

    roast: 4.00 per portion
      ½ chicken  1  each  4.0000

    Problems
      1. {bad_number} (r.txt:3)

    """

  prices = "{price_list}ingredient ½ chicken\n  price 4 per each\n"
  recipes = "recipe bread\n  {lines}\nrecipe roast\n  serves 1\n  1 each ½ chicken\n"
  expect run_on(recipes, prices: prices) == partial(report, "no cost for 1 of 2 recipes")
}

test "a plan with a fraction sign in a unit's place can't be read" with scenarios {
  expect run_on("recipe bread\n  serves 4\n  1 kg flour\n", "8 portion bread\n2 ⅓ kg ribeye\n")
    == stopped("nothing was planned", ["plan.txt:2: {bad_number}"])
}

// ## What README.md warns of, since it can't be refused

test "a slash is a fraction, a point is a decimal point, and # may begin a comment" with scenarios {
  prices = """
    units
      1 kg = 1000 g
    ingredient flour #2
      price 0.804 per 4/5 kg
    ingredient salt
      price 0.02 per kg
    ingredient water
      price 0 per l
    """
  recipes = """
    recipe loaf
      serves 1
      1 kg flour #2
      1.500 g salt # 1
      #10 can beef
      1/2 l water
    """
  report = """
    loaf: 1.01 per portion
      flour #2       1  kg   1.0050
      salt      0.0015  kg  <0.0001
      water        0.5  l    0.0000

    """

  expect run_on(recipes, prices: prices) == complete(report)
}
