// Ingredients that are ordered by amount, and not in whole packs.
import server/scenarios
import ./runs { complete, partial, run_on, stopped }

const cheese_menu = """
  recipe soup
    serves 8
    320 g gruyère
    2 kg shallot
    100 g butter
  recipe tart
    serves 6
    600 g shallot
    125 g butter
  """

test "what's sold loose is ordered by amount" with scenarios {
  plan = "12 portion soup\n"
  report = """
    Prep
      soup: 12 portion (1.5 x the recipe)

    Order
      gruyère: 0.51 kg = 12.24 (short by 0.5053 kg)
      shallot: 3.75 kg = 4.69 (short by 3.75 kg)
      butter: 1 x 250 g = 2.45 (short by 150 g)

    Order total: 19.38
    Food cost: 18.28

    """

  expect run_on(cheese_menu, plan) == complete(report)
}

test "an exact plan orders the same amount" with scenarios {
  plan = "12 portion soup\n"
  report = """
    Prep
      soup: 12 portion (3/2 x the recipe)

    Order
      gruyère: 51/100 kg = 306/25 (short by 48/95 kg)
      shallot: 15/4 kg = 75/16 (short by 15/4 kg)
      butter: 1 x 250 g = 49/20 (short by 150 g)

    Order total: 7751/400
    Food cost: 138957/7600

    """

  expect run_on(cheese_menu, plan, arguments: "--exact p.txt r.txt") == complete(report)
}

test "a loose row ties with a packed one by name" with scenarios {
  plan =
    "24 portion soup\n12 portion tart\nhave 5082 g shallot\nhave 2 kg gruyère\nhave 100 g butter\n"
  report = """
    Prep
      soup: 24 portion (3 x the recipe)
      tart: 12 portion (2 x the recipe)

    Order
      butter: 2 x 250 g = 4.90 (short by 450 g)
      shallot: 3.92 kg = 4.90 (short by 3.918 kg)

    Order total: 9.80
    Food cost: 40.89

    """

  expect run_on(cheese_menu, plan) == complete(report)
}

test "a loose ingredient's lines add up before they're rounded" with scenarios {
  plan = "10/3 g chives\n40/3 g chives\n16 kg shallot\n"
  report = """
    Prep
      nothing

    Order
      shallot: 20 kg = 25.00 (short by 20 kg)
      chives: 16.67 g = 0.25 (short by 16.6667 g)

    Order total: 25.25
    Food cost: 25.25

    """

  expect run_on(cheese_menu, plan) == complete(report)
}

test "a loose ingredient with no price is left out" with scenarios {
  plan = "6 portion tart\n20 g truffle\n"
  report = """
    Left out
      truffle: NO COST, see problem 1

    Prep
      tart: 6 portion (1 x the recipe)

    Order
      butter: 1 x 250 g = 2.45 (short by 125 g)
      shallot: 0.75 kg = 0.94 (short by 0.75 kg)

    Order total: at least 3.39
    Food cost: NO COST

    Problems
      1. no price for "truffle" (plan.txt:2)

    """

  expect run_on(cheese_menu, plan) == partial(report, "left out 1 of 2 wanted lines")
}

test "sold loose is a mistake under a recipe" with scenarios {
  recipes = """
    recipe tart
      serves 6
      600 g shallot
      125 g butter
    recipe fondue
      serves 4
      800 g gruyère
      sold loose
    """
  report = """
    tart: 0.36 per portion
      butter   20.8333  g   0.2042
      shallot    0.125  kg  0.1563

    fondue: NO COST, see problem 1

    Problems
      1. this line doesn't belong under a recipe (r.txt:8)

    """

  expect run_on(recipes) == partial(report, "no cost for 1 of 2 recipes")
}

test "sold loose stops the run if it's said twice, or under units" with scenarios {
  plan: Str? = each(some("1 kg beef\n"), none)
  stew = "recipe stew\n  serves 4\n  1 kg beef\n"
  twice = "ingredient beef\n  sold loose\n  price 18 per kg\n  sold loose\n"
  expect run_on(stew, plan, prices: twice)
    == stopped("nothing was costed", ["p.txt:4: this is a second sold loose line"])

  under_units = "units\n  1 kg = 1000 g\n  sold loose\ningredient beef\n  price 18 per kg\n"
  expect run_on(stew, plan, prices: under_units)
    == stopped("nothing was costed", ["p.txt:3: this line doesn't belong under units"])
}
