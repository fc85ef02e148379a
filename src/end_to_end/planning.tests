// What --plan says to prep and order.
import server/scenarios
import ./runs { complete, partial, run_on, stopped }

const bistro = """
  recipe soup
    serves 8
    2 kg leek
    2 l stock
    100 g butter
  recipe tart
    serves 6
    600 g leek
    125 g butter
  recipe stock
    makes 10 l
    5 kg veal
    4 each leek
  recipe salad
    serves 1
    1 each leek
  """

const two_stocks = """
  recipe brown
    makes 10 l
    5 kg veal
    2 l white
  recipe white
    makes 4 l
    1 kg leek
    1 l brown
  """

const troubled = """
  recipe draft
    1 kg leek
  recipe paella
    serves 4
    1 kg leek
    1 g saffron
  recipe glaze
    makes 1 l
    1 kg veal
    1 l glaze
  recipe tart
    serves 6
    600 g leek
    125 g butter
  """

// ## The prep list and the order

test "a plan gives a prep list and an order" with scenarios {
  plan = "40 portions soup\n12 portion tart\n"
  report = """
    Prep
      tart: 12 portion (2 x the recipe)
      stock: 10 l (1 x the recipe)
      soup: 40 portion (5 x the recipe)

    Order
      leek: 2 x 10 kg = 25.00 (short by 14.75 kg)
      veal: 1 x 5 kg = 9.00 (short by 5 kg)
      butter: 3 x 250 g = 7.35 (short by 750 g)

    Order total: 41.35
    Food cost: 34.79

    """

  expect run_on(bistro, plan) == complete(report)
}

test "a plan's lines add up, and the shelves come off" with scenarios {
  plan = """
    # Saturday
    30 portion soup
    10 portion SOUP
    500 g butter  # for the tables

    have 4000 ml stock
    have 2 kg leek
    have 20 each leek
    have 0 kg veal
    have 1 kg butter
    """

  report = """
    Prep
      stock: 6 l (0.6 x the recipe)
      soup: 40 portion (5 x the recipe)

    Order
      leek: 1 x 10 kg = 12.50 (short by 7.95 kg)
      veal: 1 x 5 kg = 9.00 (short by 3 kg)

    Order total: 21.50
    Food cost: 35.36

    """

  expect run_on(bistro, plan) == complete(report)
}

test "an exact plan for a stock that reuses itself" with scenarios {
  plan = "12 l master stock\nhave 2 l master stock\n"
  report = """
    Prep
      master stock: 100/9 l (10/9 x the recipe)

    Order
      veal: 2 x 5 kg = 18 (short by 20/3 kg)

    Order total: 18
    Food cost: 72/5

    """

  recipes = "recipe master stock\n  makes 10 l\n  6 kg veal\n  1 l master stock\n"
  expect run_on(recipes, plan, arguments: "--exact p.txt r.txt") == complete(report)
}

test "the shelves cover some of a loop's member" with scenarios {
  plan = "20 l brown\n1 l white\nhave 3 l white\n"
  report = """
    Prep
      brown: 20.5263 l (2.0526 x the recipe)
      white: 2.1053 l (0.5263 x the recipe)

    Order
      veal: 3 x 5 kg = 27.00 (short by 10.2632 kg)
      leek: 1 x 10 kg = 12.50 (short by 0.6579 kg)

    Order total: 39.50
    Food cost: 21.24

    """

  expect run_on(two_stocks, plan) == complete(report)
}

test "the shelves cover all of a loop's member" with scenarios {
  plan = "20 l brown\n1 l white\nhave 50 l white\n"
  report = """
    Prep
      brown: 20 l (2 x the recipe)

    Order
      veal: 2 x 5 kg = 18.00 (short by 10 kg)

    Order total: 18.00
    Food cost: 21.24

    """

  expect run_on(two_stocks, plan) == complete(report)
}

test "a recipe waits for what it uses through one that needs no prep" with scenarios {
  plan = "2 portions pie\n2 l stock\nhave 5 l sauce\n"
  recipes = """
    recipe pie
      serves 4
      5 each egg
      1 l sauce
    recipe sauce
      makes 1 l
      2 l stock
    recipe stock
      makes 4 l
      3 kg bones
    """
  report = """
    Prep
      stock: 2 l (0.5 x the recipe)
      pie: 2 portion (0.5 x the recipe)

    Order
      bones: 2 x 1 kg = 4.00 (short by 1.5 kg)
      egg: 2.5 each = 0.75 (short by 2.5 each)

    Order total: 4.75
    Food cost: 5.25

    """

  expect run_on(recipes, plan) == complete(report)
}

// ## Lines that are left out

test "a plan needs nothing, and its problems stop no wanted line" with scenarios {
  plan = "12 portion tart\nhave 12 portion tart\nhave 2 l draft\nhave 5 g saffron\n"
  report = """
    Prep
      nothing

    Order
      nothing

    Order total: 0.00
    Food cost: 4.33

    """

  expect run_on(troubled, plan) == complete(report)
}

test "wanted lines are left out, whatever is on the shelves" with scenarios {
  plan = "1 l glaze\n12 portion tart\n8 portion Paella\n2 kg lemon\nhave 5 l glaze\n"
  report = """
    Left out
      glaze: NO COST, see problem 1
      Paella: NO COST, see problem 2
      lemon: NO COST, see problem 3

    Prep
      tart: 12 portion (2 x the recipe)

    Order
      leek: 1 x 10 kg = 12.50 (short by 1.5 kg)
      butter: 1 x 250 g = 2.45 (short by 250 g)

    Order total: at least 14.95
    Food cost: NO COST

    Problems
      1. impossible loop, which consumes as much as it makes, or more: "glaze" (r.txt:7)
      2. no price for "saffron" (r.txt:6)
      3. no price or recipe for "lemon" (plan.txt:4)

    """

  expect run_on(troubled, plan) == partial(report, "left out 3 of 4 wanted lines")
}

test "each wanted line is judged by itself, and a problem gives all its places" with scenarios {
  plan = "3 each Onion\n2 kg onion\n"
  recipes = """
    recipe salad
      serves 1
      1 each onion
    """
  report = """
    Left out
      Onion: NO COST, see problem 1

    Prep
      nothing

    Order
      onion: 3 x 1 kg = 3.00 (short by 2.5 kg)

    Order total: at least 3.00
    Food cost: NO COST

    Problems
      1. no conversion from each to kg for "onion" (r.txt:3, plan.txt:1)

    """

  expect run_on(recipes, plan) == partial(report, "left out 1 of 2 wanted lines")
}

// ## Plans that are refused

test "a plan that can't be used gives exit code 2, and no lists" with scenarios {
  expect run_on(bistro, "40 portion soup\nhave 3 l leek\n")
    == stopped("nothing was planned", ["plan.txt:2: no conversion from l to kg for \"leek\""])
  expect run_on(bistro, "have 1 kg lemon\n40 portion soup")
    == stopped("nothing was planned", ["plan.txt:1: no price or recipe for \"lemon\""])
  expect run_on(bistro, "40 portion soup\n2 eggs = 100 g") == stopped("nothing was planned", [
    "plan.txt:2: expected a line such as: 40 portion soup, or: have 3 kg onion",
  ])
  expect run_on(bistro, each("", "# Saturday", "have 1 kg leek"))
    == stopped("plan.txt wants nothing")
  expect run_on(bistro, arguments: "--plan x p.txt r.txt")
    == stopped("\"x\": no such file or folder")
}

test "what stops the costs stops a plan too" with scenarios {
  recipes = each("", "recipe leek\nserves 1", "units\n1 kg")
  result = run_on(recipes, "1 kg leek")
  expect result.exit_code == 2 and result == run_on(recipes)
}
