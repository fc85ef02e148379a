// Which mistakes stop only their recipe, and which stop the whole run.
import server/scenarios
import ./runs { partial, run, run_on, stopped }

// ## Under a recipe

test "a recipe with no size stops only itself and those that use it" with scenarios {
  recipes = """
    recipe stock
      1 kg beef
      1 g saffron
    recipe sauce
      makes 1 l
      2 ladle stock
    recipe pie
      serves 2
      100 ml sauce
      200 g flour
    recipe bread
      serves 4
      1 kg flour
    """
  report = """
    stock: NO COST, see problem 1

    sauce: NO COST, see problem 1

    pie: NO COST, see problem 1

    bread: 0.30 per portion
      flour  0.25  kg  0.3000

    Problems
      1. stock needs a makes line or a serves line (r.txt:1)

    """
  expect run_on(recipes, arguments: each("p.txt r.txt", "r.txt p.txt"))
    == partial(report, "no cost for 3 of 4 recipes")
}

test "each mistake under a recipe is a problem of its own" with scenarios {
  recipes = """
    recipe omelette
      serves one
      2 egg
    recipe custard
      serves 4
      6 egg
    recipe bread
      serves 4
      1 kg flour
    recipe stew
      serves 4
      1 kg = 900 g
      1 kg beef
    recipe soup
      serves 4
      serves 6
      1 kg onion
    recipe rings
      serves 2
      300 g onion
      yield 90%
    """
  report = """
    omelette: NO COST, see problems 1, 2

    custard: NO COST, see problem 3

    bread: 0.30 per portion
      flour  0.25  kg  0.3000

    stew: NO COST, see problem 4

    soup: NO COST, see problem 5

    rings: NO COST, see problem 6

    Problems
      1. expected a number of portions, as in: serves 8 (r.txt:2)
      2. expected a number, a unit and a name, as in: 2 each egg (r.txt:3)
      3. expected a number, a unit and a name, as in: 2 each egg (r.txt:6)
      4. this contradicts other lines, by which 1 kg = 1000 g (r.txt:12)
      5. this is a second serves line (r.txt:16)
      6. this line doesn't belong under a recipe (r.txt:21)

    """
  expect run_on(recipes, arguments: each("p.txt r.txt", "r.txt p.txt"))
    == partial(report, "no cost for 5 of 6 recipes")
}

test "only a conversion that can't measure its recipe waits for the other mistakes" with scenarios {
  recipes = """
    recipe draft
      1 cup = 200 g
      1 cup = 300 g
      yield 90%
      2 cup = 400 g
      2 onions = 300 g
    recipe broth
      makes 2 l
      serves 6
      1 portion = 250 ml
      1 tray = 6 bun
      1 kg bones
    """
  report = """
    draft: NO COST, see problems 1, 2, 3, 4

    broth: NO COST, see problem 5

    Problems
      1. draft needs a makes line or a serves line (r.txt:1)
      2. this contradicts other lines, by which 1 cup = 200 g (r.txt:3)
      3. this line doesn't belong under a recipe (r.txt:4)
      4. "onions" is a name, not a unit, so write it as in: 2 each egg (r.txt:6)
      5. this contradicts other lines, by which 2 l = 8 portion (r.txt:9)

    """

  expect run_on(recipes) == partial(report, "no cost for 2 of 2 recipes")
}

// ## Anywhere else

const draft = "recipe bread\nserves 4\n1 kg flour\nrecipe stew\nserves 4\na pinch of salt"
const unknown_line = "expected units, ingredient, recipe, price, yield, makes, serves or a number"

test "a mistake under an ingredient stops the run" with scenarios {
  prices = "ingredient flour\nprice 1.20 per kg\nyeild 80%"
  expect run_on(draft, prices: prices, arguments: "r.txt p.txt")
    == stopped("nothing was costed", ["r.txt:6: {unknown_line}", "p.txt:3: {unknown_line}"])
}

test "a name that's defined twice stops the run" with scenarios {
  recipes = """
    recipe broth
      serves 4
      1 kg bones
    recipe Onion
      serves 1
      1 kg bones
    """

  expect run_on(recipes)
    == stopped("nothing was costed", ["r.txt:4: Onion is already defined at p.txt:6"])
}

test "a file that can't be read stops the run, which lists the recipes' bad lines too"
    with scenarios {
  expect run("x r.txt y", [("r.txt", draft)])
    == stopped("\"x\": no such file or folder", ["r.txt:6: {unknown_line}"])
}
