// What a portion or a batch costs, and why it may get no cost.
import server/scenarios
import ./runs { complete, partial, run_on }

test "two stocks that use each other are solved exactly" with scenarios {
  recipes = """
    recipe brown
      makes 10 l
      5 kg bones
      2 l white
    recipe white
      makes 4 l
      1 kg onion
      1 l brown
    """
  report = """
    brown: 425/38 per batch of 10 l
      bones  100/19  kg  200/19
      onion   25/38  kg   25/38

    white: 45/19 per batch of 4 l
      onion  25/19  kg  25/19
      bones  10/19  kg  20/19

    """

  expect run_on(recipes, arguments: "--exact p.txt r.txt") == complete(report)
}

test "a loop that breaks even is refused, and one that nearly does is costed" with scenarios {
  recipes = """
    recipe glaze
      makes 1 l
      4 l jus
    recipe jus
      makes 2 l
      1 kg bones
      1/2 l glaze
    recipe roast
      serves 2
      50 ml glaze
    recipe master stock
      makes 1 l
      999 ml master stock
      1 g bones
    """
  report = """
    glaze: NO COST, see problem 1

    jus: NO COST, see problem 1

    roast: NO COST, see problem 1

    master stock: 2.00 per batch of 1 l
      bones  1  kg  2.0000

    Problems
      1. impossible loop, which consumes as much as it makes, or more: "glaze", "jus" (r.txt:1, r.txt:4)

    """

  expect run_on(recipes) == partial(report, "no cost for 3 of 4 recipes")
}

test "problems of lines come first, then those of whole recipes, then of portions" with scenarios {
  recipes = """
    recipe sauce
      makes 1 l
      1 portion = 50 g
      2 kg onion
    recipe plate
      serves 2
      400 ml sauce
    recipe empty
      serves 1
    recipe soup
      serves 4
      2 each onion
      1 portion empty
    recipe salad
      serves 1
      1 each onion
    """
  report = """
    sauce: NO COST, see problem 3

    plate: 0.50 per portion
      onion  0.5  kg  0.5000

    empty: NO COST, see problem 2

    soup: NO COST, see problems 1, 2

    salad: NO COST, see problem 1

    Problems
      1. no conversion from each to kg for "onion" (r.txt:12, r.txt:16)
      2. no purchased ingredient goes into "empty" (r.txt:8)
      3. no conversion from portion to l for "sauce" (r.txt:1)

    """

  expect run_on(recipes) == partial(report, "no cost for 4 of 5 recipes")
}
