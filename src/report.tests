import ./helpers { kitchen_of }

fn report_of(file: Str, style: Style) -> Text { text(costing.of(kitchen_of(file)), style) }

const bread = """
  ingredient flour
    price 1 per kg
  ingredient sel de Guérande
    price 1 per 1000 kg
  recipe roll
    serves 3
    1 kg flour
    0.03 kg sel de Guérande
  recipe dough
    makes 1.5 kg
    3 portions roll
  """

test "costs are rounded once, for display" {
  expect report_of(bread, :rounded) == """
    roll: 0.33 per portion
      flour            0.3333  kg   0.3333
      sel de Guérande    0.01  kg  <0.0001

    dough: 1.00 per batch of 1.5 kg
      flour               1  kg   1.0000
      sel de Guérande  0.03  kg  <0.0001

    """
}

test "the exact style shows fractions" {
  expect report_of(bread, :exact) == """
    roll: 100003/300000 per portion
      flour              1/3  kg       1/3
      sel de Guérande  1/100  kg  1/100000

    dough: 100003/100000 per batch of 3/2 kg
      flour                1  kg         1
      sel de Guérande  3/100  kg  3/100000

    """
}

test "each problem is listed once, with its places" {
  file = """
    ingredient cod
    recipe a
      serves 1
      1 g cod
      1 g salt
      1 cup b
    recipe b
      makes 1 l
      1 l b
      1 g salt
    recipe c
      serves 1
    """
  expect report_of(file, :rounded) == """
    a: NO COST, see problems 1, 2, 3, 4

    b: NO COST, see problems 2, 4

    c: NO COST, see problem 5

    Problems
      1. no price for "cod" (f:4)
      2. no price or recipe for "salt" (f:5, f:10)
      3. no conversion from cup to l for "b" (f:6)
      4. impossible loop, which consumes as much as it makes, or more: "b" (f:7)
      5. no purchased ingredient goes into "c" (f:11)

    """
}

test "a recipe with a mistake lists nothing else, and its users keep their own problems" {
  file = """
    recipe a
      makes 1 l
      1 g salt
      5 l b
    recipe b
      makes 1 l
      1 portion = 5 g
      5 l a
      1 l b
      1 g pepper
      yield 50%
    """
  expect report_of(file, :rounded) == """
    a: NO COST, see problems 1, 2

    b: NO COST, see problem 2

    Problems
      1. no price or recipe for "salt" (f:3)
      2. this line doesn't belong under a recipe (f:11)

    """
}
