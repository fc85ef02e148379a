import ./helpers { kitchen_of, ratio }

const pantry = """
  units
    1 kg = 1000 g
  ingredient onion
    price 12 per 10 kg
    yield 80%
    1 each = 200 g
  ingredient saffron
  recipe stock
    makes 4 l
    1 ladle = 1/4 l
  """

// Returns the inputs of a recipe with these lines, and the causes of its problems.
fn inputs_for(lines: Str) -> (Inputs, List<Cause>) {
  known = kitchen_of("{pantry}\nrecipe dish\nserves 1\n{lines}")
  var found = Problems()
  inputs = of(known, known.recipes[1], edit found)
  (inputs, inputs.problems.map(index => found.all[index].cause))
}

test "more is bought than is served" {
  expect inputs_for("800 g onion").0.packs.get(0) == ratio(1, 10)
}

test "lines for the same thing add up, whatever their units" {
  (inputs, causes) = inputs_for("800 g onion\n4 each Onion\n1 l stock\n2 ladle stock")
  expect inputs.packs.get(0) == ratio(2, 10) and inputs.batches.get(0) == ratio(3, 8)
  expect causes.is_empty()
}

test "every gap is reported" {
  (inputs, causes) = inputs_for("1 g saffron\n1 g salt\n1 cup onion\n1 kg stock")
  expect causes == [
    :no_price("saffron"),
    :undefined("salt"),
    :no_conversion("onion", "cup", "kg"),
    :no_conversion("stock", "kg", "l"),
  ]
  expect inputs.recipes_used == [0]
}

test "a unit's case matters, as T and t are different spoons" {
  expect inputs_for("1 G onion").1 == [:no_conversion("onion", "G", "kg")]
}
