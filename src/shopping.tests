import ./helpers { kitchen_of }

type Result = bones(Text) | stopped_by(List<Cause>)

// Returns the kilograms of bones in a batch of each recipe, or what's in the way.
fn results(recipes: Str) -> List<Result> {
  known = kitchen_of("ingredient bones\nprice 2 per kg\n{recipes}")
  var found = Problems()
  direct = inputs_of_all(known, edit found)
  batches = for_groups(known, direct, groups.in_order(direct), edit found)
  List.filled_by(direct.size, at => match batches[at] {
    :needs(packs) => :bones(packs.get(0)?.exact_text() else "none")
    :blocked(indexes) => :stopped_by(indexes.keys().sorted().map(index => found.all[index].cause))
  })
}

// A recipe that makes 10 l.
fn recipe(name: Str, lines: Str) -> Text {
  "recipe {name}\nmakes 10 l\n{lines.replace(", ", "\n")}\n"
}

test "recipes nest, in any order, and routes to the same ingredient add up" {
  expect results(
    recipe("soup", "5 l glaze, 1 l stock, 1 kg bones")
      + recipe("glaze", "30 l stock")
      + recipe("stock", "4 kg bones")
  ) == [:bones("37/5"), :bones("12"), :bones("4")]
}

test "a stock reuses itself" {
  expect results(recipe("stock", "9 kg bones, 1 l stock") + recipe("soup", "5 l stock"))
    == [:bones("10"), :bones("5")]
}

test "two stocks reuse each other" {
  // white = 3 + brown / 5, and brown = 7 + white / 2
  expect results(
    recipe("white", "3 kg bones, 2 l brown") + recipe("brown", "7 kg bones, 5 l white")
  ) == [:bones("44/9"), :bones("85/9")]
}

test "an impossible loop names its members, and stops only what uses it" {
  stopped: Result = :stopped_by([:impossible_loop(["a", "b"])])
  expect results(
    recipe("user", "1 l b")
      + recipe("a", "20 l b, 1 l base")
      + recipe("b", "5 l a")
      + recipe("base", "1 kg bones")
  ) == [stopped, stopped, stopped, :bones("1")]
}

test "a gap stops everything above it, even through a loop" {
  stopped: Result = :stopped_by([:undefined("salt")])
  expect results(
    recipe("dish", "1 l a, 1 kg bones")
      + recipe("a", "1 l b, 1 kg bones")
      + recipe("b", "1 l a, 1 l brine")
      + recipe("brine", "1 g salt, 1 kg bones")
      + recipe("other", "1 kg bones")
  ) == [stopped, stopped, stopped, stopped, :bones("1")]
}

test "one problem doesn't hide another" {
  expect results(recipe("a", "10 l a, 1 g salt"))
    == [:stopped_by([:undefined("salt"), :impossible_loop(["a"])])]
  expect results(recipe("a", "1 kg b") + recipe("b", "1 g salt"))[0]
    == :stopped_by([:no_conversion("b", "kg", "l"), :undefined("salt")])
}

test "a loop isn't called impossible for an amount that can't be converted" {
  expect results(recipe("a", "50 ladle a, 1 kg bones"))
    == [:stopped_by([:no_conversion("a", "ladle", "l")])]
}

test "a recipe that's made from nothing isn't free" {
  stopped: Result = :stopped_by([:buys_nothing(["a"])])
  expect results(recipe("a", each("", "1 l a")) + recipe("dish", "1 l a, 1 kg bones"))
    == [stopped, stopped]
}
