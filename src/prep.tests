import ./helpers { kitchen_of, ratio }
import ./problems { Problems }

// Takes the litres that are wanted, and on the shelves, of each recipe. Each makes 1 l, and they're
// named a, b, c and so on. Returns the litres to make of each, and then the kilograms of bones.
fn litres(recipes: [Str], wanted: [Int], on_shelves: [Int]) -> Text {
  var text = "ingredient bones\nprice 2 per kg\n"
  for at, lines in recipes {
    text.add("recipe {"abcd"[at..at + 1]}\nmakes 1 l\n{lines.replace(", ", "\n")}\n")
  }

  known = kitchen_of(text)
  var found = Problems()
  direct = shopping.inputs_of_all(known, edit found)
  prep = least(known, direct, Inputs { batches: quantities_of(wanted) }, quantities_of(on_shelves))
  made = List.filled_by(recipes.size, recipe => quantities.amount(prep.made, recipe).exact_text())
  "{made.join(" ")}, {quantities.amount(prep.packs_needed, 0).exact_text()} kg"
}

fn quantities_of(counts: [Int]) -> Quantities {
  var all = Quantities()
  for key, count in counts {
    if count > 0 { all[key] = ratio(count) }
  }

  all
}

test "every use of a recipe is added up before the shelves are taken off" {
  recipes = ["1 kg bones", "2 l a, 1 l c", "3 l a"]
  expect litres(recipes, [1, 2], []) == "11 2 2, 11 kg"
  expect litres(recipes, [1, 2], [4]) == "7 2 2, 7 kg"
  expect litres(recipes, [1, 2], [11]) == "0 2 2, 0 kg"
}

test "nothing is made for what's on the shelves, and a surplus stays as it is" {
  expect litres(["1 kg bones", "2 l a"], [3, 1], [0, each(1, 50)]) == "3 0, 3 kg"
}

test "a stock makes what it puts back into itself" {
  expect litres(["1 kg bones, 1/10 l a"], [12], [2]) == "100/9, 100/9 kg"
  expect litres(["1 kg bones, 1/10 l a"], [12], [12]) == "0, 0 kg"
}

test "a loop's member is made only once the shelves run out of it" {
  recipes = ["1 kg bones, 1/2 l a, 1/4 l b", "1 l a"]
  expect litres(recipes, [4], [0, each(2, 50)]) == "8 0, 8 kg"

  // The first 4 l of a take all of b, and what a puts back takes more.
  expect litres(recipes, [4], [0, 1]) == "12 2, 12 kg"
}

test "a loop may use more than a batch of one member, if it gives back less" {
  expect litres(["4 l b", "1 kg bones, 1/8 l a"], [1], [0, 2]) == "3/2 4, 4 kg"
}
