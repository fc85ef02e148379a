import ./helpers { kitchen_of }
import ./problems { Problems }

// Recipes 0 and 1 use each other, 2 uses 1, and 3 uses nothing.
const recipes = "recipe a\nmakes 2 l\n1 l b\nrecipe b\nmakes 2 l\n1 l a\nrecipe c\nmakes 1 l\n1 l b\nrecipe d\nmakes 1 l"

fn direct_inputs() -> List<Inputs> {
  known = kitchen_of(recipes)
  var found = Problems()
  known.recipes.map(recipe => inputs.of(known, recipe, edit found))
}

fn is_accepted(group: [Int], finished: [Int]) -> Bool {
  can_be_next(direct_inputs(), group, Map.of(finished, recipe => (recipe, true)))
}

test is_accepted {
  [0, 1], []    => true
  [1, 0], [3]   => true
  [3], []       => true
  [2], [0, 1]   => true
  // It's too early, or too late.
  [2], []       => false
  [3], [3]      => false
  // It's part of a loop, or more than a loop.
  [0], []       => false
  [0, 1, 2], [] => false
  [2, 0, 1], [] => false
  [0, 1, 3], [] => false
  // It isn't a set of recipes.
  [], []        => false
  [3, 3], []    => false
  [4], []       => false
}

fn groups_behind(dishes: [Int]) -> List<List<Int>> {
  behind(direct_inputs(), dishes).map(group => group.sorted())
}

test groups_behind {
  []        => []
  [3]       => [[3]]
  [1]       => [[0, 1]]
  [2]       => [[0, 1], [2]]
  [3, 0, 3] => [[0, 1], [3]]
}
