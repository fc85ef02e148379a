// Words for claims about a whole kitchen, whose recipes go by their indexes. None of this runs.
import ./inputs
import ./kitchen { Kitchen, Use }

pub spec fn lines_of(known: Kitchen, recipe: Int) -> [Use] {
  if 0 <= recipe < known.recipes.size { known.recipes[recipe].lines } else { [] }
}

pub spec fn uses_recipe(known: Kitchen, user: Int, used: Int) -> Bool {
  opaque
  inputs.names_recipe(known, lines_of(known, user), used)
}

// Some of the recipes.
pub spec data Menu { recipes: [Int] }

// Whether it has every recipe that its own use. A rule for each such menu that has a dish is a rule
// about just the recipes that the dish uses, however deep.
pub spec fn Menu.is_closed(self, known: Kitchen) -> Bool {
  every user in @recipes {
    0 <= user < known.recipes.size and every used: Int {
      if uses_recipe(known, user, used) { @recipes.has(used) }
    }
  }
}
