// Words for claims about a whole kitchen, whose recipes go by their indexes. None of this runs.
part proofs/menus

import ./inputs { Fault }
import ./kitchen { Kitchen, Use }
import ./rational { Rational }
import ./sections { Mistake }
import ./worth { Valuation, Values }

pub spec fn lines_of(known: Kitchen, recipe: Int) -> [Use] {
  if 0 <= recipe < known.recipes.size { known.recipes[recipe].lines() } else { [] }
}

pub spec fn mistakes_of(known: Kitchen, recipe: Int) -> [Mistake] {
  if 0 <= recipe < known.recipes.size { known.recipes[recipe].mistakes() } else { [] }
}

pub spec fn has_fault(known: Kitchen, recipe: Int, fault: Fault) -> Bool {
  fault.is_in(known, lines_of(known, recipe), mistakes_of(known, recipe))
}

pub spec fn uses_recipe(known: Kitchen, user: Int, used: Int) -> Bool {
  opaque
  inputs.names_recipe(known, lines_of(known, user), used)
}

// A dish, a recipe that it uses, one that that uses, and so on.
pub spec data Route { recipes: [Int] }

pub spec fn Route.leads(self, known: Kitchen, from: Int, to: Int) -> Bool {
  @recipes.size > 0
    and @recipes[0] == from
    and @recipes[@recipes.size - 1] == to
    and every step in 1..@recipes.size { uses_recipe(known, @recipes[step - 1], @recipes[step]) }
}

// What goes into one batch.
pub spec fn inputs_worth(known: Kitchen, recipe: Int, valuation: Valuation) -> Rational {
  opaque
  inputs.lines_worth(known, lines_of(known, recipe), valuation)
}

// Whether a batch is valued at just what goes into it.
pub spec fn balances(known: Kitchen, recipe: Int, valuation: Valuation) -> Bool {
  valuation.batches.at(recipe) == inputs_worth(known, recipe, valuation)
}

// These values for the batches, with every ingredient free.
pub spec fn unpriced(values: Values) -> Valuation {
  Valuation { packs: Values { list: [] }, batches: values }
}

// Whether a batch is valued at more than the batches that it consumes.
pub spec fn gains(known: Kitchen, recipe: Int, values: Values) -> Bool {
  inputs_worth(known, recipe, unpriced(values)).is_less_than(values.at(recipe))
}

// Whether the recipe is in or above a loop that consumes as much as it makes, or more. If so, the
// batches can be valued so that none is worth more than it consumes, and this one is worth
// something.
pub spec fn is_impossible(known: Kitchen, recipe: Int) -> Bool {
  opaque
  any values: Values {
    values.at(recipe) != rational.zero() and every other: Int { not gains(known, other, values) }
  }
}

// Some of the recipes.
pub spec data Menu { recipes: [Int] }

// Whether it has every recipe that its own use. A rule for each such menu that has a dish is a rule
// about just the recipes that the dish uses, however deep.
pub spec fn Menu.is_closed(self, known: Kitchen) -> Bool {
  every user in @recipes {
    0 <= user < known.recipes.size and every used: Int {
      if uses_recipe(known, user, used) { @recipes.has(used) }
    }
  }
}

pub spec fn Menu.balances(self, known: Kitchen, valuation: Valuation) -> Bool {
  every recipe in @recipes { balances(known, recipe, valuation) }
}

// Whether there's no reason to refuse any of its recipes, whatever is wrong with the others.
pub spec fn Menu.is_sound(self, known: Kitchen) -> Bool {
  @is_closed(known)
    and (every recipe in @recipes { not inputs.has_mistakes(known, recipe) })
    and (every recipe in @recipes { inputs.are_complete(known, lines_of(known, recipe)) })
    and (any values: Values {
      every recipe in @recipes { gains(known, recipe, values) }
    })
    and every at in 0..@recipes.size { @buys_something(known, at) }
}

// Whether a recipe takes a purchased ingredient, or else a recipe that's earlier on the menu.
pub spec fn Menu.buys_something(self, known: Kitchen, at: Int) -> Bool {
  opaque

  require 0 <= at < @recipes.size

  (any bought in 0..known.ingredients.size {
    inputs.names_ingredient(known, lines_of(known, @recipes[at]), bought)
  }) or any earlier in 0..at { uses_recipe(known, @recipes[at], @recipes[earlier]) }
}

// ## Two plain cases, which show that those words mean what they should

// A recipe of priced and convertible ingredients is sound.
pub proof fn plain_recipe_is_sound(known: Kitchen, recipe: Size) {
  spec lines = lines_of(known, recipe)

  require lines.size > 0, inputs.are_complete(known, lines)
  require every line in lines { known.find(line.name) is some(:ingredient(_)) }

  claim Menu { recipes: [recipe] }.is_sound(known)

  (menu, values) = (Menu { recipes: [recipe] }, only(recipe))

  consume_nothing(known, lines, values)
  if known.find(lines[0].name) is some(:ingredient(bought)) {
    prove inputs.is_complete(known, lines[0]), bought < known.ingredients.size
  }

  unfold menu.buys_something(known, 0)
}

// A recipe with a line that takes a whole batch of itself, or more, is impossible.
pub proof fn eating_itself_is_impossible(known: Kitchen, recipe: Size, at: Size) {
  spec lines = lines_of(known, recipe)

  require at < lines.size, known.find(lines[at].name) is some(:recipe(used)) and used == recipe
  require known.recipes[recipe].body is :method(method)
    and method.units.ratio(lines[at].amount, method.makes) is some(share)
    and not share.value().is_less_than(rational.one())

  claim is_impossible(known, recipe)

  valuation = unpriced(only(recipe))
  if known.recipes[recipe].body is :method(method)
      and method.units.ratio(lines[at].amount, method.makes) is some(share) {
    rational.identities(share.value())
  }

  at_least_one_line(known, lines, at, valuation)
  rational.at_most_chains(
    rational.one(),
    inputs.line_worth(known, lines[at], valuation),
    inputs.lines_worth(known, lines, valuation),
  )
  prove every other: Int { not gains(known, other, only(recipe)) } by {
    rational.order_is_total(inputs_worth(known, other, valuation), rational.zero())
  }
}
