// Works out what goes directly into one batch of a recipe, in the units that prices and batches
// have.
import ./fraction { Positive }
import ./kitchen { Kitchen, Recipe, Use }
import ./notation { Yield }
import ./problems { Cause, Problems }
import ./solver { Quantities }

pub data Inputs {
  // For each ingredient, how many packs are bought. A pack is the amount that its price is for.
  packs: Quantities = Map(),
  // For each recipe, how many of its batches are used.
  batches: Quantities = Map(),
  // Every recipe that a line names, even if its amount couldn't be converted.
  recipes_used: List<Int> = [],
  // The indexes of the problems that kept lines out of `packs` and `batches`.
  problems: List<Int> = [],
}

// Whether the files say all that's needed to cost this line, given the cost of any recipe it names.
pub spec fn is_complete(known: Kitchen, line: Use) -> Bool {
  match known.find(line.name) {
    none => false
    some(:ingredient(index)) => known.ingredients.get(index) is some(ingredient)
      and ingredient.price is some(price)
      and ingredient.units.ratio(line.amount, price.per) is not none
    some(:recipe(index)) => known.recipes.get(index) is some(recipe)
      and recipe.units.ratio(line.amount, recipe.makes) is not none
  }
}

pub fn of(known: Kitchen, recipe: Recipe, edit found: Problems) -> Inputs {
  claim result.problems.is_empty() == every line in recipe.lines { is_complete(known, line) }

  var inputs = Inputs {}
  for line in recipe.lines {
    if known.find(line.name) is some(:recipe(used)) { inputs.recipes_used.push(used) }
    match measure(known, line) {
      :packs(ingredient, count) => solver.add(edit inputs.packs, ingredient, count)
      :batches(used, count) => solver.add(edit inputs.batches, used, count)
      :unknown(cause) => inputs.problems.push(found.note(cause, [line.place]))
    }
  }

  inputs
}

type Measure =
  | packs(ingredient: Int, count: Positive)
  | batches(recipe: Int, count: Positive)
  | unknown(Cause)

fn measure(known: Kitchen, line: Use) -> Measure {
  claim (result is not :unknown(_)) == is_complete(known, line)

  item = known.find(line.name) else return :unknown(:undefined(line.name))
  match item {
    :ingredient(index) => {
      ingredient = known.ingredients[index]
      price = ingredient.price else return :unknown(:no_price(ingredient.name))
      usable = ingredient.units.ratio(line.amount, price.per)
        else return :unknown(:no_conversion(ingredient.name, line.amount.unit, price.per.unit))
      :packs(index, before_trimming(usable, ingredient.trim_yield))
    }
    :recipe(index) => {
      recipe = known.recipes[index]
      count = recipe.units.ratio(line.amount, recipe.makes)
        else return :unknown(:no_conversion(recipe.name, line.amount.unit, recipe.makes.unit))
      :batches(index, count)
    }
  }
}

// Returns how much to buy.
fn before_trimming(usable: Positive, trim_yield: Yield) -> Positive {
  // Trimming what's bought leaves just what's needed.
  claim usable.is_ratio(result.top() * trim_yield.top(), result.bottom() * trim_yield.bottom())

  // We never buy less than we serve.
  claim result.top() * usable.bottom() >= usable.top() * result.bottom()

  usable.over(trim_yield)
}
