// Adds up what's on the shelves, in the units that prices and batches have.
import ./fraction { Positive }
import ./kitchen { Kitchen }
import ./plans { Have }
import ./sections { Mistake, Mistakes }
import ./solver { Quantities }
import ./units { Amount, Units }

// The packs of each ingredient, as bought, and the batches of each recipe.
pub data Shelves { packs: Quantities = Map(), batches: Quantities = Map() }

// Fails with every line whose name is unknown, or whose unit doesn't convert.
pub fn of(known: Kitchen, lines: [Have]) -> Shelves {
  var shelves = Shelves {}, mistakes = List<Mistake>()
  for line in lines {
    shelves.add(known, line) catch mistake { mistakes.push(mistake) }
  }

  if not mistakes.is_empty() { fail Mistakes { all: mistakes } }
  shelves
}

// An ingredient with no price, or a recipe with a mistake, is ignored. Nothing planned can use it.
fn Shelves.add(edit self, known: Kitchen, line: Have) {
  item = known.find(line.name)
    else fail Mistake { place: line.place, message: "no price or recipe for \"{line.name}\"" }
  match item {
    :ingredient(index) => {
      ingredient = known.ingredients[index]
      price = ingredient.price else return
      packs = measured(line, ingredient.name, ingredient.units, price.per) else return
      solver.add(edit @packs, index, packs)
    }
    :recipe(index) => {
      recipe = known.recipes[index]
      :method(method) = recipe.body else return
      batches = measured(line, recipe.name, method.units, method.makes) else return
      solver.add(edit @batches, index, batches)
    }
  }
}

// Returns how many times `measure` goes into the line's amount, or none if that amount is 0.
fn measured(line: Have, name: Str, conversions: Units, measure: Amount) -> Positive? {
  each = conversions.ratio(line.one_unit(), measure) else {
    message = "no conversion from {line.unit} to {measure.unit} for \"{name}\""
    fail Mistake { place: line.place, message }
  }

  Positive.of(line.count.times(each))
}
