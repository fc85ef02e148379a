// Adds up what's on the shelves, in the units that prices and batches have.
import ./fraction { Positive }
import ./kitchen { Kitchen }
import ./plans { Have }
import ./problems { Cause }
import ./quantities { Quantities }
import ./rational { Rational }
import ./sections { Mistake, Mistakes }
import ./units { Amount, Units }
import ./worth { Valuation }

// The packs of each ingredient, as bought, and the batches of each recipe.
pub data Shelves { packs: Quantities = Map(), batches: Quantities = Map() }

// Whether a line converts, or is one that's ignored.
pub spec fn is_usable(known: Kitchen, line: Have) -> Bool {
  opaque
  match known.find(line.name) {
    none => false
    some(:ingredient(index)) => known.ingredients.get(index) is some(ingredient)
      and if ingredient.price is some(price) {
        units.are_linked(ingredient.units.given, line.unit, price.per.unit)
      }
    some(:recipe(index)) => known.recipes.get(index) is some(recipe)
      and if recipe.body is :method(method) {
        units.are_linked(method.units.given, line.unit, method.makes.unit)
      }
  }
}

// What a line puts on the shelves. No yield comes into it.
spec fn line_worth(known: Kitchen, line: Have, valuation: Valuation) -> Rational {
  opaque
  match known.find(line.name) {
    none => rational.zero()
    some(:ingredient(index)) => {
      ingredient = known.ingredients.get(index) else return rational.zero()
      price = ingredient.price else return rational.zero()
      each = ingredient.units.ratio(line.one_unit(), price.per) else return rational.zero()
      line.count.value().times(each.value()).times(valuation.packs.at(index))
    }
    some(:recipe(index)) => {
      recipe = known.recipes.get(index) else return rational.zero()
      :method(method) = recipe.body else return rational.zero()
      each = method.units.ratio(line.one_unit(), method.makes) else return rational.zero()
      line.count.value().times(each.value()).times(valuation.batches.at(index))
    }
  }
}

spec fn lines_worth(known: Kitchen, lines: [Have], valuation: Valuation) -> Rational {
  line = lines.last() else return rational.zero()
  lines_worth(known, lines[..lines.size - 1], valuation).plus(line_worth(known, line, valuation))
}

// Whether every line is counted, and nothing else.
pub spec fn Shelves.stand_for(self, known: Kitchen, lines: [Have]) -> Bool {
  opaque
  every valuation: Valuation {
    valuation.of(@packs, @batches) == lines_worth(known, lines, valuation)
  }
}

// Fails with every line whose name is unknown, or whose unit doesn't convert.
pub fn of(known: Kitchen, lines: [Have]) -> Shelves {
  claim succeeds == every line in lines { is_usable(known, line) }
  claim if succeeds { result.stand_for(known, lines) }

  var shelves = Shelves {}, mistakes = List<Mistake>()
  proof no_lines(known, shelves, lines[..0])
  for at, line in lines {
    invariant mistakes.is_empty() == every done in lines[..at] { is_usable(known, done) }
    invariant if mistakes.is_empty() { shelves.stand_for(known, lines[..at]) }

    shelves.add(known, line) catch mistake { mistakes.push(mistake) }
  }

  if not mistakes.is_empty() { fail Mistakes { all: mistakes } }
  shelves
}

// An ingredient with no price, or a recipe with a mistake, is ignored. Nothing planned can use it.
fn Shelves.add(edit self, known: Kitchen, line: Have) {
  claim succeeds == is_usable(known, line)
  claim if succeeds {
    every valuation: Valuation {
      valuation.of(@packs, @batches)
        == valuation.of(old @packs, old @batches).plus(line_worth(known, line, valuation))
    }
  } by {
    (packs, batches) = (valuation.packs.of(old @packs), valuation.batches.of(old @batches))
    rational.plus_regroups(packs, batches, line_worth(known, line, valuation))
    rational.plus_swaps(packs, batches, line_worth(known, line, valuation))
    rational.identities(packs.plus(batches))
    prove every value: Rational { rational.zero().times(value) == rational.zero() } by {
      rational.identities(value)
    }
  }

  item = known.find(line.name) else fail unusable(line, :undefined(line.name))
  match item {
    :ingredient(index) => {
      ingredient = known.ingredients[index]
      price = ingredient.price else return
      packs = measured(line, ingredient.name, ingredient.units, price.per) else return
      quantities.add(edit @packs, index, packs)
    }
    :recipe(index) => {
      recipe = known.recipes[index]
      :method(method) = recipe.body else return
      batches = measured(line, recipe.name, method.units, method.makes) else return
      quantities.add(edit @batches, index, batches)
    }
  }
}

// Returns how many times `measure` goes into the line's amount, or none if that amount is 0.
fn measured(line: Have, name: Str, conversions: Units, measure: Amount) -> Positive? {
  claim succeeds == units.are_linked(conversions.given, line.unit, measure.unit)
  claim if succeeds {
    conversions.ratio(line.one_unit(), measure) is some(each)
      and line.count.value().times(each.value())
        == if result is some(count) { count.value() } else { rational.zero() }
  }

  each = conversions.ratio(line.one_unit(), measure)
    else fail unusable(line, :no_conversion(name, line.unit, measure.unit))
  Positive.of(line.count.times(each))
}

// What would only be a problem in a wanted line stops the whole plan in a have line.
fn unusable(line: Have, cause: Cause) -> Mistake {
  Mistake { place: line.place, message: cause.message() }
}

proof fn no_lines(known: Kitchen, shelves: Shelves, lines: [Have]) {
  require lines.is_empty(), shelves.packs.is_empty(), shelves.batches.is_empty()
  claim shelves.stand_for(known, lines)

  prove every valuation: Valuation {
    valuation.of(shelves.packs, shelves.batches) == rational.zero()
  } by {
    worth.nothing(SpecMap.of(shelves.packs), valuation.packs)
  }
}
