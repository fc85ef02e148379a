// Works out what goes directly into one batch of a recipe, in the units that prices and batches
// have.
part proofs/inputs

import ./fraction { Positive }
import ./kitchen { Kitchen, Recipe, Use }
import ./notation { Yield }
import ./problems { Cause, Problem, Problems }
import ./quantities { Quantities }
import ./rational { Rational }
import ./sections { Mistake, Mistakes }
import ./worth { Valuation }

pub data Inputs {
  // For each ingredient, how many packs are bought. A pack is the amount that its price is for.
  packs: Quantities = Map(),
  // For each recipe, how many of its batches are used.
  batches: Quantities = Map(),
  // Every recipe that a line names, even if its amount couldn't be converted.
  recipes_used: List<Int> = [],
  // The indexes of the recipe's mistakes, or of the problems that kept lines out of `packs` and
  // `batches`.
  problems: List<Int> = [],
}

// Whether the files say all that's needed to cost this line, given the cost of any recipe it names.
// If that recipe has a mistake, the fault is there and not in the line.
pub spec fn is_complete(known: Kitchen, line: Use) -> Bool {
  match known.find(line.name) {
    none => false
    some(:ingredient(index)) => known.ingredients.get(index) is some(ingredient)
      and ingredient.price is some(price)
      and ingredient.units.ratio(line.amount, price.per) is not none
    some(:recipe(index)) => known.recipes.get(index) is some(recipe)
      and if recipe.body is :method(method) {
        method.units.ratio(line.amount, method.makes) is not none
      }
  }
}

// Whether this cause tells the chef what a line lacks.
pub spec fn explains(known: Kitchen, line: Use, cause: Cause) -> Bool {
  opaque
  match known.find(line.name) {
    none => cause is :undefined(name) and name == line.name
    some(:ingredient(index)) => known.ingredients.get(index) is some(ingredient)
      and match ingredient.price {
        none => cause is :no_price(name) and name == ingredient.name
        some(price) => cause is :no_conversion(name, from, to)
          and name == ingredient.name
          and from == line.amount.unit
          and to == price.per.unit
      }
    some(:recipe(index)) => known.recipes.get(index) is some(recipe)
      and recipe.body is :method(method)
      and cause is :no_conversion(name, from, to)
      and name == recipe.name
      and from == line.amount.unit
      and to == method.makes.unit
  }
}

// What a line adds to its batch: the packs that leave its amount once they're trimmed, or its share
// of another recipe's batch. A line that isn't complete, or names a recipe with a mistake, adds
// nothing.
pub spec fn line_worth(known: Kitchen, line: Use, valuation: Valuation) -> Rational {
  opaque
  match known.find(line.name) {
    none => rational.zero()
    some(:ingredient(index)) => {
      ingredient = known.ingredients.get(index) else return rational.zero()
      price = ingredient.price else return rational.zero()
      usable = ingredient.units.ratio(line.amount, price.per) else return rational.zero()
      usable.value().over(ingredient.trim_yield.value()).times(valuation.packs.at(index))
    }
    some(:recipe(index)) => {
      recipe = known.recipes.get(index) else return rational.zero()
      :method(method) = recipe.body else return rational.zero()
      share = method.units.ratio(line.amount, method.makes) else return rational.zero()
      share.value().times(valuation.batches.at(index))
    }
  }
}

pub spec fn lines_worth(known: Kitchen, lines: [Use], valuation: Valuation) -> Rational {
  line = lines.last() else return rational.zero()
  lines_worth(known, lines[..lines.size - 1], valuation).plus(line_worth(known, line, valuation))
}

pub spec fn has_mistakes(known: Kitchen, recipe: Int) -> Bool {
  known.recipes.get(recipe) is some(found) and found.body is :mistaken(_)
}

pub spec fn are_complete(known: Kitchen, lines: [Use]) -> Bool {
  every line in lines { is_complete(known, line) }
}

pub spec fn names_recipe(known: Kitchen, lines: [Use], used: Int) -> Bool {
  any line in lines {
    known.find(line.name) is some(:recipe(index)) and index == used
  }
}

pub spec fn names_ingredient(known: Kitchen, lines: [Use], used: Int) -> Bool {
  any line in lines {
    known.find(line.name) is some(:ingredient(index)) and index == used
  }
}

// Whether no line is left out of these inputs, and nothing else is in them.
pub spec fn Inputs.stand_for(self, known: Kitchen, lines: [Use]) -> Bool {
  opaque
  @problems.is_empty() == are_complete(known, lines)
    and (every used: Int { @recipes_used.has(used) == names_recipe(known, lines, used) })
    and (every used, _ in @batches { @recipes_used.has(used) })
    and (if @problems.is_empty() {
      every used: Int {
        @batches.has(used) == (@recipes_used.has(used) and not has_mistakes(known, used))
          and @packs.has(used) == names_ingredient(known, lines, used)
      }
    })
    and every valuation: Valuation {
      valuation.of(@packs, @batches) == lines_worth(known, lines, valuation)
    }
}

// Whether these inputs are the recipe's lines, or nothing but problems if it has a mistake.
pub spec fn Inputs.are_of(self, known: Kitchen, recipe: Recipe) -> Bool {
  match recipe.body {
    :method(method) => @stand_for(known, method.lines)
    :mistaken(_) => not @problems.is_empty()
      and @packs.is_empty()
      and @batches.is_empty()
      and @recipes_used.is_empty()
  }
}

// What the chef has to hear of: a line that isn't complete, which is a gap, or a mistake.
pub spec type Fault = gap(Use) | mistake(Mistake)

// Whether a recipe with these lines and mistakes has this fault.
pub spec fn Fault.is_in(self, known: Kitchen, lines: [Use], mistakes: [Mistake]) -> Bool {
  match self {
    :gap(line) => not is_complete(known, line) and any each in lines { identical(each, line) }
    :mistake(mistake) => any each in mistakes { identical(each, mistake) }
  }
}

// Whether the problem at this index says what the line lacks, or is the mistake.
pub spec fn Fault.is_told_at(self, known: Kitchen, index: Int, all: [Problem]) -> Bool {
  0 <= index < all.size and match self {
    :gap(line) => explains(known, line, all[index].cause)
    :mistake(mistake) => all[index].cause is :mistake(told) and told == mistake
  }
}

// Whether each gap in these lines, and each of these mistakes, is among its problems.
pub spec fn Inputs.tell_of_faults(
  self,
  known: Kitchen,
  lines: [Use],
  mistakes: [Mistake],
  all: [Problem],
) -> Bool {
  opaque
  every fault: Fault {
    if fault.is_in(known, lines, mistakes) {
      any index in @problems { fault.is_told_at(known, index, all) }
    }
  }
}

pub fn of(known: Kitchen, recipe: Recipe, edit found: Problems) -> Inputs {
  claim result.are_of(known, recipe)
  claim result.tell_of_faults(known, recipe.lines(), recipe.mistakes(), found.all)
  claim problems.are_kept(old found.all, found.all)

  match recipe.body {
    :method(method) => of_lines(known, method.lines, edit found)
    :mistaken(mistakes) => of_mistakes(known, mistakes, edit found)
  }
}

fn of_mistakes(_known: Kitchen, mistakes: Mistakes, edit found: Problems) -> Inputs {
  claim result.tell_of_faults(_known, [], mistakes.all, found.all),
    problems.are_kept(old found.all, found.all)
  claim result.problems.size == mistakes.all.size
  claim result.packs.is_empty(), result.batches.is_empty(), result.recipes_used.is_empty()

  var indexes = List<Int>()
  for mistake in mistakes.all { indexes.push(found.note(:mistake(mistake), [mistake.place])) }

  Inputs { problems: indexes }
}

pub fn of_lines(known: Kitchen, lines: [Use], edit found: Problems) -> Inputs {
  claim result.stand_for(known, lines), result.tell_of_faults(known, lines, [], found.all)
  claim problems.are_kept(old found.all, found.all)

  var inputs = Inputs {}
  proof no_lines(known, inputs, lines[..0], found.all)
  for at, line in lines {
    // Each line so far is in the inputs, or else is told of.
    invariant inputs.stand_for(known, lines[..at])
    invariant inputs.tell_of_faults(known, lines[..at], [], found.all)

    spec before = inputs
    if known.find(line.name) is some(:recipe(used)) { inputs.recipes_used.push(used) }
    measured = measure(known, line)
    match measured {
      :packs(ingredient, count) => quantities.add(edit inputs.packs, ingredient, count)
      :batches(used, count) => quantities.add(edit inputs.batches, used, count)
      :unknown(cause) => inputs.problems.push(found.note(cause, [line.place]))
      :of_mistaken_recipe => {}  // It's in `recipes_used`, so its mistakes will block this one too.
    }

    proof one_more_line(known, lines[..at], line, measured, before, inputs)
  }

  inputs
}

type Measure =
  | packs(ingredient: Int, count: Positive)
  | batches(recipe: Int, count: Positive)
  | unknown(Cause)
  | of_mistaken_recipe

spec fn Measure.is_of(self, known: Kitchen, line: Use) -> Bool {
  match self {
    :packs(index, count) => known.find(line.name) is some(:ingredient(named))
      and named == index
      and every valuation: Valuation {
        line_worth(known, line, valuation) == count.value().times(valuation.packs.at(index))
      }
    :batches(index, count) => known.find(line.name) is some(:recipe(named))
      and named == index
      and not has_mistakes(known, index)
      and every valuation: Valuation {
        line_worth(known, line, valuation) == count.value().times(valuation.batches.at(index))
      }
    :unknown(cause) => explains(known, line, cause)
      and every valuation: Valuation { line_worth(known, line, valuation) == rational.zero() }
    :of_mistaken_recipe => known.find(line.name) is some(:recipe(named))
      and has_mistakes(known, named)
      and every valuation: Valuation { line_worth(known, line, valuation) == rational.zero() }
  }
}

fn measure(known: Kitchen, line: Use) -> Measure {
  claim (result is not :unknown(_)) == is_complete(known, line)
  claim result.is_of(known, line)

  item = known.find(line.name) else return :unknown(:undefined(line.name))
  match item {
    :ingredient(index) => {
      ingredient = known.ingredients[index]
      price = ingredient.price else return :unknown(:no_price(ingredient.name))
      usable = ingredient.units.ratio(line.amount, price.per)
        else return :unknown(:no_conversion(ingredient.name, line.amount.unit, price.per.unit))
      :packs(index, before_trimming(usable, ingredient.trim_yield))
    }
    :recipe(index) => {
      recipe = known.recipes[index]
      :method(method) = recipe.body else return :of_mistaken_recipe
      count = method.units.ratio(line.amount, method.makes)
        else return :unknown(:no_conversion(recipe.name, line.amount.unit, method.makes.unit))
      :batches(index, count)
    }
  }
}

// Returns how much to buy.
fn before_trimming(usable: Positive, trim_yield: Yield) -> Positive {
  // Trimming what's bought leaves just what's needed.
  claim usable.is_ratio(result.top() * trim_yield.top(), result.bottom() * trim_yield.bottom())

  claim result.value() == usable.value().over(trim_yield.value())

  // We never buy less than we serve.
  claim result.top() * usable.bottom() >= usable.top() * result.bottom()

  bought = usable.over(trim_yield)

  // Without this step, the proof takes a long search.
  proof is_no_less(bought, usable, trim_yield.top(), trim_yield.bottom())
  bought
}
