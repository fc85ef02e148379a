// Solves recipes that use each other, as simultaneous equations.
//
// The unknowns are shopping lists and not costs, so one solution gives the whole breakdown, and
// whether a loop is possible doesn't depend on any price.
part proofs/solver

import ./fraction { Positive }
import ./quantities { Quantities, add_scaled, divide }
import ./rational { Rational }
import ./worth { Valuation, Values }

// What goes into one batch: batches of the recipes that are being solved, by their equations'
// indexes, and purchased ingredients.
pub data Equation { batches: Quantities, purchases: Quantities }

// Whether the batch at `index` is valued at just what goes into it.
pub spec fn Equation.balances(self, index: Int, valuation: Valuation) -> Bool {
  valuation.batches.at(index) == valuation.of(@purchases, @batches)
}

// Whether it's valued at more than the batches that it consumes. Prices play no part in that.
pub spec fn Equation.gains(self, index: Int, values: Values) -> Bool {
  values.of(@batches).is_less_than(values.at(index))
}

pub spec fn all_balance(equations: [Equation], valuation: Valuation) -> Bool {
  every index, equation in equations { equation.balances(index, valuation) }
}

pub spec fn all_gain(equations: [Equation], values: Values) -> Bool {
  every index, equation in equations { equation.gains(index, values) }
}

pub spec fn none_gain(equations: [Equation], values: Values) -> Bool {
  every index, equation in equations { not equation.gains(index, values) }
}

// Whether each batch is valued at the price of its shopping list.
pub spec fn is_priced_by(solution: [Quantities], valuation: Valuation) -> Bool {
  every index, packs in solution { valuation.batches.at(index) == valuation.packs.of(packs) }
}

// Returns all that has to be bought for one batch of each recipe, or none if some of them
// together consume as much as they make, or more.
pub fn solve(equations: [Equation]) -> List<Quantities>? {
  require every equation in equations {
    equation.batches.all((used, _) => 0 <= used < equations.size)
  }

  claim if result is some(solution) { is_balanced(equations, solution) }

  // At any prices, the shopping lists give costs that satisfy the equations, and no other costs do.
  claim if result is some(solution) {
    solution.size == equations.size and every valuation: Valuation {
      all_balance(equations, valuation) == is_priced_by(solution, valuation)
    }
  }

  // Recipes are solved if there's any way to value their batches by which each makes more than it
  // consumes.
  claim if result is none {
    every values: Values { not all_gain(equations, values) }
  }

  // They aren't if there's a way by which none does, other than valuing them all at nothing.
  claim if result is not none {
    every values: Values {
      if none_gain(equations, values) {
        every index in 0..equations.size { values.at(index) == rational.zero() }
      }
    }
  }

  rewritten = try eliminate(equations)
  prove every values: Values {
    if none_gain(rewritten, values) {
      every index in 0..rewritten.size { values.at(index) == rational.zero() }
    }
  } by {
    worthless_from(rewritten, values, 0)
  }

  solution = substitute_back(rewritten)
  if not is_balanced(equations, solution) { panic("a solution satisfies its equations") }
  solution
}

// Whether each batch's shopping list is just its own purchases plus those for the batches it uses.
fn is_balanced(equations: [Equation], solution: [Quantities]) -> Bool {
  if solution.size != equations.size { return false }
  for index, equation in equations {
    var needed = equation.purchases
    for used, batches in equation.batches { add_scaled(edit needed, solution[used], batches) }
    if needed != solution[index] { return false }
  }

  true
}

// Gaussian elimination. It rewrites each equation to use only the recipes after it.
//
// Once the earlier recipes have been replaced by what goes into them, an equation shows how much of
// its own batch a recipe takes back, by every route through those. The rest is its pivot. The
// recipes can make more than they consume exactly when every pivot is positive (the Hawkins-Simon
// condition), so no rows are ever swapped, and no number is ever negative.
fn eliminate(equations: [Equation]) -> List<Equation>? {
  proved require every equation in equations { equation.uses_only(0, equations.size) }
  claim if result is some(rewritten) {
    rewritten.size == equations.size
      and is_triangular(rewritten, equations.size)
      and say_the_same(equations, rewritten)
  }

  claim if result is none {
    every values: Values { not all_gain(equations, values) }
  }

  var rewritten = List<Equation>()
  for index, original in equations {
    invariant rewritten.size == index, is_triangular(rewritten, equations.size)

    var equation = original
    for earlier, replacement in rewritten {
      invariant equation.uses_only(earlier, equations.size)

      spec before = equation
      equation.replace(earlier, replacement)
      proof one_more_replaced(original, before, equation, rewritten, earlier)
    }

    spec replaced = equation
    if not equation.net_out(index) { return none }

    proof one_more_equation(equations[..index], rewritten, original, replaced, equation)
    rewritten.push(equation)
  }

  rewritten
}

// Replaces any batches of the recipe `earlier` by what goes into them.
fn Equation.replace(edit self, earlier: Int, replacement: Equation) {
  claim every used, _ in @batches {
    replacement.batches.has(used) or (used != earlier and (old @batches).has(used))
  }

  claim is_replaced(old self, self, earlier, replacement)

  spec before = self
  batches = @batches.swap_remove(earlier) else return

  spec others = @batches
  add_scaled(edit @batches, replacement.batches, batches)
  add_scaled(edit @purchases, replacement.purchases, batches)
  proof replaces(before, others, self, earlier, replacement)
}

// Spreads what goes in over the part of the batch that isn't taken back. Returns false if that's
// none of it.
fn Equation.net_out(edit self, index: Int) -> Bool {
  claim if result {
    every used, _ in @batches { used != index and (old @batches).has(used) }
  }

  claim if result { are_equivalent(old self, self, index) }
  claim if not result {
    every values: Values { not (old self).gains(index, values) }
  }

  spec before = self
  taken_back = @batches.swap_remove(index) else return true
  spec others = @batches
  net_output = taken_back.rest_of_one() else {
    proof never_gains(before, index)
    return false
  }

  divide(edit @batches, net_output)
  divide(edit @purchases, net_output)
  proof nets_out(before, others, self, index, net_output.value())
  true
}

fn substitute_back(rewritten: [Equation]) -> List<Quantities> {
  proved require is_triangular(rewritten, rewritten.size)
  claim result.size == rewritten.size
  claim every valuation: Valuation {
    all_balance(rewritten, valuation) == is_priced_by(result, valuation)
  }

  var solution = List.filled(rewritten.size, Quantities())
  for index, equation in reverse rewritten {
    invariant solution.size == rewritten.size, is_solved_from(rewritten, solution, index)

    needed = equation.shopping_list(solution)
    solution[index] = needed
  }

  solution
}

// Returns its own purchases, plus those for the batches that it uses.
fn Equation.shopping_list(self, solution: [Quantities]) -> Quantities {
  proved require @uses_only(0, solution.size)
  claim every valuation: Valuation {
    if @is_priced_by(solution, valuation) {
      valuation.packs.of(result) == valuation.of(@purchases, @batches)
    }
  }

  var needed = @purchases
  spec var rest = SpecMap.of(@batches)
  for later, batches in @batches {
    invariant worth.are_same(rest, _rest)
    invariant every valuation: Valuation {
      if @is_priced_by(solution, valuation) {
        valuation.packs.of(needed).plus(valuation.batches.of_entries(rest))
          == valuation.of(@purchases, @batches)
      }
    }

    spec before = needed
    add_scaled(edit needed, solution[later], batches)
    prove every valuation: Valuation {
      if @is_priced_by(solution, valuation) {
        valuation.packs.of(needed).plus(valuation.batches.of_entries(rest.without(later)))
          == valuation.packs.of(before).plus(valuation.batches.of_entries(rest))
      }
    } by {
      worth.move(valuation.packs.of(before), rest, later, valuation.batches)
    }

    spec rest = rest.without(later)
  }

  proof worth.none_left(rest)
  needed
}
