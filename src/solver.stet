// Solves recipes that use each other, as simultaneous equations.
//
// The unknowns are shopping lists and not costs, so one solution gives the whole breakdown, and
// whether a loop is possible doesn't depend on any price.
import ./fraction { Positive }
import ./rational
import ./worth { Values }

// How much there is of each of some numbered things. What there's none of has no entry.
pub type Quantities = Map<Int, Positive>

pub fn add(edit quantities: Quantities, key: Int, more: Positive) {
  claim every other: Int {
    quantities.has(other) == (other == key or (old quantities).has(other))
  }

  claim every values: Values {
    values.of(quantities) == values.of(old quantities).plus(more.value().times(values.at(key)))
  } by {
    rational.identities(more.value())
    worth.one_more(SpecMap.of(quantities), SpecMap.of(old quantities), key, more.value(), values)
  }

  if edit quantities.get(key) is some(had) { had = had.plus(more) } else { quantities[key] = more }
}

pub fn add_scaled(edit quantities: Quantities, more: Quantities, factor: Positive) {
  claim every key: Int {
    quantities.has(key) == (more.has(key) or (old quantities).has(key))
  }

  claim every values: Values {
    values.of(quantities) == values.of(old quantities).plus(factor.value().times(values.of(more)))
  }

  spec var rest = SpecMap.of(more)
  for key, quantity in more {
    invariant worth.are_same(rest, _rest)
    invariant every other: Int {
      quantities.has(other)
        == ((more.has(other) and not rest.has(other)) or (old quantities).has(other))
    }

    invariant every values: Values {
      values.of(quantities).plus(factor.value().times(values.of_entries(rest)))
        == values.of(old quantities).plus(factor.value().times(values.of(more)))
    }

    spec before = quantities
    add(edit quantities, key, quantity.times(factor))
    prove every values: Values {
      values.of(quantities).plus(factor.value().times(values.of_entries(rest.without(key))))
        == values.of(before).plus(factor.value().times(values.of_entries(rest)))
    } by {
      worth.move_scaled(values.of(before), rest, key, factor.value(), values)
    }

    spec rest = rest.without(key)
  }

  prove every values: Values {
    values.of(quantities).plus(factor.value().times(values.of_entries(rest)))
      == values.of(quantities)
  } by {
    worth.nothing(rest, values)
    rational.identities(factor.value())
    rational.identities(values.of(quantities))
  }
}

// What goes into one batch: batches of the recipes that are being solved, by their equations'
// indexes, and purchased ingredients.
pub data Equation { batches: Quantities, purchases: Quantities }

// Returns all that has to be bought for one batch of each recipe, or none if some of them
// together consume as much as they make, or more.
pub fn solve(equations: [Equation]) -> List<Quantities>? {
  require every equation in equations {
    equation.batches.all((used, _) => 0 <= used < equations.size)
  }

  claim if result is some(solution) { is_balanced(equations, solution) }

  solution = substitute_back(try eliminate(equations))
  if not is_balanced(equations, solution) { panic("a solution satisfies its equations") }
  solution
}

// Whether each batch's shopping list is just its own purchases plus those for the batches it uses.
fn is_balanced(equations: [Equation], solution: [Quantities]) -> Bool {
  if solution.size != equations.size { return false }
  for index, equation in equations {
    var needed = equation.purchases
    for used, batches in equation.batches { add_scaled(edit needed, solution[used], batches) }
    if needed != solution[index] { return false }
  }

  true
}

// Gaussian elimination. It rewrites each equation to use only the recipes after it.
//
// Once the earlier recipes have been replaced by what goes into them, an equation shows how much of
// its own batch a recipe takes back, by every route through those. The rest is its pivot. The
// recipes can make more than they consume exactly when every pivot is positive (the Hawkins-Simon
// condition), so no rows are ever swapped, and no number is ever negative.
fn eliminate(equations: [Equation]) -> List<Equation>? {
  var rewritten = List<Equation>()
  for index, original in equations {
    var equation = original
    for earlier, replacement in rewritten {
      batches = equation.batches.swap_remove(earlier) else continue
      add_scaled(edit equation.batches, replacement.batches, batches)
      add_scaled(edit equation.purchases, replacement.purchases, batches)
    }

    if equation.batches.swap_remove(index) is some(taken_back) {
      net_output = try taken_back.rest_of_one()
      for _, edit batches in equation.batches { batches = batches.over(net_output) }
      for _, edit quantity in equation.purchases { quantity = quantity.over(net_output) }
    }

    rewritten.push(equation)
  }

  rewritten
}

fn substitute_back(rewritten: [Equation]) -> List<Quantities> {
  var solution = List.filled(rewritten.size, Quantities())
  for index, equation in reverse rewritten {
    var needed = equation.purchases
    for later, batches in equation.batches { add_scaled(edit needed, solution[later], batches) }
    solution[index] = needed
  }

  solution
}
