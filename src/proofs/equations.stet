// Why a group's equations say just what its recipes' lines do.
part of shopping

pub spec fn stand_for_all(known: Kitchen, direct: [Inputs]) -> Bool {
  opaque
  direct.size == known.recipes.size
    and every recipe, each in direct { each.are_of(known, known.recipes[recipe]) }
}

// What `stand_for_all` says of one recipe.
pub proof fn recall(known: Kitchen, direct: [Inputs], recipe: Int) {
  require stand_for_all(known, direct), 0 <= recipe < direct.size

  spec each = direct[recipe]
  claim direct.size == known.recipes.size
  claim each.problems.is_empty()
    == (not inputs.has_mistakes(known, recipe)
      and inputs.are_complete(known, lines_of(known, recipe)))
  claim every used: Int {
    each.recipes_used.has(used) == uses_recipe(known, recipe, used)
  }

  claim every used, _ in each.batches { uses_recipe(known, recipe, used) }
  claim if each.problems.is_empty() {
    every used: Int {
      each.batches.has(used)
          == (uses_recipe(known, recipe, used) and not inputs.has_mistakes(known, used))
        and each.packs.has(used) == inputs.names_ingredient(known, lines_of(known, recipe), used)
    }
  }

  claim every valuation: Valuation {
    valuation.of(each.packs, each.batches) == menus.inputs_worth(known, recipe, valuation)
  }

  unfold stand_for_all(known, direct)
  if inputs.has_mistakes(known, recipe) {
    prove every valuation: Valuation {
      valuation.of(each.packs, each.batches) == rational.zero()
    } by {
      worth.nothing(SpecMap.of(each.packs), valuation.packs)
      worth.nothing(SpecMap.of(each.batches), valuation.batches)
    }
  }
}

// The same valuation, with the batches numbered by their positions in the group.
spec fn by_position(group: [Int], valuation: Valuation) -> Valuation {
  opaque

  claim identical(result.packs, valuation.packs)
  claim every at, member in group { result.batches.at(at) == valuation.batches.at(member) }

  Valuation {
    packs: valuation.packs,
    batches: Values { list: group.map(member => valuation.batches.at(member)) },
  }
}

// Whether a recipe is valued at the cost of its batch, if it's finished.
spec fn is_priced(recipe: Int, finished: Map<Int, Batch>, valuation: Valuation) -> Bool {
  if finished.get(recipe) is some(batch) {
    valuation.batches.at(recipe) == batch.cost(valuation.packs)
  }
}

// ## One equation

spec fn is_equation_for(
  equation: Equation,
  recipe: Inputs,
  group: [Int],
  finished: Map<Int, Batch>,
) -> Bool {
  opaque
  every valuation: Valuation {
    if every used, _ in recipe.batches { is_priced(used, finished, valuation) } {
      by_position(group, valuation).of(equation.purchases, equation.batches)
        == valuation.of(recipe.packs, recipe.batches)
    }
  }
}

spec fn worth_with(
  rest: SpecMap<Int, Positive>,
  equation: Equation,
  group: [Int],
  valuation: Valuation,
) -> Rational {
  by_position(group, valuation)
    .of(equation.purchases, equation.batches)
    .plus(valuation.batches.of_entries(rest))
}

spec fn is_equation_but_for(
  rest: SpecMap<Int, Positive>,
  equation: Equation,
  recipe: Inputs,
  group: [Int],
  finished: Map<Int, Batch>,
) -> Bool {
  opaque
  every valuation: Valuation {
    if every used, _ in recipe.batches { is_priced(used, finished, valuation) } {
      worth_with(rest, equation, group, valuation) == valuation.of(recipe.packs, recipe.batches)
    }
  }
}

proof fn no_batches(equation: Equation, recipe: Inputs, group: [Int], finished: Map<Int, Batch>) {
  spec rest = SpecMap.of(recipe.batches)

  require equation.batches.is_empty(), identical(equation.purchases, recipe.packs)

  claim is_equation_but_for(rest, equation, recipe, group, finished)

  worth.none_left(SpecMap.of(equation.batches))
}

proof fn one_more_finished(
  rest: SpecMap<Int, Positive>,
  used: Int,
  before: Equation,
  after: Equation,
  recipe: Inputs,
  group: [Int],
  finished: Map<Int, Batch>,
) {
  spec count = worth.amount_of(rest, used)

  require is_equation_but_for(rest, before, recipe, group, finished)
  require recipe.batches.has(used), finished.has(used), identical(after.batches, before.batches)
  require match finished[used] {
    :needs(packs) => every prices: Values {
      prices.of(after.purchases) == prices.of(before.purchases).plus(count.times(prices.of(packs)))
    }
    :blocked(_) => identical(after.purchases, before.purchases)
  }

  claim is_equation_but_for(rest.without(used), after, recipe, group, finished)

  prove every valuation: Valuation {
    if is_priced(used, finished, valuation) {
      worth_with(rest.without(used), after, group, valuation)
        == worth_with(rest, before, group, valuation)
    }
  } by {
    (packs, batches) = (
      valuation.packs.of(before.purchases),
      by_position(group, valuation).batches.of(before.batches),
    )
    rational.identities(count)
    rational.identities(packs)
    rational.plus_swaps(packs, batches, count.times(valuation.batches.at(used)))
    worth.move(packs.plus(batches), rest, used, valuation.batches)
  }
}

proof fn one_more_member(
  rest: SpecMap<Int, Positive>,
  used: Int,
  position: Int,
  before: Equation,
  after: Equation,
  recipe: Inputs,
  group: [Int],
  finished: Map<Int, Batch>,
) {
  spec count = worth.amount_of(rest, used)

  require is_equation_but_for(rest, before, recipe, group, finished)
  require 0 <= position < group.size,
    group[position] == used,
    identical(after.purchases, before.purchases)
  require every values: Values {
    values.of(after.batches) == values.of(before.batches).plus(count.times(values.at(position)))
  }

  claim is_equation_but_for(rest.without(used), after, recipe, group, finished)

  prove every valuation: Valuation {
    worth_with(rest.without(used), after, group, valuation)
      == worth_with(rest, before, group, valuation)
  } by {
    (packs, batches) = (
      valuation.packs.of(before.purchases),
      by_position(group, valuation).batches.of(before.batches),
    )
    rational.plus_regroups(packs, batches, count.times(valuation.batches.at(used)))
    worth.move(packs.plus(batches), rest, used, valuation.batches)
  }
}

proof fn all_batches(
  rest: SpecMap<Int, Positive>,
  equation: Equation,
  recipe: Inputs,
  group: [Int],
  finished: Map<Int, Batch>,
) {
  require is_equation_but_for(rest, equation, recipe, group, finished),
    every key: Int { not rest.has(key) }
  claim is_equation_for(equation, recipe, group, finished)

  worth.none_left(rest)
}

// ## A group's equations

// Whether each finished recipe that the group uses is valued at its cost.
spec fn is_priced_below(
  known: Kitchen,
  group: [Int],
  finished: Map<Int, Batch>,
  valuation: Valuation,
) -> Bool {
  every member in group {
    every used: Int {
      if uses_recipe(known, member, used) { is_priced(used, finished, valuation) }
    }
  }
}

spec fn are_equations_for(
  known: Kitchen,
  group: [Int],
  finished: Map<Int, Batch>,
  equations: [Equation],
) -> Bool {
  equations.size == group.size and every valuation: Valuation {
    if is_priced_below(known, group, finished, valuation) {
      every at, equation in equations {
        by_position(group, valuation).of(equation.purchases, equation.batches)
          == menus.inputs_worth(known, group[at], valuation)
      }
    }
  }
}

proof fn in_terms_of_lines(
  known: Kitchen,
  direct: [Inputs],
  group: [Int],
  finished: Map<Int, Batch>,
  equations: [Equation],
) {
  require stand_for_all(known, direct), equations.size == group.size
  require every at, equation in equations {
    0 <= group[at] < direct.size and is_equation_for(equation, direct[group[at]], group, finished)
  }

  claim are_equations_for(known, group, finished, equations)

  prove every member in group {
    (every used, _ in direct[member].batches { uses_recipe(known, member, used) })
      and every valuation: Valuation {
        valuation.of(direct[member].packs, direct[member].batches)
          == menus.inputs_worth(known, member, valuation)
      }
  } by {
    recall(known, direct, member)
  }
}

// Given the costs below it, the group balances just if each member is valued at its shopping list.
// And if no member gains while all that's below is worthless, so are the members.
spec fn solves(
  known: Kitchen,
  group: [Int],
  finished: Map<Int, Batch>,
  solution: [Quantities],
) -> Bool {
  opaque
  solution.size == group.size
    and (every valuation: Valuation {
      if is_priced_below(known, group, finished, valuation) {
        (every member in group { menus.balances(known, member, valuation) })
          == every at, member in group {
            valuation.batches.at(member) == valuation.packs.of(solution[at])
          }
      }
    })
    and every values: Values {
      if is_priced_below(known, group, finished, menus.unpriced(values))
          and every member in group { not menus.gains(known, member, values) } {
        every member in group { values.at(member) == rational.zero() }
      }
    }
}

pub proof fn is_free(packs: Quantities, batches: Quantities, values: Values) {
  claim menus.unpriced(values).packs.of(packs) == rational.zero()
  claim menus.unpriced(values).of(packs, batches) == values.of(batches)
}

proof fn same_gains(
  known: Kitchen,
  group: [Int],
  finished: Map<Int, Batch>,
  equations: [Equation],
  values: Values,
) {
  spec placed = by_position(group, menus.unpriced(values)).batches

  require are_equations_for(known, group, finished, equations)
  require is_priced_below(known, group, finished, menus.unpriced(values))

  claim every at, equation in equations {
    equation.gains(at, placed) == menus.gains(known, group[at], values)
  } by {
    is_free(equation.purchases, equation.batches, placed)
  }
}

proof fn solution_holds(
  known: Kitchen,
  group: [Int],
  finished: Map<Int, Batch>,
  equations: [Equation],
  solution: [Quantities],
) {
  require are_equations_for(known, group, finished, equations), solution.size == group.size
  require every valuation: Valuation {
    solver.all_balance(equations, valuation) == solver.is_priced_by(solution, valuation)
  }

  require every values: Values {
    if solver.none_gain(equations, values) {
      every index in 0..equations.size { values.at(index) == rational.zero() }
    }
  }

  claim solves(known, group, finished, solution)

  prove every valuation: Valuation {
    if is_priced_below(known, group, finished, valuation) {
      (every member in group { menus.balances(known, member, valuation) })
        == every at, member in group {
          valuation.batches.at(member) == valuation.packs.of(solution[at])
        }
    }
  } by {
    placed = by_position(group, valuation)

    prove solver.all_balance(equations, placed)
      == every member in group { menus.balances(known, member, valuation) }
  }

  prove every values: Values {
    if is_priced_below(known, group, finished, menus.unpriced(values))
        and every member in group { not menus.gains(known, member, values) } {
      every member in group { values.at(member) == rational.zero() }
    }
  } by {
    same_gains(known, group, finished, equations, values)
    prove solver.none_gain(equations, by_position(group, menus.unpriced(values)).batches)
  }
}

// The same values, but with nothing for the recipes outside the group.
pub spec fn within(group: [Int], values: Values) -> Values {
  opaque

  claim result.list.size == values.list.size
  claim every recipe: Int {
    result.at(recipe) == if group.has(recipe) { values.at(recipe) } else { rational.zero() }
  }

  Values {
    list: range_list(0, values.list.size)
      .map(recipe => if group.has(recipe) { values.at(recipe) } else { rational.zero() }),
  }
}

proof fn nothing_below(known: Kitchen, group: [Int], finished: Map<Int, Batch>, values: Values) {
  require every member in group { not finished.has(member) }
  claim is_priced_below(known, group, finished, menus.unpriced(within(group, values)))
}

pub proof fn still_gains(
  known: Kitchen,
  direct: [Inputs],
  group: [Int],
  member: Int,
  values: Values,
) {
  require stand_for_all(known, direct), 0 <= member < direct.size, group.has(member)
  require menus.gains(known, member, values)
  claim menus.gains(known, member, within(group, values))

  (recipe, low) = (direct[member], within(group, values))
  recall(known, direct, member)
  is_free(recipe.packs, recipe.batches, values)
  is_free(recipe.packs, recipe.batches, low)
  prove every key: Int { not values.at(key).is_less_than(low.at(key)) } by {
    rational.order_is_total(values.at(key), values.at(key))
  }

  worth.no_dearer(SpecMap.of(recipe.batches), low, values)
  rational.at_most_chains(low.of(recipe.batches), values.of(recipe.batches), values.at(member))
}

proof fn refusal_holds(
  known: Kitchen,
  direct: [Inputs],
  group: [Int],
  finished: Map<Int, Batch>,
  equations: [Equation],
) {
  require stand_for_all(known, direct), are_equations_for(known, group, finished, equations)
  require every member in group { 0 <= member < direct.size and not finished.has(member) }
  require every values: Values { not solver.all_gain(equations, values) }
  claim not is_possible_loop(known, group)

  prove every values: Values {
    not every member in group { menus.gains(known, member, values) }
  } by {
    low = within(group, values)
    prove every member in group { menus.gains(known, member, low) } by {
      still_gains(known, direct, group, member, values)
    }

    nothing_below(known, group, finished, values)
    same_gains(known, group, finished, equations, low)
  }
}
