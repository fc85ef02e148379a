// Why what's proved of the shopping lists is true of the wanted lines.
part of service

import ../rational

// ## Which lines are planned

spec fn stands_for(known: Kitchen, line: Use, each: Inputs) -> Bool {
  opaque
  each.problems.is_empty() == inputs.is_complete(known, line) and every used: Int {
    each.recipes_used.has(used) == (known.find(line.name) is some(:recipe(named)) and named == used)
  }
}

spec fn stand_for_each(known: Kitchen, lines: [Use], each_line: [Inputs]) -> Bool {
  each_line.size == lines.size
    and every at, line in lines { stands_for(known, line, each_line[at]) }
}

proof fn is_one_line(known: Kitchen, lines: [Use], each: Inputs) {
  require lines.size == 1, each.stand_for(known, lines)
  claim stands_for(known, lines[0], each)
}

spec fn is_clear(line: Inputs, batches: Map<Int, Batch>) -> Bool {
  line.problems.is_empty() and every used in line.recipes_used { blocks_nothing(batches, used) }
}

spec fn blocks_nothing(batches: Map<Int, Batch>, used: Int) -> Bool {
  if batches.get(used) is some(:blocked(reasons)) { reasons.is_empty() }
}

// Whether the right ones of these recipes are blocked.
spec fn are_verdicts(known: Kitchen, batches: Map<Int, Batch>) -> Bool {
  opaque
  every recipe, batch in batches {
    match batch {
      :needs(_) => is_faultless(known, recipe) and every used: Int {
        if menus.uses_recipe(known, recipe, used) { batches.get(used) is some(:needs(_)) }
      }
      :blocked(reasons) => not reasons.is_empty() and not shopping.is_sound(known, recipe)
    }
  }
}

spec fn is_faultless(known: Kitchen, recipe: Int) -> Bool {
  inputs.are_complete(known, menus.lines_of(known, recipe))
    and menus.mistakes_of(known, recipe).is_empty()
    and not menus.is_impossible(known, recipe)
}

proof fn tell_the_truth(known: Kitchen, batches: Map<Int, Batch>, all: [Problem]) {
  require shopping.are_right(known, batches), shopping.are_told(known, batches, all)
  claim are_verdicts(known, batches), are_forced(known, batches)
}

// Whatever is behind a recipe with a shopping list has one too.
proof fn is_faultless_along(known: Kitchen, batches: Map<Int, Batch>, route: Route, step: Int) {
  require are_verdicts(known, batches), 0 <= step < route.recipes.size
  require batches.get(route.recipes[0]) is some(:needs(_))
  require route.leads(known, route.recipes[0], route.recipes[route.recipes.size - 1])
  decreases step
  claim batches.get(route.recipes[step]) is some(:needs(_)),
    is_faultless(known, route.recipes[step])

  if step > 0 { is_faultless_along(known, batches, route, step - 1) }
  unfold are_verdicts(known, batches)
}

proof fn is_judged(known: Kitchen, line: Use, each: Inputs, batches: Map<Int, Batch>) {
  require stands_for(known, line, each), are_verdicts(known, batches)
  require every used in each.recipes_used { batches.has(used) }
  claim if is_clear(each, batches) {
    has_no_problem(known, line)
  } else {
    not is_sound(known, line)
  }

  unfold stands_for(known, line, each)
  unfold are_verdicts(known, batches)
  if is_clear(each, batches) and known.find(line.name) is some(:recipe(dish)) {
    prove each.recipes_used.has(dish), batches.get(dish) is some(:needs(_))
    prove every route: Route, below: Int {
      if route.leads(known, dish, below) { is_faultless(known, below) }
    } by {
      is_faultless_along(known, batches, route, route.recipes.size - 1)
    }
  }
}

// ## The food cost

spec fn are_forced(known: Kitchen, batches: Map<Int, Batch>) -> Bool {
  every recipe, batch in batches {
    0 <= recipe < known.recipes.size and (batch is :blocked(_) or batch.is_forced(known, recipe))
  }
}

spec fn costs_of(known: Kitchen, batches: Map<Int, Batch>, prices: Values) -> Values {
  opaque

  claim every recipe, batch in batches {
    if 0 <= recipe < known.recipes.size { result.at(recipe) == batch.cost(prices) }
  }

  Values {
    list: range_list(0, known.recipes.size).map(recipe => {
      if batches.get(recipe) is some(batch) { batch.cost(prices) } else { rational.zero() }
    }),
  }
}

proof fn is_the_only_cost(
  known: Kitchen,
  lines: [Use],
  wanted: Inputs,
  batches: Map<Int, Batch>,
  cost: Fraction,
) {
  spec prices = costing.pack_prices(known)
  spec costs = costs_of(known, batches, prices)

  require wanted.stand_for(known, lines), are_forced(known, batches)
  require every dish, _ in wanted.batches { batches.get(dish) is some(:needs(_)) }
  require cost.value() == prices.of(wanted.packs).plus(costs.of(wanted.batches))

  claim is_cost_of(cost, known, lines)

  prove every menu: Menu, valuation: Valuation {
    if menu.is_closed(known)
        and (every dish, _ in wanted.batches { menu.recipes.has(dish) })
        and menu.balances(known, valuation)
        and identical(valuation.packs, prices) {
      valuation.batches.of(wanted.batches) == costs.of(wanted.batches)
    }
  } by {
    worth.same_values(SpecMap.of(wanted.batches), valuation.batches, costs)
  }
}
