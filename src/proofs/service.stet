// Why what's proved of the shopping lists is true of the wanted lines.
part of service

// ## Which lines are planned

spec fn stands_for(known: Kitchen, line: Use, each: Inputs) -> Bool {
  opaque
  each.problems.is_empty() == inputs.is_complete(known, line) and every used: Int {
    each.recipes_used.has(used) == (known.find(line.name) is some(:recipe(named)) and named == used)
  }
}

spec fn stand_for_each(known: Kitchen, lines: [Use], each_line: [Inputs]) -> Bool {
  each_line.size == lines.size
    and every at, line in lines { stands_for(known, line, each_line[at]) }
}

proof fn is_one_line(known: Kitchen, lines: [Use], each: Inputs) {
  require lines.size == 1, each.stand_for(known, lines)
  claim stands_for(known, lines[0], each)
}

spec fn is_clear(line: Inputs, batches: [Batch]) -> Bool {
  line.problems.is_empty() and every used in line.recipes_used { blocks_nothing(batches, used) }
}

spec fn blocks_nothing(batches: [Batch], used: Int) -> Bool {
  if batches.get(used) is some(:blocked(reasons)) { reasons.is_empty() }
}

// Whether the right recipes are blocked.
spec fn are_verdicts(known: Kitchen, batches: [Batch]) -> Bool {
  opaque
  batches.size == known.recipes.size
    and costing.all_inherit(known, batches)
    and (every recipe, batch in batches {
      shopping.has_a_reason(batch) and if batch is :needs(_) { is_faultless(known, recipe) }
    })
    and every menu: Menu {
      if menu.is_sound(known) {
        every recipe in menu.recipes { batches[recipe] is :needs(_) }
      }
    }
}

spec fn is_faultless(known: Kitchen, recipe: Int) -> Bool {
  inputs.are_complete(known, menus.lines_of(known, recipe))
    and menus.mistakes_of(known, recipe).is_empty()
    and not menus.is_impossible(known, recipe)
}

proof fn tell_the_truth(known: Kitchen, batches: [Batch], all: [Problem]) {
  require batches.size == known.recipes.size, costing.all_inherit(known, batches)
  require every recipe, batch in batches {
    shopping.has_a_reason(batch)
      and batch.tells_of_gaps(known, recipe, all)
      and batch.tells_of_mistakes(known, recipe, all)
      and (batch is :blocked(_) or not menus.is_impossible(known, recipe))
  }

  require every menu: Menu {
    if menu.is_sound(known) {
      every recipe in menu.recipes { batches[recipe] is :needs(_) }
    }
  }

  claim are_verdicts(known, batches)
}

proof fn is_judged(known: Kitchen, line: Use, each: Inputs, batches: [Batch]) {
  require stands_for(known, line, each), are_verdicts(known, batches)
  claim if is_clear(each, batches) {
    has_no_problem(known, line)
  } else {
    not is_sound(known, line)
  }

  unfold stands_for(known, line, each)
  unfold are_verdicts(known, batches)
  if is_clear(each, batches) and known.find(line.name) is some(:recipe(dish)) {
    prove each.recipes_used.has(dish), dish < batches.size, batches[dish] is :needs(_)
    prove every route: Route, below: Int {
      if route.leads(known, dish, below) { is_faultless(known, below) }
    } by {
      costing.inherits_along(known, batches, route, route.recipes.size - 1)
    }
  }
}

// ## The food cost

spec fn are_forced(known: Kitchen, batches: [Batch]) -> Bool {
  every recipe, batch in batches { batch is :blocked(_) or batch.is_forced(known, recipe) }
}

spec fn costs_of(batches: [Batch], prices: Values) -> Values {
  opaque

  claim every recipe, batch in batches { result.at(recipe) == batch.cost(prices) }

  Values { list: batches.map(batch => batch.cost(prices)) }
}

proof fn is_the_only_cost(
  known: Kitchen,
  lines: [Use],
  wanted: Inputs,
  batches: [Batch],
  cost: Fraction,
) {
  spec prices = costing.pack_prices(known)
  spec costs = costs_of(batches, prices)

  require wanted.stand_for(known, lines), are_forced(known, batches)
  require every dish, _ in wanted.batches { batches.get(dish) is some(:needs(_)) }
  require cost.value() == prices.of(wanted.packs).plus(costs.of(wanted.batches))

  claim is_cost_of(cost, known, lines)

  prove every menu: Menu, valuation: Valuation {
    if menu.is_closed(known)
        and (every dish, _ in wanted.batches { menu.recipes.has(dish) })
        and menu.balances(known, valuation)
        and identical(valuation.packs, prices) {
      valuation.batches.of(wanted.batches) == costs.of(wanted.batches)
    }
  } by {
    worth.same_values(SpecMap.of(wanted.batches), valuation.batches, costs)
  }
}
