// Why what's proved of the shopping lists is true of the wanted lines.
part of service

import ../rational

// ## Which lines are planned

spec fn stands_for(known: Kitchen, line: Use, each: Inputs) -> Bool {
  opaque
  each.problems.is_empty() == inputs.is_complete(known, line) and every used: Int {
    each.recipes_used.has(used) == (known.find(line.name) is some(:recipe(named)) and named == used)
  }
}

spec fn stand_for_each(known: Kitchen, lines: [Use], each_line: [Inputs]) -> Bool {
  each_line.size == lines.size
    and every at, line in lines { stands_for(known, line, each_line[at]) }
}

proof fn is_one_line(known: Kitchen, lines: [Use], each: Inputs) {
  require lines.size == 1, each.stand_for(known, lines)
  claim stands_for(known, lines[0], each)
}

spec fn is_clear(line: Inputs, batches: Map<Int, Batch>) -> Bool {
  line.problems.is_empty() and every used in line.recipes_used { blocks_nothing(batches, used) }
}

spec fn blocks_nothing(batches: Map<Int, Batch>, used: Int) -> Bool {
  if batches.get(used) is some(:blocked(reasons)) { reasons.is_empty() }
}

spec fn is_faultless(known: Kitchen, recipe: Int) -> Bool {
  inputs.are_complete(known, menus.lines_of(known, recipe))
    and menus.mistakes_of(known, recipe).is_empty()
}

proof fn has_no_fault(known: Kitchen, recipe: Int) {
  require every fault: inputs.Fault { not menus.has_fault(known, recipe, fault) }
  claim is_faultless(known, recipe)

  prove every line in menus.lines_of(known, recipe) { inputs.is_complete(known, line) } by {
    prove not menus.has_fault(known, recipe, :gap(line))
  }

  if menus.mistakes_of(known, recipe).first() is some(mistake) {
    prove menus.has_fault(known, recipe, :mistake(mistake))
  }
}

proof fn is_judged(
  known: Kitchen,
  line: Use,
  each: Inputs,
  batches: Map<Int, Batch>,
  all: [Problem],
) {
  require stands_for(known, line, each)
  require shopping.are_right(known, batches), shopping.are_told(known, batches, all)
  require every used in each.recipes_used { batches.has(used) }
  claim if is_clear(each, batches) {
    has_no_problem(known, line)
  } else {
    not is_sound(known, line)
  }

  unfold stands_for(known, line, each)
  unfold shopping.all_inherit(known, batches)
  if is_clear(each, batches) and known.find(line.name) is some(:recipe(dish)) {
    prove each.recipes_used.has(dish), batches.get(dish) is some(:needs(_))
    prove every route: Route, below: Int {
      if route.leads(known, dish, below) { is_faultless(known, below) }
    } by {
      shopping.tells_of_every_fault(known, batches, all)
      prove every fault: inputs.Fault { not menus.has_fault(known, below, fault) }
      has_no_fault(known, below)
    }
  }
}

// ## The food cost

proof fn is_the_only_cost(
  known: Kitchen,
  lines: [Use],
  wanted: Inputs,
  batches: Map<Int, Batch>,
  cost: Fraction,
) {
  spec prices = costing.pack_prices(known)
  spec costs = shopping.costs_of(known, batches, prices)

  require wanted.stand_for(known, lines), shopping.are_right(known, batches)
  require every dish, _ in wanted.batches { batches.get(dish) is some(:needs(_)) }
  require cost.value() == prices.of(wanted.packs).plus(costs.of(wanted.batches))

  claim is_cost_of(cost, known, lines)

  prove every menu: Menu, valuation: Valuation {
    if menu.is_closed(known)
        and (every dish, _ in wanted.batches { menu.recipes.has(dish) })
        and menu.balances(known, valuation)
        and identical(valuation.packs, prices) {
      valuation.batches.of(wanted.batches) == costs.of(wanted.batches)
    }
  } by {
    worth.same_values(SpecMap.of(wanted.batches), valuation.batches, costs)
  }
}
