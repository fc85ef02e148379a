// Why what's proved of the shopping lists is true of the costs.
part of costing

// ## Sums

proof fn sum_without(purchases: [Purchase], at: Int) {
  require 0 <= at < purchases.size
  decreases purchases.size
  claim sum_of_costs(purchases)
    == sum_of_costs(purchases.without(at)).plus(purchases[at].cost.value())

  (others, last) = (purchases[..purchases.size - 1], purchases[purchases.size - 1])
  if at < others.size {
    sum_without(others, at)
    rational.plus_swaps(
      sum_of_costs(others.without(at)),
      purchases[at].cost.value(),
      last.cost.value(),
    )
  }
}

proof fn same_sum(a: [Purchase], b: [Purchase]) {
  require is_permutation(a, b)
  decreases a.size
  claim sum_of_costs(a) == sum_of_costs(b)

  if a.last() is some(last) {
    if b.find_where(purchase => identical(purchase, last)) is some(at) {
      sum_without(b, at)
      same_sum(a[..a.size - 1], b.without(at))
    }
  }
}

// ## Outcomes

spec fn Outcome.is_of(self, known: Kitchen, recipe: Recipe, batch: Batch) -> Bool {
  match batch {
    :blocked(blockers) => self is :refused(reasons)
      and every blocker in blockers { reasons.has(blocker) }
    :needs(packs) => match self {
      :refused(_) => has_unknown_portion(recipe)
      :costed(found) => found.basis.suits(recipe) and found.is_of(known, packs, share_of(recipe))
    }
  }
}

spec fn are_outcomes(known: Kitchen, batches: Map<Int, Batch>, costs: [RecipeCost]) -> Bool {
  costs.size <= known.recipes.size and every dish, cost in costs {
    cost.name == known.recipes[dish].name
      and batches.has(dish)
      and cost.outcome.is_of(known, known.recipes[dish], batches[dish])
  }
}

proof fn refuses_every_fault(
  known: Kitchen,
  batches: Map<Int, Batch>,
  costs: [RecipeCost],
  noted: [Problem],
  all: [Problem],
) {
  require are_outcomes(known, batches, costs), problems.are_kept(noted, all)
  require shopping.are_right(known, batches), shopping.are_told(known, batches, noted)
  claim every dish, cost in costs {
    every route: Route, below: Int, fault: Fault {
      if route.leads(known, dish, below) and menus.has_fault(known, below, fault) {
        cost.outcome.tells_of(known, fault, all)
      }
    }
  } by {
    shopping.tells_of_every_fault(known, batches, noted)
    prove batches[dish].tells_of(known, fault, noted)
  }
}

proof fn costs_what_is_sound(known: Kitchen, batches: Map<Int, Batch>, costs: [RecipeCost]) {
  require are_outcomes(known, batches, costs), shopping.are_right(known, batches)
  require costs.size == known.recipes.size
  claim every menu: Menu {
    if menu.is_sound(known) {
      every dish in menu.recipes {
        costs[dish].outcome is :costed(_) or has_unknown_portion(known.recipes[dish])
      }
    }
  } by {
    prove every dish in menu.recipes { shopping.is_sound(known, dish) } by {
      unfold shopping.is_sound(known, dish)
    }
  }
}

proof fn can_balance(known: Kitchen, batches: Map<Int, Batch>, costs: [RecipeCost]) {
  require are_outcomes(known, batches, costs), shopping.are_right(known, batches)
  claim every prices: Values {
    any menu: Menu, valuation: Valuation {
      menu.is_closed(known)
        and identical(valuation.packs, prices)
        and menu.balances(known, valuation)
        and every dish, cost in costs { cost.outcome is :refused(_) or menu.recipes.has(dish) }
    }
  } by {
    listed = Menu {
      recipes: range_list(0, known.recipes.size)
        .filter(recipe => batches.get(recipe) is some(:needs(_))),
    }

    priced = Valuation { packs: prices, batches: shopping.costs_of(known, batches, prices) }
    unfold shopping.all_inherit(known, batches)
    unfold shopping.all_balance(known, batches)
    prove every recipe, batch in batches { listed.recipes.has(recipe) == (batch is :needs(_)) }
    prove shopping.are_priced(batches, priced)
    prove listed.is_closed(known), listed.balances(known, priced)
  }
}

proof fn has_the_only_cost(known: Kitchen, batches: Map<Int, Batch>, costs: [RecipeCost]) {
  require are_outcomes(known, batches, costs), shopping.are_right(known, batches)
  claim every dish, cost in costs {
    every menu: Menu, valuation: Valuation {
      if cost.outcome is :costed(found)
          and menu.is_closed(known)
          and menu.recipes.has(dish)
          and menu.balances(known, valuation)
          and identical(valuation.packs, pack_prices(known)) {
        found.total.value() == share_of(known.recipes[dish]).times(valuation.batches.at(dish))
      }
    }
  } by {
    unfold batches[dish].is_forced(known, dish)
  }
}

// ## Ingredients that are sold loose

// Whether the dish's batch, and those behind it, are valued at just what goes into them.
spec fn is_valued(known: Kitchen, dish: Int, menu: Menu, valuation: Valuation) -> Bool {
  menu.is_closed(known) and menu.recipes.has(dish) and menu.balances(known, valuation)
}

spec fn is_only_total(known: Kitchen, dish: Size, total: Rational) -> Bool {
  dish < known.recipes.size and every menu: Menu, valuation: Valuation {
    if is_valued(known, dish, menu, valuation) and identical(valuation.packs, pack_prices(known)) {
      total == share_of(known.recipes[dish]).times(valuation.batches.at(dish))
    }
  }
}

proof fn can_value(known: Kitchen, costs: [RecipeCost], given: Values, dish: Size) {
  require dish < costs.size, costs[dish].outcome is :costed(_)
  require every prices: Values {
    any menu: Menu, valuation: Valuation {
      menu.is_closed(known)
        and identical(valuation.packs, prices)
        and menu.balances(known, valuation)
        and every at, cost in costs { cost.outcome is :refused(_) or menu.recipes.has(at) }
    }
  }

  claim any menu: Menu, valuation: Valuation {
    is_valued(known, dish, menu, valuation) and identical(valuation.packs, given)
  }
}

proof fn same_total(
  known: Kitchen,
  marked: Kitchen,
  dish: Size,
  before: Rational,
  after: Rational,
) {
  require known.is_same_but_for_loose(marked)
  require is_only_total(known, dish, before), is_only_total(marked, dish, after)
  require any menu: Menu, valuation: Valuation {
    is_valued(known, dish, menu, valuation) and identical(valuation.packs, pack_prices(known))
  }

  claim before == after

  same_equations(known, marked)
}

proof fn same_equations(known: Kitchen, marked: Kitchen) {
  require known.is_same_but_for_loose(marked)
  claim every menu: Menu { menu.is_closed(known) == menu.is_closed(marked) }

  claim every recipe: Int, valuation: Valuation {
    menus.inputs_worth(known, recipe, valuation) == menus.inputs_worth(marked, recipe, valuation)
  } by {
    same_worth(known, marked, menus.lines_of(known, recipe), valuation)
  }
}

proof fn same_worth(known: Kitchen, marked: Kitchen, lines: [Use], valuation: Valuation) {
  require known.is_same_but_for_loose(marked)
  decreases lines.size
  claim inputs.lines_worth(known, lines, valuation) == inputs.lines_worth(marked, lines, valuation)

  if lines.last() is some(last) {
    same_worth(known, marked, lines[..lines.size - 1], valuation)
  }
}
