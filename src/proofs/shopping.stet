// Why finishing one group at a time keeps every rule for the whole kitchen.
part of shopping

// ## What solve_group returns

spec fn has_a_reason(batch: Batch) -> Bool {
  if batch is :blocked(reasons) { not reasons.is_empty() }
}

spec fn has_those_of(blockers: Set<Int>, used: Int, finished: Map<Int, Batch>) -> Bool {
  if finished.get(used) is some(:blocked(inherited)) {
    every reason in inherited { blockers.has(reason) }
  }
}

spec fn has_blockers(blockers: Set<Int>, recipe: Inputs, finished: Map<Int, Batch>) -> Bool {
  (every reason in recipe.problems { blockers.has(reason) })
    and every used in recipe.recipes_used { has_those_of(blockers, used, finished) }
}

spec fn has_trouble(recipe: Inputs, finished: Map<Int, Batch>) -> Bool {
  not recipe.problems.is_empty()
    or any used in recipe.recipes_used { finished.get(used) is some(:blocked(_)) }
}

spec fn is_solution(
  known: Kitchen,
  direct: [Inputs],
  group: [Int],
  finished: Map<Int, Batch>,
  solution: [Quantities],
) -> Bool {
  solution.size == group.size
    and solves(known, group, finished, solution)
    and every member in group {
      0 <= member < direct.size and is_clear(direct[member], group, finished)
    }
}

// One of the three reasons to block a group.
spec fn has_cause(
  known: Kitchen,
  direct: [Inputs],
  group: [Int],
  finished: Map<Int, Batch>,
) -> Bool {
  (any member in group {
    0 <= member < direct.size and has_trouble(direct[member], finished)
  })
    or not is_possible_loop(known, group)
    or any solution: Solution {
      is_solution(known, direct, group, finished, solution.lists)
        and any packs in solution.lists { packs.is_empty() }
    }
}

spec data Solution { lists: [Quantities] }

spec fn are_solved(
  known: Kitchen,
  direct: [Inputs],
  group: [Int],
  finished: Map<Int, Batch>,
  batches: [Batch],
  solution: [Quantities],
) -> Bool {
  batches.size == group.size
    and is_solution(known, direct, group, finished, solution)
    and every at, batch in batches { batch is :needs(packs) and identical(packs, solution[at]) }
}

spec fn are_blocked(
  known: Kitchen,
  direct: [Inputs],
  group: [Int],
  finished: Map<Int, Batch>,
  batches: [Batch],
  reasons: Set<Int>,
) -> Bool {
  has_cause(known, direct, group, finished)
    and not reasons.is_empty()
    and (every batch in batches { batch is :blocked(own) and identical(own, reasons) })
    and every member in group {
      0 <= member < direct.size and has_blockers(reasons, direct[member], finished)
    }
}

spec fn is_outcome(
  known: Kitchen,
  direct: [Inputs],
  group: [Int],
  finished: Map<Int, Batch>,
  batches: [Batch],
) -> Bool {
  opaque
  batches.size == group.size and group.size > 0 and match batches[0] {
    :blocked(reasons) => are_blocked(known, direct, group, finished, batches, reasons)
    :needs(_) => any solution: Solution {
      are_solved(known, direct, group, finished, batches, solution.lists)
    }
  }
}

proof fn all_clear(direct: [Inputs], group: [Int], finished: Map<Int, Batch>, blockers: Set<Int>) {
  require groups.is_next(direct, group, finished),
    every _, batch in finished { has_a_reason(batch) }
  require every member in group { has_blockers(blockers, direct[member], finished) }
  claim group.size > 0
  claim if blockers.is_empty() {
    every member in group { is_clear(direct[member], group, finished) }
  }
}

proof fn is_solved(
  known: Kitchen,
  direct: [Inputs],
  group: [Int],
  finished: Map<Int, Batch>,
  solution: [Quantities],
  batches: [Batch],
) {
  require group.size > 0, are_solved(known, direct, group, finished, batches, solution)
  claim is_outcome(known, direct, group, finished, batches)
}

proof fn buys_nothing(
  known: Kitchen,
  direct: [Inputs],
  group: [Int],
  finished: Map<Int, Batch>,
  solution: [Quantities],
) {
  require is_solution(known, direct, group, finished, solution),
    any packs in solution { packs.is_empty() }
  claim has_cause(known, direct, group, finished)
}

proof fn is_refused(
  known: Kitchen,
  direct: [Inputs],
  group: [Int],
  finished: Map<Int, Batch>,
  reasons: Set<Int>,
  batches: [Batch],
) {
  require group.size > 0,
    batches.size == group.size,
    are_blocked(known, direct, group, finished, batches, reasons)
  claim is_outcome(known, direct, group, finished, batches)
}

// ## What's true of the finished recipes

spec fn is_joined(
  before: Map<Int, Batch>,
  after: Map<Int, Batch>,
  group: [Int],
  batches: [Batch],
) -> Bool {
  batches.size == group.size
    and (every recipe: Int {
      after.has(recipe) == (before.has(recipe) or group.has(recipe))
    })
    and (every recipe, batch in before { identical(after[recipe], batch) })
    and every at, member in group { identical(after[member], batches[at]) }
}

pub spec fn tell_of_all(known: Kitchen, direct: [Inputs], all: [Problem]) -> Bool {
  every recipe, each in direct {
    each.tell_of_faults(known, lines_of(known, recipe), menus.mistakes_of(known, recipe), all)
  }
}

// Every ingredient at 1 a pack.
spec fn ones(known: Kitchen) -> Values {
  opaque

  claim every bought in 0..known.ingredients.size { result.at(bought) != rational.zero() }

  Values { list: known.ingredients.map(_ => rational.one()) }
}

// ## Gaps and mistakes are told of

proof fn all_still_told(known: Kitchen, direct: [Inputs], noted: [Problem], all: [Problem]) {
  require tell_of_all(known, direct, noted), problems.are_kept(noted, all)
  claim tell_of_all(known, direct, all)
}

proof fn one_more_told(
  known: Kitchen,
  direct: [Inputs],
  group: [Int],
  batches: [Batch],
  before: Map<Int, Batch>,
  after: Map<Int, Batch>,
  noted: [Problem],
  all: [Problem],
) {
  require is_outcome(known, direct, group, before, batches),
    is_joined(before, after, group, batches)
  require are_told(known, before, noted),
    tell_of_all(known, direct, noted),
    problems.are_kept(noted, all)
  claim are_told(known, after, all), tell_of_all(known, direct, all)

  all_still_told(known, direct, noted, all)
  prove every recipe, batch in before { batch.tells_of_faults(known, recipe, all) }

  prove every at, batch in batches { batch.tells_of_faults(known, group[at], all) }
}

// ## One more group

// `groups.is_next`, in terms of the recipes' lines.
spec fn is_next(known: Kitchen, group: [Int], finished: Map<Int, Batch>) -> Bool {
  (every member in group {
    0 <= member < known.recipes.size and not finished.has(member) and every used: Int {
      if uses_recipe(known, member, used) { group.has(used) or finished.has(used) }
    }
  })
    and every menu: Menu {
      if menu.is_closed(known) and any member in group { menu.recipes.has(member) } {
        every member in group { menu.recipes.has(member) }
      }
    }
}

proof fn same_uses(known: Kitchen, direct: [Inputs]) {
  require stand_for_all(known, direct)
  claim direct.size == known.recipes.size
  claim every user, recipe in direct {
    every used: Int {
      recipe.recipes_used.has(used) == uses_recipe(known, user, used)
    }
  }
}

proof fn comes_next(known: Kitchen, direct: [Inputs], group: [Int], finished: Map<Int, Batch>) {
  require stand_for_all(known, direct), groups.is_next(direct, group, finished)
  claim is_next(known, group, finished)

  same_uses(known, direct)
}

// Whether each recipe that the group uses is in it, or has a shopping list.
spec fn rests_on_lists(known: Kitchen, group: [Int], finished: Map<Int, Batch>) -> Bool {
  every member in group {
    every used: Int {
      if uses_recipe(known, member, used) {
        group.has(used) or finished.get(used) is some(:needs(_))
      }
    }
  }
}

proof fn is_forced(
  known: Kitchen,
  group: [Int],
  finished: Map<Int, Batch>,
  solution: [Quantities],
  at: Int,
  batch: Batch,
) {
  require is_next(known, group, finished), rests_on_lists(known, group, finished)
  require every recipe, done in finished { is_right(done, known, recipe) }
  require solves(known, group, finished, solution), 0 <= at < group.size, at < solution.size
  require batch is :needs(packs) and identical(packs, solution[at])
  claim batch.is_forced(known, group[at])

  prove every menu: Menu, valuation: Valuation {
    if menu.is_closed(known) and menu.recipes.has(group[at]) and menu.balances(known, valuation) {
      valuation.batches.at(group[at]) == batch.cost(valuation.packs)
    }
  } by {
    prove every used, done in finished {
      if menu.recipes.has(used) and done is :needs(_) { is_priced(used, finished, valuation) }
    } by {
      unfold done.is_forced(known, used)
    }

    prove is_priced_below(known, group, finished, valuation)
  }

  unfold batch.is_forced(known, group[at])
}

proof fn is_possible(
  known: Kitchen,
  group: [Int],
  finished: Map<Int, Batch>,
  solution: [Quantities],
  member: Int,
) {
  require is_next(known, group, finished), rests_on_lists(known, group, finished)
  require every recipe, done in finished { is_right(done, known, recipe) }
  require solves(known, group, finished, solution), group.has(member)
  claim not menus.is_impossible(known, member)

  prove every values: Values {
    if every other: Int { not menus.gains(known, other, values) } {
      values.at(member) == rational.zero()
    }
  } by {
    prove every used, done in finished {
      if done is :needs(_) { is_priced(used, finished, menus.unpriced(values)) }
    }
  }
}

// The cost of each finished recipe and each member, with every ingredient at 1 a pack.
spec fn at_ones(
  known: Kitchen,
  group: [Int],
  finished: Map<Int, Batch>,
  solution: [Quantities],
) -> Valuation {
  Valuation {
    packs: ones(known),
    batches: Values {
      list: range_list(0, known.recipes.size)
        .map(recipe => cost_at_ones(known, group, finished, solution, recipe)),
    },
  }
}

spec fn cost_at_ones(
  known: Kitchen,
  group: [Int],
  finished: Map<Int, Batch>,
  solution: [Quantities],
  recipe: Int,
) -> Rational {
  if finished.get(recipe) is some(batch) { return batch.cost(ones(known)) }
  packs = solution.get(group.find(recipe) else -1) else return rational.zero()
  ones(known).of(packs)
}

// The first `end` recipes of a sound menu each cost something, since each buys something or uses an
// earlier one.
proof fn cost_something(
  known: Kitchen,
  direct: [Inputs],
  group: [Int],
  menu: Menu,
  valuation: Valuation,
  end: Int,
) {
  require stand_for_all(known, direct), menu.is_sound(known), 0 <= end <= menu.recipes.size
  require identical(valuation.packs, ones(known))
  require every member in group {
    menus.balances(known, member, valuation) and every used: Int {
      if uses_recipe(known, member, used) {
        group.has(used) or valuation.batches.at(used) != rational.zero()
      }
    }
  }

  decreases end
  claim every at in 0..end {
    if group.has(menu.recipes[at]) { valuation.batches.at(menu.recipes[at]) != rational.zero() }
  }

  if end > 0 {
    (last, member) = (end - 1, menu.recipes[end - 1])
    cost_something(known, direct, group, menu, valuation, last)
    same_uses(known, direct)
    if group.has(member) {
      (packs, batches) = (direct[member].packs, direct[member].batches)
      recall(known, direct, member)
      prove menu.buys_something(known, last)
      unfold menu.buys_something(known, last)
      rational.zero_sum(valuation.packs.of(packs), valuation.batches.of(batches))
      prove every bought in 0..known.ingredients.size {
        if packs.has(bought) { valuation.packs.of(packs) != rational.zero() }
      } by {
        worth.something(SpecMap.of(packs), bought, valuation.packs)
      }

      prove every earlier in 0..last {
        if uses_recipe(known, member, menu.recipes[earlier]) {
          valuation.batches.of(batches) != rational.zero()
        }
      } by {
        worth.something(SpecMap.of(batches), menu.recipes[earlier], valuation.batches)
      }
    }
  }
}

// A group on a sound menu has no trouble, is possible, and buys something.
proof fn is_on_sound_menu(
  known: Kitchen,
  direct: [Inputs],
  group: [Int],
  finished: Map<Int, Batch>,
  menu: Menu,
) {
  require stand_for_all(known, direct),
    groups.is_next(direct, group, finished),
    are_right(known, finished)
  require menu.is_sound(known), any member in group { menu.recipes.has(member) }
  claim every member in group { not has_trouble(direct[member], finished) }
  claim is_possible_loop(known, group)
  claim every solution: Solution {
    if solves(known, group, finished, solution.lists) {
      every packs in solution.lists { ones(known).of(packs) != rational.zero() }
    }
  } by {
    all_cost_something(known, direct, group, finished, menu, solution.lists)
  }

  comes_next(known, direct, group, finished)
  same_uses(known, direct)
  prove every member in group { menu.recipes.has(member) }
  prove every used, batch in finished {
    if menu.recipes.has(used) { batch.cost(ones(known)) != rational.zero() }
  } by {
    unfold is_sound(known, used)
  }

  prove every member in group { not has_trouble(direct[member], finished) } by {
    recall(known, direct, member)
  }
}

proof fn all_cost_something(
  known: Kitchen,
  direct: [Inputs],
  group: [Int],
  finished: Map<Int, Batch>,
  menu: Menu,
  solution: [Quantities],
) {
  require stand_for_all(known, direct),
    is_next(known, group, finished),
    all_inherit(known, finished)
  require every at, member in group { not group[..at].has(member) and menu.recipes.has(member) }
  require menu.is_sound(known), solves(known, group, finished, solution)
  require every used, batch in finished {
    if menu.recipes.has(used) { batch.cost(ones(known)) != rational.zero() }
  }

  claim every packs in solution { ones(known).of(packs) != rational.zero() }

  valuation = at_ones(known, group, finished, solution)
  prove are_priced(finished, valuation)
  prove every at, member in group {
    valuation.batches.at(member) == valuation.packs.of(solution[at])
  }

  cost_something(known, direct, group, menu, valuation, menu.recipes.size)
}

proof fn after_solved(
  known: Kitchen,
  direct: [Inputs],
  group: [Int],
  batches: [Batch],
  solution: Solution,
  before: Map<Int, Batch>,
  after: Map<Int, Batch>,
) {
  require stand_for_all(known, direct),
    groups.is_next(direct, group, before),
    are_right(known, before)
  require are_solved(known, direct, group, before, batches, solution.lists),
    is_joined(before, after, group, batches)
  claim are_right(known, after)

  comes_next(known, direct, group, before)
  same_uses(known, direct)
  prove rests_on_lists(known, group, before)
  prove every at, batch in batches { is_right(batch, known, group[at]) } by {
    is_forced(known, group, before, solution.lists, at, batch)
    is_possible(known, group, before, solution.lists, group[at])
    prove every menu: Menu {
      if menu.is_sound(known) and menu.recipes.has(group[at]) {
        batch.cost(ones(known)) != rational.zero()
      }
    } by {
      is_on_sound_menu(known, direct, group, before, menu)
    }

    unfold is_sound(known, group[at])
  }

  prove all_inherit(known, after) by {
    unfold all_inherit(known, before)
    unfold all_inherit(known, after)
  }

  prove every valuation: Valuation {
    if are_priced(after, valuation) {
      every recipe, batch in after {
        batch is :blocked(_) or menus.balances(known, recipe, valuation)
      }
    }
  } by {
    prove are_priced(before, valuation), is_priced_below(known, group, before, valuation)
    prove every at, member in group {
      valuation.batches.at(member) == valuation.packs.of(solution.lists[at])
    }

    unfold all_balance(known, before)
    unfold solves(known, group, before, solution.lists)
    prove every member in group { menus.balances(known, member, valuation) }
  }

  unfold all_balance(known, after)
}

proof fn after_blocked(
  known: Kitchen,
  direct: [Inputs],
  group: [Int],
  batches: [Batch],
  reasons: Set<Int>,
  before: Map<Int, Batch>,
  after: Map<Int, Batch>,
) {
  require stand_for_all(known, direct),
    groups.is_next(direct, group, before),
    are_right(known, before)
  require are_blocked(known, direct, group, before, batches, reasons),
    is_joined(before, after, group, batches)
  claim are_right(known, after)

  comes_next(known, direct, group, before)
  same_uses(known, direct)
  prove every member in group { not is_sound(known, member) } by {
    prove every menu: Menu { not (menu.is_sound(known) and menu.recipes.has(member)) } by {
      is_on_sound_menu(known, direct, group, before, menu)
      prove every packs: Quantities {
        if packs.is_empty() { ones(known).of(packs) == rational.zero() }
      } by {
        worth.nothing(SpecMap.of(packs), ones(known))
      }
    }

    unfold is_sound(known, member)
  }

  prove all_inherit(known, after) by {
    unfold all_inherit(known, before)
    unfold all_inherit(known, after)
  }

  prove every valuation: Valuation {
    if are_priced(after, valuation) { are_priced(before, valuation) }
  }

  unfold all_balance(known, before)
  unfold all_balance(known, after)
}

proof fn one_more_group(
  known: Kitchen,
  direct: [Inputs],
  group: [Int],
  batches: [Batch],
  before: Map<Int, Batch>,
  after: Map<Int, Batch>,
) {
  require stand_for_all(known, direct),
    groups.is_next(direct, group, before),
    are_right(known, before)
  require is_outcome(known, direct, group, before, batches),
    is_joined(before, after, group, batches)
  claim are_right(known, after)

  if batches[0] is :blocked(reasons) {
    after_blocked(known, direct, group, batches, reasons, before, after)
  } else {
    prove every solution: Solution {
      if are_solved(known, direct, group, before, batches, solution.lists) {
        are_right(known, after)
      }
    } by {
      after_solved(known, direct, group, batches, solution, before, after)
    }
  }
}

// ## Along a route

// Whatever is behind a finished recipe is finished too, and all that blocks it blocks that recipe.
proof fn inherits_along(known: Kitchen, finished: Map<Int, Batch>, route: Route, step: Int) {
  require all_inherit(known, finished), 0 <= step < route.recipes.size
  require finished.has(route.recipes[0])
  require route.leads(known, route.recipes[0], route.recipes[route.recipes.size - 1])
  decreases step
  claim finished.has(route.recipes[step])
    and finished[route.recipes[0]].inherits_from(finished[route.recipes[step]])

  if step > 0 { inherits_along(known, finished, route, step - 1) }
  unfold all_inherit(known, finished)
}

// A fault blocks every finished recipe that it's behind, however deep.
pub proof fn tells_of_every_fault(known: Kitchen, finished: Map<Int, Batch>, all: [Problem]) {
  require are_right(known, finished), are_told(known, finished, all)
  claim every dish, batch in finished {
    every route: Route, below: Int, fault: Fault {
      if route.leads(known, dish, below) and menus.has_fault(known, below, fault) {
        batch.tells_of(known, fault, all)
      }
    }
  } by {
    inherits_along(known, finished, route, route.recipes.size - 1)
    unfold finished[below].tells_of_faults(known, below, all)
  }
}
