// Why the needs add up to the lines, and why prep that's all used up is the least that will do.
part of prep

// ## Adding up the needs

spec fn Prep.is_done_but_for(
  self,
  rest: SpecMap<Int, Positive>,
  known: Kitchen,
  wanted: Inputs,
) -> Bool {
  opaque
  every valuation: Valuation {
    valuation.of(@packs_needed, @batches_needed).plus(consumed(known, valuation).of_entries(rest))
      == valuation.of(wanted.packs, wanted.batches).plus(consumed(known, valuation).of(@made))
  }
}

proof fn one_more_recipe(
  known: Kitchen,
  direct: [Inputs],
  wanted: Inputs,
  rest: SpecMap<Int, Positive>,
  recipe: Int,
  before: Prep,
  after: Prep,
) {
  spec count = worth.amount_of(rest, recipe)

  require shopping.stand_for_all(known, direct), 0 <= recipe < direct.size
  require before.is_done_but_for(rest, known, wanted), identical(after.made, before.made)
  require every values: Values {
    values.of(after.packs_needed)
      == values.of(before.packs_needed).plus(count.times(values.of(direct[recipe].packs)))
  }

  require every values: Values {
    values.of(after.batches_needed)
      == values.of(before.batches_needed).plus(count.times(values.of(direct[recipe].batches)))
  }

  claim after.is_done_but_for(rest.without(recipe), known, wanted)

  shopping.recall(known, direct, recipe)
  prove every valuation: Valuation {
    valuation.of(after.packs_needed, after.batches_needed)
        .plus(consumed(known, valuation).of_entries(rest.without(recipe)))
      == valuation.of(before.packs_needed, before.batches_needed)
        .plus(consumed(known, valuation).of_entries(rest))
  } by {
    (packs, batches) =
      (valuation.packs.of(direct[recipe].packs), valuation.batches.of(direct[recipe].batches))
    (packs_before, batches_before) =
      (valuation.packs.of(before.packs_needed), valuation.batches.of(before.batches_needed))
    rational.distributes(count, packs, batches)
    rational.pairs_swap(packs_before, count.times(packs), batches_before, count.times(batches))
    worth.move(packs_before.plus(batches_before), rest, recipe, consumed(known, valuation))
  }
}

proof fn all_recipes(known: Kitchen, wanted: Inputs, rest: SpecMap<Int, Positive>, prep: Prep) {
  require prep.is_done_but_for(rest, known, wanted), every recipe: Int { not rest.has(recipe) }
  claim prep.is_for(known, wanted)

  worth.none_left(rest)
}

proof fn nothing_needed_is_enough(prep: Prep, on_shelves: Quantities) {
  claim every recipe: Int {
    not prep.supply(on_shelves, recipe).is_less_than(rational.zero())
  }
}

// ## The least prep
//
// No number is negative, so each side of the comparison is one prep's needs and the other's
// batches.

spec fn weight(
  needing: Prep,
  making: Prep,
  values: Values,
  costs: Values,
  recipe: Int,
) -> Rational {
  count_of(needing.batches_needed, recipe)
    .times(values.at(recipe))
    .plus(count_of(making.made, recipe).times(costs.at(recipe)))
}

spec fn weight_below(
  needing: Prep,
  making: Prep,
  values: Values,
  costs: Values,
  end: Int,
) -> Rational {
  worth.sum_below(SpecMap.of(needing.batches_needed), values, end)
    .plus(worth.sum_below(SpecMap.of(making.made), costs, end))
}

spec fn weighs_less(prep: Prep, other: Prep, values: Values, costs: Values, recipe: Int) -> Bool {
  opaque
  (light, heavy) =
    (weight(other, prep, values, costs, recipe), weight(prep, other, values, costs, recipe))
  if other.makes_less(prep, recipe) {
    light.is_less_than(heavy)
  } else {
    not heavy.is_less_than(light)
  }
}

proof fn one_recipe(
  prep: Prep,
  other: Prep,
  on_shelves: Quantities,
  values: Values,
  costs: Values,
  recipe: Int,
) {
  spec value = values.at(recipe)
  spec cost = costs.at(recipe)

  require prep.is_used_up(on_shelves), other.is_enough(on_shelves)
  require if other.makes_less(prep, recipe) {
    cost.is_less_than(value)
  } else {
    value == rational.zero()
  }

  claim weighs_less(prep, other, values, costs, recipe)

  (more, less) = (count_of(prep.made, recipe), count_of(other.made, recipe))
  needed = count_of(other.batches_needed, recipe)
  if other.makes_less(prep, recipe) {
    rational.order_is_total(less, rational.zero())
    prove prep.made.has(recipe)
    saves_too_little(count_of(on_shelves, recipe), more, less, needed, value, cost)
  } else {
    rational.identities(needed)
    rational.identities(count_of(prep.batches_needed, recipe))
    rational.grows_with(rational.zero(), cost, more, less)
    rational.times_commutes(cost, more)
    rational.times_commutes(cost, less)
  }
}

proof fn saves_too_little(
  had: Rational,
  more: Rational,
  less: Rational,
  needed: Rational,
  value: Rational,
  cost: Rational,
) {
  require less.is_less_than(more), cost.is_less_than(value), not had.plus(less).is_less_than(needed)
  claim needed.times(value)
    .plus(more.times(cost))
    .is_less_than(had.plus(more).times(value).plus(less.times(cost)))

  covered = had.plus(less).times(value).plus(more.times(cost))
  rational.like_goes_with_like(less, more, cost, value)
  rational.distributes_right(had, less, value)
  rational.distributes_right(had, more, value)
  rational.plus_regroups(had.times(value), less.times(value), more.times(cost))
  rational.plus_regroups(had.times(value), more.times(value), less.times(cost))
  rational.plus_keeps_order(
    less.times(value).plus(more.times(cost)),
    more.times(value).plus(less.times(cost)),
    had.times(value),
  )
  rational.grows_with(more.times(cost), value, needed, had.plus(less))
  rational.at_most_chains(
    needed.times(value).plus(more.times(cost)),
    covered,
    had.plus(more).times(value).plus(less.times(cost)),
  )
}

proof fn all_below(prep: Prep, other: Prep, values: Values, costs: Values, end: Int) {
  spec light = weight_below(other, prep, values, costs, end)
  spec heavy = weight_below(prep, other, values, costs, end)

  require every recipe: Int { weighs_less(prep, other, values, costs, recipe) }
  decreases end

  claim not heavy.is_less_than(light)
  claim every recipe in 0..end {
    if other.makes_less(prep, recipe) { light.is_less_than(heavy) }
  }

  rational.order_is_total(light, heavy)
  if end > 0 {
    last = end - 1
    all_below(prep, other, values, costs, last)
    one_more_weight(prep, other, values, costs, last)
    one_more_weight(other, prep, values, costs, last)
    unfold weighs_less(prep, other, values, costs, last)
    (small, large) =
      (weight(other, prep, values, costs, last), weight(prep, other, values, costs, last))
    rational.sums_keep_order(
      weight_below(other, prep, values, costs, last),
      weight_below(prep, other, values, costs, last),
      small,
      large,
    )
  }
}

proof fn one_more_weight(needing: Prep, making: Prep, values: Values, costs: Values, last: Int) {
  require last >= 0
  claim weight_below(needing, making, values, costs, last + 1)
    == weight_below(needing, making, values, costs, last)
      .plus(weight(needing, making, values, costs, last))

  rational.pairs_swap(
    worth.sum_below(SpecMap.of(needing.batches_needed), values, last),
    count_of(needing.batches_needed, last).times(values.at(last)),
    worth.sum_below(SpecMap.of(making.made), costs, last),
    count_of(making.made, last).times(costs.at(last)),
  )
}

// Both are for the same wanted lines.
proof fn weigh_the_same(known: Kitchen, wanted: Inputs, prep: Prep, other: Prep, values: Values) {
  spec costs = consumed(known, menus.unpriced(values))

  require prep.is_for(known, wanted), other.is_for(known, wanted)

  claim values.of(prep.batches_needed).plus(costs.of(other.made))
    == values.of(other.batches_needed).plus(costs.of(prep.made))

  shopping.is_free(prep.packs_needed, prep.batches_needed, values)
  shopping.is_free(other.packs_needed, other.batches_needed, values)
  rational.plus_swaps(
    menus.unpriced(values).of(wanted.packs, wanted.batches),
    costs.of(prep.made),
    costs.of(other.made),
  )
}
