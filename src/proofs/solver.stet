// Why each step of the elimination keeps the same solutions, and the same verdict on the loop.
part of solver

spec fn Equation.uses_only(self, from: Int, end: Int) -> Bool {
  every used, _ in @batches { from <= used < end }
}

spec fn is_triangular(rewritten: [Equation], size: Int) -> Bool {
  every index, equation in rewritten { equation.uses_only(index + 1, size) }
}

spec fn Equation.worth(self, valuation: Valuation) -> Rational {
  valuation.of(@purchases, @batches)
}

// ## One step

// `after` is worth the same as `before` if the replacement balances. It consumes no more if the
// replacement gains, and no less if it doesn't.
spec fn is_replaced(
  before: Equation,
  after: Equation,
  earlier: Int,
  replacement: Equation,
) -> Bool {
  opaque
  (every valuation: Valuation {
    if replacement.balances(earlier, valuation) {
      after.worth(valuation) == before.worth(valuation)
    }
  })
    and every values: Values {
      if replacement.gains(earlier, values) {
        not values.of(before.batches).is_less_than(values.of(after.batches))
      } else {
        not values.of(after.batches).is_less_than(values.of(before.batches))
      }
    }
}

// `others` is all of these batches but those of one recipe.
spec fn is_without(batches: Quantities, others: Quantities, key: Int) -> Bool {
  not others.has(key) and every other: Int {
    other == key
      or worth.amount_of(SpecMap.of(batches), other) == worth.amount_of(SpecMap.of(others), other)
  }
}

proof fn splits(batches: Quantities, others: Quantities, key: Int, values: Values) {
  spec count = worth.amount_of(SpecMap.of(batches), key)

  require is_without(batches, others, key)

  claim values.of(batches) == values.of(others).plus(count.times(values.at(key)))

  worth.one_more(SpecMap.of(batches), SpecMap.of(others), key, count, values)
}

proof fn replaces(
  before: Equation,
  others: Quantities,
  after: Equation,
  earlier: Int,
  replacement: Equation,
) {
  spec count = worth.amount_of(SpecMap.of(before.batches), earlier)

  require is_without(before.batches, others, earlier)
  require every values: Values {
    values.of(after.batches) == values.of(others).plus(count.times(values.of(replacement.batches)))
  }

  require every values: Values {
    values.of(after.purchases)
      == values.of(before.purchases).plus(count.times(values.of(replacement.purchases)))
  }

  claim is_replaced(before, after, earlier, replacement)

  prove every valuation: Valuation {
    if replacement.balances(earlier, valuation) {
      after.worth(valuation) == before.worth(valuation)
    }
  } by {
    splits(before.batches, others, earlier, valuation.batches)
    (packs, batches) =
      (valuation.packs.of(replacement.purchases), valuation.batches.of(replacement.batches))
    regrouped(
      valuation.packs.of(before.purchases),
      valuation.batches.of(others),
      count,
      packs,
      batches,
    )
  }

  prove every values: Values {
    if replacement.gains(earlier, values) {
      not values.of(before.batches).is_less_than(values.of(after.batches))
    } else {
      not values.of(after.batches).is_less_than(values.of(before.batches))
    }
  } by {
    splits(before.batches, others, earlier, values)
    (consumed, made) = (values.of(replacement.batches), values.at(earlier))
    if replacement.gains(earlier, values) {
      rational.grows_with(values.of(others), count, consumed, made)
    } else {
      rational.grows_with(values.of(others), count, made, consumed)
    }
  }
}

proof fn regrouped(a: Rational, b: Rational, count: Rational, x: Rational, y: Rational) {
  claim a.plus(count.times(x)).plus(b.plus(count.times(y)))
    == a.plus(b.plus(count.times(x.plus(y))))

  rational.distributes(count, x, y)
  rational.plus_regroups(count.times(x), b, count.times(y))
  rational.plus_regroups(b, count.times(x), count.times(y))
}

spec fn are_equivalent(before: Equation, after: Equation, index: Int) -> Bool {
  (every valuation: Valuation {
    before.balances(index, valuation) == after.balances(index, valuation)
  }) and every values: Values { before.gains(index, values) == after.gains(index, values) }
}

// If `taken` and `net` add up to 1, then x compares with net * y + taken * x as it does with y.
proof fn net_of(x: Rational, y: Rational, taken: Rational, net: Rational) {
  require taken.plus(net) == rational.one(), net != rational.zero()
  claim (x == net.times(y).plus(taken.times(x))) == (x == y)
  claim net.times(y).plus(taken.times(x)).is_less_than(x) == y.is_less_than(x)

  rational.distributes_right(taken, net, x)
  rational.plus_cancels(net.times(x), net.times(y), taken.times(x))
  rational.times_cancels(x, y, net)
  rational.plus_keeps_order(net.times(y), net.times(x), taken.times(x))
  rational.times_keeps_order(y, x, net)
}

proof fn nets_out(
  before: Equation,
  others: Quantities,
  after: Equation,
  index: Int,
  net: Rational,
) {
  spec taken = worth.amount_of(SpecMap.of(before.batches), index)

  require is_without(before.batches, others, index)
  require taken.plus(net) == rational.one(), net != rational.zero()
  require every values: Values { net.times(values.of(after.batches)) == values.of(others) }
  require every values: Values {
    net.times(values.of(after.purchases)) == values.of(before.purchases)
  }

  claim are_equivalent(before, after, index)

  prove every valuation: Valuation {
    before.balances(index, valuation) == after.balances(index, valuation)
  } by {
    splits(before.batches, others, index, valuation.batches)
    (packs, batches) = (valuation.packs.of(after.purchases), valuation.batches.of(after.batches))
    made = valuation.batches.at(index)
    rational.distributes(net, packs, batches)
    rational.plus_regroups(net.times(packs), net.times(batches), taken.times(made))
    net_of(made, after.worth(valuation), taken, net)
  }

  prove every values: Values { before.gains(index, values) == after.gains(index, values) } by {
    splits(before.batches, others, index, values)
    net_of(values.at(index), values.of(after.batches), taken, net)
  }
}

proof fn never_gains(equation: Equation, index: Int) {
  spec taken = worth.amount_of(SpecMap.of(equation.batches), index)

  require not taken.is_less_than(rational.one())

  claim every values: Values { not equation.gains(index, values) } by {
    (made, others) =
      (values.at(index), values.of_entries(SpecMap.of(equation.batches).without(index)))
    worth.take_out(SpecMap.of(equation.batches), index, values)
    rational.grows_with(others, made, rational.one(), taken)
    rational.identities(made)
    rational.plus_adds(made, others)
    rational.at_most_chains(made, others.plus(made), values.of(equation.batches))
  }
}

// ## One equation

// Given the equations in `rewritten`, this one says what the next one, `original`, does.
spec fn stands_in_for(equation: Equation, original: Equation, rewritten: [Equation]) -> Bool {
  opaque
  index = rewritten.size
  (every valuation: Valuation {
    if all_balance(rewritten, valuation) { equation.worth(valuation) == original.worth(valuation) }
  })
    and (every values: Values {
      if all_gain(rewritten, values) and original.gains(index, values) {
        equation.gains(index, values)
      }
    })
    and every values: Values {
      if none_gain(rewritten, values) and equation.gains(index, values) {
        original.gains(index, values)
      }
    }
}

proof fn one_more_replaced(
  original: Equation,
  before: Equation,
  after: Equation,
  rewritten: [Equation],
  earlier: Int,
) {
  require 0 <= earlier < rewritten.size, is_replaced(before, after, earlier, rewritten[earlier])
  require stands_in_for(before, original, rewritten)
  claim stands_in_for(after, original, rewritten)

  index = rewritten.size
  prove every values: Values {
    if all_gain(rewritten, values) and before.gains(index, values) { after.gains(index, values) }
  }

  prove every values: Values {
    if none_gain(rewritten, values) and after.gains(index, values) { before.gains(index, values) }
  }
}

// ## All the equations

spec fn say_the_same(equations: [Equation], rewritten: [Equation]) -> Bool {
  opaque
  (every valuation: Valuation {
    all_balance(equations, valuation) == all_balance(rewritten, valuation)
  })
    and (every values: Values {
      if all_gain(equations, values) { all_gain(rewritten, values) }
    })
    and every values: Values {
      if none_gain(equations, values) { none_gain(rewritten, values) }
    }
}

proof fn one_more_equation(
  done: [Equation],
  rewritten: [Equation],
  original: Equation,
  replaced: Equation,
  last: Equation,
) {
  require done.size == rewritten.size, say_the_same(done, rewritten)
  require stands_in_for(replaced, original, rewritten), are_equivalent(replaced, last, done.size)
  claim say_the_same(done + [original], rewritten + [last])
}

// The last rewritten recipe consumes nothing, so if it doesn't gain it's worthless. Then the one
// before it consumes nothing of value, and so on.
proof fn worthless_from(rewritten: [Equation], values: Values, from: Int) {
  require 0 <= from, is_triangular(rewritten, rewritten.size), none_gain(rewritten, values)
  decreases rewritten.size - from
  claim every index in from..rewritten.size { values.at(index) == rational.zero() }

  if from < rewritten.size {
    worthless_from(rewritten, values, from + 1)
    worth.nothing(SpecMap.of(rewritten[from].batches), values)
  }
}

// ## Substituting back

spec fn Equation.is_priced_by(self, solution: [Quantities], valuation: Valuation) -> Bool {
  every used, _ in @batches {
    0 <= used < solution.size and valuation.batches.at(used) == valuation.packs.of(solution[used])
  }
}

spec fn balance_from(rewritten: [Equation], valuation: Valuation, from: Int) -> Bool {
  every index, equation in rewritten { index < from or equation.balances(index, valuation) }
}

spec fn priced_from(solution: [Quantities], valuation: Valuation, from: Int) -> Bool {
  every index, packs in solution {
    index < from or valuation.batches.at(index) == valuation.packs.of(packs)
  }
}

spec fn is_solved_from(rewritten: [Equation], solution: [Quantities], from: Int) -> Bool {
  opaque
  every valuation: Valuation {
    balance_from(rewritten, valuation, from) == priced_from(solution, valuation, from)
  }
}
