// How a change to some quantities changes their worth.
part of worth

pub proof fn nothing(quantities: SpecMap<Int, Positive>, values: Values) {
  require every key, _ in quantities { values.at(key) == rational.zero() }
  claim values.of_entries(quantities) == rational.zero()

  nothing_below(quantities, values, values.list.size)
}

proof fn nothing_below(quantities: SpecMap<Int, Positive>, values: Values, end: Int) {
  require every key, _ in quantities { values.at(key) == rational.zero() }
  decreases end
  claim sum_below(quantities, values, end) == rational.zero()

  if end > 0 {
    nothing_below(quantities, values, end - 1)
    rational.identities(amount_of(quantities, end - 1))
    rational.identities(values.at(end - 1))
  }
}

// `larger` has `more` of one thing than `smaller` has, and the same of every other.
pub spec fn has_more(
  larger: SpecMap<Int, Positive>,
  smaller: SpecMap<Int, Positive>,
  key: Int,
  more: Rational,
) -> Bool {
  amount_of(larger, key) == amount_of(smaller, key).plus(more) and every other: Int {
    other == key or amount_of(larger, other) == amount_of(smaller, other)
  }
}

pub proof fn one_more(
  larger: SpecMap<Int, Positive>,
  smaller: SpecMap<Int, Positive>,
  key: Int,
  more: Rational,
  values: Values,
) {
  require has_more(larger, smaller, key, more)
  claim values.of_entries(larger) == values.of_entries(smaller).plus(more.times(values.at(key)))

  one_more_below(larger, smaller, key, more, values, values.list.size)
  rational.identities(more)
  rational.identities(values.of_entries(smaller))
}

proof fn one_more_below(
  larger: SpecMap<Int, Positive>,
  smaller: SpecMap<Int, Positive>,
  key: Int,
  more: Rational,
  values: Values,
  end: Int,
) {
  require has_more(larger, smaller, key, more)
  decreases end
  claim sum_below(larger, values, end)
    == if 0 <= key < end {
      sum_below(smaller, values, end).plus(more.times(values.at(key)))
    } else {
      sum_below(smaller, values, end)
    }

  if end > 0 {
    last = end - 1
    one_more_below(larger, smaller, key, more, values, last)
    (below, had, extra) =
      (sum_below(smaller, values, last), amount_of(smaller, last), more.times(values.at(key)))
    if last == key {
      rational.distributes_right(had, more, values.at(last))
      rational.plus_regroups(below, had.times(values.at(last)), extra)
    } else {
      rational.plus_swaps(below, extra, had.times(values.at(last)))
    }
  }
}

// A loop's steps can't name `_rest`, so they keep a copy of it, in any order.
pub spec fn are_same(a: SpecMap<Int, Positive>, b: SpecMap<Int, Positive>) -> Bool {
  every key: Int {
    a.has(key) == b.has(key) and amount_of(a, key) == amount_of(b, key)
  }
}

// Takes one thing out, as each pass of a loop over the quantities does.
pub proof fn take_out(all: SpecMap<Int, Positive>, key: Int, values: Values) {
  claim values.of_entries(all)
    == values.of_entries(all.without(key)).plus(amount_of(all, key).times(values.at(key)))

  one_more(all, all.without(key), key, amount_of(all, key), values)
}

// Moving one thing from what's left to a total doesn't change the worth of both together.
pub proof fn move_scaled(
  total: Rational,
  rest: SpecMap<Int, Positive>,
  key: Int,
  factor: Rational,
  values: Values,
) {
  spec moved = amount_of(rest, key).times(factor).times(values.at(key))
  claim total.plus(moved).plus(factor.times(values.of_entries(rest.without(key))))
    == total.plus(factor.times(values.of_entries(rest)))

  (amount, others) = (amount_of(rest, key), values.of_entries(rest.without(key)))
  take_out(rest, key, values)
  rational.distributes(factor, others, amount.times(values.at(key)))
  rational.times_regroups(factor, amount, values.at(key))
  rational.plus_regroups(total, factor.times(others), moved)
}

pub proof fn move(total: Rational, rest: SpecMap<Int, Positive>, key: Int, values: Values) {
  spec moved = amount_of(rest, key).times(values.at(key))
  claim total.plus(moved).plus(values.of_entries(rest.without(key)))
    == total.plus(values.of_entries(rest))

  take_out(rest, key, values)
  rational.plus_regroups(total, values.of_entries(rest.without(key)), moved)
}

pub proof fn none_left(rest: SpecMap<Int, Positive>) {
  require every key: Int { not rest.has(key) }
  claim every values: Values, total: Rational { total.plus(values.of_entries(rest)) == total } by {
    nothing(rest, values)
  }
}

pub proof fn scaled(
  whole: SpecMap<Int, Positive>,
  share: SpecMap<Int, Positive>,
  factor: Rational,
  values: Values,
) {
  require every key: Int { amount_of(share, key).times(factor) == amount_of(whole, key) }
  claim factor.times(values.of_entries(share)) == values.of_entries(whole)

  scaled_below(whole, share, factor, values, values.list.size)
}

proof fn scaled_below(
  whole: SpecMap<Int, Positive>,
  share: SpecMap<Int, Positive>,
  factor: Rational,
  values: Values,
  end: Int,
) {
  require every key: Int { amount_of(share, key).times(factor) == amount_of(whole, key) }
  decreases end
  claim factor.times(sum_below(share, values, end)) == sum_below(whole, values, end)

  rational.identities(factor)
  if end > 0 {
    last = end - 1
    scaled_below(whole, share, factor, values, last)
    amount = amount_of(share, last)
    rational.distributes(factor, sum_below(share, values, last), amount.times(values.at(last)))
    rational.times_regroups(factor, amount, values.at(last))
  }
}

// Lower values make the same quantities worth no more.
pub proof fn no_dearer(quantities: SpecMap<Int, Positive>, low: Values, high: Values) {
  require low.list.size == high.list.size,
    every key: Int { not high.at(key).is_less_than(low.at(key)) }
  claim not high.of_entries(quantities).is_less_than(low.of_entries(quantities))

  no_dearer_below(quantities, low, high, low.list.size)
}

proof fn no_dearer_below(quantities: SpecMap<Int, Positive>, low: Values, high: Values, end: Int) {
  require every key: Int { not high.at(key).is_less_than(low.at(key)) }
  decreases end
  claim not sum_below(quantities, high, end).is_less_than(sum_below(quantities, low, end))

  if end > 0 {
    last = end - 1
    no_dearer_below(quantities, low, high, last)
    (less, more, amount) = (
      sum_below(quantities, low, last),
      sum_below(quantities, high, last),
      amount_of(quantities, last),
    )
    extra = amount.times(high.at(last))
    rational.identities(low.at(last))
    rational.identities(high.at(last))
    if quantities.has(last) {
      rational.grows_with(less, amount, low.at(last), high.at(last))
    }

    rational.plus_keeps_order(more, less, extra)
    rational.at_most_chains(sum_below(quantities, low, end), less.plus(extra), more.plus(extra))
  }
}

// Quantities are worth something if any one of them is.
pub proof fn something(quantities: SpecMap<Int, Positive>, key: Int, values: Values) {
  require quantities.has(key), values.at(key) != rational.zero()
  claim values.of_entries(quantities) != rational.zero()

  amount = amount_of(quantities, key)
  take_out(quantities, key, values)
  rational.identities(amount)
  rational.times_cancels(values.at(key), rational.zero(), amount)
  rational.zero_sum(values.of_entries(quantities.without(key)), amount.times(values.at(key)))
}

// The things past the end of the values add nothing.
pub proof fn is_sum_below(quantities: SpecMap<Int, Positive>, values: Values, end: Int) {
  require end >= values.list.size
  decreases end
  claim values.of_entries(quantities) == sum_below(quantities, values, end)

  if end > values.list.size {
    is_sum_below(quantities, values, end - 1)
    rational.identities(amount_of(quantities, end - 1))
    rational.identities(values.of_entries(quantities))
  }
}

// Only the values of the things that are there matter.
pub proof fn same_values(quantities: SpecMap<Int, Positive>, a: Values, b: Values) {
  require every key, _ in quantities { a.at(key) == b.at(key) }
  claim a.of_entries(quantities) == b.of_entries(quantities)

  end = max(a.list.size, b.list.size)
  same_below(quantities, a, b, end)
  is_sum_below(quantities, a, end)
}

proof fn same_below(quantities: SpecMap<Int, Positive>, a: Values, b: Values, end: Int) {
  require every key, _ in quantities { a.at(key) == b.at(key) }
  decreases end
  claim sum_below(quantities, a, end) == sum_below(quantities, b, end)

  if end > 0 {
    same_below(quantities, a, b, end - 1)
    rational.identities(a.at(end - 1))
    rational.identities(b.at(end - 1))
  }
}
