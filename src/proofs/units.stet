// Why the layers give just the conversions that follow from the chef's.
part of units

spec fn tables(layers: [Frozen<Layer>]) -> [Map<Text, Amount>] { layers.map(layer => layer.sizes) }

// A proof's texts can be any bytes, but `every unit: Text` covers only these.
spec fn is_text(unit: Text) -> Bool { is_utf8(unit) and unit.size <= 1 << 48 }

// A unit's base unit in one table, and how many of those it is.
spec fn base_in(table: Map<Text, Amount>, unit: Text) -> Text {
  if table.get(unit) is some(size) { size.unit } else { unit }
}

spec fn factor_in(table: Map<Text, Amount>, unit: Text) -> Rational {
  if table.get(unit) is some(size) { size.count.value() } else { rational.one() }
}

// The same, through each table in turn.
spec fn base(stack: [Map<Text, Amount>], unit: Text) -> Text {
  claim if is_text(unit) { is_text(result) }

  top = stack.last() else return unit
  base_in(top, base(stack[..stack.size - 1], unit))
}

spec fn factor(stack: [Map<Text, Amount>], unit: Text) -> Rational {
  top = stack.last() else return rational.one()
  below = stack[..stack.size - 1]
  factor(below, unit).times(factor_in(top, base(below, unit)))
}

spec fn count_in_base(stack: [Map<Text, Amount>], amount: Amount) -> Rational {
  amount.count.value().times(factor(stack, amount.unit))
}

spec fn is_in_base(stack: [Map<Text, Amount>], amount: Amount, converted: Amount) -> Bool {
  converted.unit == base(stack, amount.unit)
    and converted.count.value() == count_in_base(stack, amount)
}

spec fn is_flat(table: Map<Text, Amount>) -> Bool {
  every unit: Text { not table.has(base_in(table, unit)) }
}

spec fn is_moved_size(was: Amount, now: Amount, from: Text, size: Amount) -> Bool {
  if was.unit != from { return identical(now, was) }
  now.unit == size.unit and now.count.value() == was.count.value().times(size.count.value())
}

spec fn is_rebased(
  before: Map<Text, Amount>,
  after: Map<Text, Amount>,
  from: Text,
  size: Amount,
) -> Bool {
  every unit: Text {
    after.has(unit) == (before.has(unit) or unit == from)
      and if base_in(before, unit) == from {
        base_in(after, unit) == size.unit
          and factor_in(after, unit) == factor_in(before, unit).times(size.count.value())
      } else {
        base_in(after, unit) == base_in(before, unit)
          and factor_in(after, unit) == factor_in(before, unit)
      }
  }
}

// The tables agree with this conversion.
spec fn has_conversion(stack: [Map<Text, Amount>], conversion: Conversion) -> Bool {
  base(stack, conversion.left.unit) == base(stack, conversion.right.unit)
    and count_in_base(stack, conversion.left) == count_in_base(stack, conversion.right)
}

// What the tables say of each unit holds for these sizes, and doesn't lead off this island.
spec fn is_true_of(stack: [Map<Text, Amount>], sizes: Sizes) -> Bool {
  every unit: Text {
    sizes.of_unit(unit) == factor(stack, unit).times(sizes.of_unit(base(stack, unit)))
  }
}

spec fn stays_on(stack: [Map<Text, Amount>], island: Island) -> Bool {
  every unit: Text {
    island.units.has(unit) == island.units.has(base(stack, unit))
  }
}

// The tables say all that the conversions do, and nothing more.
spec fn stands_for(stack: [Map<Text, Amount>], given: [Conversion]) -> Bool {
  opaque
  (every conversion in given { has_conversion(stack, conversion) })
    and (every sizes: Sizes {
      if sizes.fit(given) { is_true_of(stack, sizes) }
    })
    and (every island: Island {
      if island.is_cut_off(given) { stays_on(stack, island) }
    })
}

proof fn on_top(below: [Map<Text, Amount>], top: Map<Text, Amount>, unit: Text) {
  claim base(below + [top], unit) == base_in(top, base(below, unit))
  claim factor(below + [top], unit) == factor(below, unit).times(factor_in(top, base(below, unit)))
}

proof fn no_layers() { claim stands_for([], []) }

proof fn empty_layer(below: [Map<Text, Amount>], top: Map<Text, Amount>, given: [Conversion]) {
  require top.is_empty(), stands_for(below, given)
  claim stands_for(below + [top], given)

  prove every unit: Text {
    base(below + [top], unit) == base(below, unit)
      and factor(below + [top], unit) == factor(below, unit)
  } by {
    rational.identities(factor(below, unit))
  }
}

proof fn through_top(
  below: [Map<Text, Amount>],
  top: Map<Text, Amount>,
  amount: Amount,
  converted: Amount,
) {
  spec unit = base(below, amount.unit)

  require converted.unit == base_in(top, unit)
  require converted.count.value() == count_in_base(below, amount).times(factor_in(top, unit))

  claim is_in_base(below + [top], amount, converted)

  rational.times_regroups(amount.count.value(), factor(below, amount.unit), factor_in(top, unit))
}

proof fn same_size(stack: [Map<Text, Amount>], sizes: Sizes, amount: Amount, converted: Amount) {
  require is_true_of(stack, sizes), is_in_base(stack, amount, converted)
  claim sizes.of(amount) == sizes.of(converted)

  rational.times_regroups(
    amount.count.value(),
    factor(stack, amount.unit),
    sizes.of_unit(converted.unit),
  )
}

// Fewer conversions are easier to fit.
proof fn fewer(given: [Conversion], conversion: Conversion) {
  claim every sizes: Sizes {
    if sizes.fit(given + [conversion]) {
      sizes.fit(given) and sizes.of(conversion.left) == sizes.of(conversion.right)
    }
  }

  claim every island: Island {
    if island.is_cut_off(given + [conversion]) {
      island.is_cut_off(given)
        and island.units.has(conversion.left.unit) == island.units.has(conversion.right.unit)
    }
  }
}

proof fn repeats(
  stack: [Map<Text, Amount>],
  given: [Conversion],
  conversion: Conversion,
  left: Amount,
  right: Amount,
) {
  require stands_for(stack, given)
  require is_in_base(stack, conversion.left, left), is_in_base(stack, conversion.right, right)
  require left.unit == right.unit, left.count.value() == right.count.value()
  claim stands_for(stack, given + [conversion])
}

proof fn contradicts(
  stack: [Map<Text, Amount>],
  given: [Conversion],
  conversion: Conversion,
  left: Amount,
  right: Amount,
  all: [Conversion],
) {
  require stands_for(stack, given)
  require given.size < all.size, identical(all[..given.size + 1], given + [conversion])
  require is_in_base(stack, conversion.left, left), is_in_base(stack, conversion.right, right)
  require left.unit == right.unit, left.count.value() != right.count.value()
  claim every sizes: Sizes { not sizes.fit(all) } by {
    fewer(given, conversion)
    same_size(stack, sizes, conversion.left, left)
    same_size(stack, sizes, conversion.right, right)
    size = sizes.of_unit(left.unit)
    rational.times_cancels(left.count.value(), right.count.value(), size)
  }
}

// Every unit whose base was `from` now has the base of `size`, and no other has changed.
spec fn is_moved(
  before: [Map<Text, Amount>],
  after: [Map<Text, Amount>],
  from: Text,
  size: Amount,
) -> Bool {
  every unit: Text {
    if base(before, unit) == from {
      base(after, unit) == size.unit
        and factor(after, unit) == factor(before, unit).times(size.count.value())
    } else {
      base(after, unit) == base(before, unit) and factor(after, unit) == factor(before, unit)
    }
  }
}

proof fn joins(
  below: [Map<Text, Amount>],
  before: Map<Text, Amount>,
  after: Map<Text, Amount>,
  given: [Conversion],
  conversion: Conversion,
  left: Amount,
  right: Amount,
  size: Amount,
) {
  spec was = below + [before]
  spec now = below + [after]

  require is_flat(before), stands_for(was, given), is_rebased(before, after, left.unit, size)
  require is_in_base(was, conversion.left, left), is_in_base(was, conversion.right, right)
  require left.unit != right.unit, size.unit == right.unit
  require size.count.value().times(left.count.value()) == right.count.value()

  claim is_flat(after), stands_for(now, given + [conversion])

  on_top(below, before, conversion.right.unit)
  moves(below, before, after, left.unit, size)
  fewer(given, conversion)
  rational.times_commutes(size.count.value(), left.count.value())

  prove every each in given + [conversion] { has_conversion(now, each) } by {
    moved_count(was, now, left.unit, size, each.left)
    moved_count(was, now, left.unit, size, each.right)
  }

  prove every sizes: Sizes {
    if sizes.fit(given + [conversion]) { is_true_of(now, sizes) }
  } by {
    same_size(was, sizes, conversion.left, left)
    same_size(was, sizes, conversion.right, right)
    rational.times_regroups(left.count.value(), size.count.value(), sizes.of_unit(size.unit))
    rational.times_cancels(sizes.of_unit(left.unit), sizes.of(size), left.count.value())
    stays_true(was, now, left.unit, size, sizes)
  }
}

proof fn moves(
  below: [Map<Text, Amount>],
  before: Map<Text, Amount>,
  after: Map<Text, Amount>,
  from: Text,
  size: Amount,
) {
  require is_rebased(before, after, from, size)
  claim is_moved(below + [before], below + [after], from, size)

  prove every unit: Text {
    if base(below + [before], unit) == from {
      base(below + [after], unit) == size.unit
        and factor(below + [after], unit)
          == factor(below + [before], unit).times(size.count.value())
    } else {
      base(below + [after], unit) == base(below + [before], unit)
        and factor(below + [after], unit) == factor(below + [before], unit)
    }
  } by {
    rational.times_regroups(
      factor(below, unit),
      factor_in(before, base(below, unit)),
      size.count.value(),
    )
  }
}

proof fn moved_count(
  was: [Map<Text, Amount>],
  now: [Map<Text, Amount>],
  from: Text,
  size: Amount,
  amount: Amount,
) {
  require is_moved(was, now, from, size)
  claim count_in_base(now, amount)
    == if base(was, amount.unit) == from {
      count_in_base(was, amount).times(size.count.value())
    } else {
      count_in_base(was, amount)
    }

  rational.times_regroups(amount.count.value(), factor(was, amount.unit), size.count.value())
}

proof fn stays_true(
  was: [Map<Text, Amount>],
  now: [Map<Text, Amount>],
  from: Text,
  size: Amount,
  sizes: Sizes,
) {
  require is_moved(was, now, from, size),
    is_true_of(was, sizes),
    sizes.of_unit(from) == sizes.of(size)
  claim is_true_of(now, sizes)

  prove every unit: Text {
    sizes.of_unit(unit) == factor(now, unit).times(sizes.of_unit(base(now, unit)))
  } by {
    rational.times_regroups(factor(was, unit), size.count.value(), sizes.of_unit(size.unit))
  }
}

proof fn is_right(
  stack: [Map<Text, Amount>],
  given: [Conversion],
  amount: Amount,
  top: Amount,
  measure: Amount,
  bottom: Amount,
  times: Rational,
) {
  require stands_for(stack, given),
    is_in_base(stack, amount, top),
    is_in_base(stack, measure, bottom)
  require top.unit == bottom.unit, times.times(bottom.count.value()) == top.count.value()
  claim every sizes: Sizes {
    if sizes.fit(given) { times.times(sizes.of(measure)) == sizes.of(amount) }
  } by {
    same_size(stack, sizes, amount, top)
    rational.times_regroups(times, bottom.count.value(), sizes.of_unit(top.unit))
  }
}

spec fn units_in(given: [Conversion]) -> [Text] {
  claim every conversion in given {
    result.has(conversion.left.unit) and result.has(conversion.right.unit)
  }

  given.map(conversion => conversion.left.unit) + given.map(conversion => conversion.right.unit)
}

proof fn linked_by_base(stack: [Map<Text, Amount>], given: [Conversion], from: Text, to: Text) {
  require stands_for(stack, given), is_text(from), is_text(to)
  claim are_linked(given, from, to) == (base(stack, from) == base(stack, to))

  unfold stands_for(stack, given)
  unfold are_linked(given, from, to)
  island = Island {
    units: (units_in(given) + [from]).filter(unit => base(stack, unit) == base(stack, from)),
  }

  prove island.units.has(from)
  prove island.is_cut_off(given)
  prove if island.units.has(to) { base(stack, from) == base(stack, to) }
}

proof fn factor_is_positive(stack: [Map<Text, Amount>], unit: Text) {
  claim factor(stack, unit) != rational.zero()

  if stack.last() is some(top) {
    below = stack[..stack.size - 1]
    factor_is_positive(below, unit)
    rational.identities(factor(below, unit))
    rational.times_cancels(factor_in(top, base(below, unit)), rational.zero(), factor(below, unit))
  }
}

proof fn sizes_from(stack: [Map<Text, Amount>], given: [Conversion]) {
  require stands_for(stack, given)
  claim any sizes: Sizes { sizes.fit(given) }

  sizes = Sizes { units: units_in(given), sizes: units_in(given).map(unit => factor(stack, unit)) }
  prove every unit in units_in(given) { sizes.of_unit(unit) == factor(stack, unit) } by {
    factor_is_positive(stack, unit)
  }
}
