// Adds up and scales amounts of ingredients or of recipes, which go by their indexes.
import ./fraction { Fraction, Positive }
import ./rational
import ./worth { Values }

// How much there is of each of some numbered things. What there's none of has no entry.
pub type Quantities = Map<Int, Positive>

pub fn amount(quantities: Quantities, key: Int) -> Fraction {
  claim result.value() == worth.count_of(quantities, key)

  quantities.get(key) else fraction.whole(0)
}

pub fn add(edit quantities: Quantities, key: Int, more: Positive) {
  claim every other: Int {
    quantities.has(other) == (other == key or (old quantities).has(other))
  }

  claim every values: Values {
    values.of(quantities) == values.of(old quantities).plus(more.value().times(values.at(key)))
  } by {
    rational.identities(more.value())
    worth.one_more(SpecMap.of(quantities), SpecMap.of(old quantities), key, more.value(), values)
  }

  if edit quantities.get(key) is some(had) { had = had.plus(more) } else { quantities[key] = more }
}

pub fn add_scaled(edit quantities: Quantities, more: Quantities, factor: Positive) {
  claim every key: Int {
    quantities.has(key) == (more.has(key) or (old quantities).has(key))
  }

  claim every values: Values {
    values.of(quantities) == values.of(old quantities).plus(factor.value().times(values.of(more)))
  }

  spec var rest = SpecMap.of(more)
  for key, quantity in more {
    invariant worth.are_same(rest, _rest)
    invariant every other: Int {
      quantities.has(other)
        == ((more.has(other) and not rest.has(other)) or (old quantities).has(other))
    }

    invariant every values: Values {
      values.of(quantities).plus(factor.value().times(values.of_entries(rest)))
        == values.of(old quantities).plus(factor.value().times(values.of(more)))
    }

    spec before = quantities
    add(edit quantities, key, quantity.times(factor))
    prove every values: Values {
      values.of(quantities).plus(factor.value().times(values.of_entries(rest.without(key))))
        == values.of(before).plus(factor.value().times(values.of_entries(rest)))
    } by {
      worth.move_scaled(values.of(before), rest, key, factor.value(), values)
    }

    spec rest = rest.without(key)
  }

  prove every values: Values {
    values.of(quantities).plus(factor.value().times(values.of_entries(rest)))
      == values.of(quantities)
  } by {
    worth.nothing(rest, values)
    rational.identities(factor.value())
    rational.identities(values.of(quantities))
  }
}

pub fn divide(edit quantities: Quantities, divisor: Positive) {
  claim every key: Int { quantities.has(key) == (old quantities).has(key) }
  claim every values: Values {
    divisor.value().times(values.of(quantities)) == values.of(old quantities)
  } by {
    worth.scaled(SpecMap.of(old quantities), SpecMap.of(quantities), divisor.value(), values)
  }

  spec before = quantities
  for _, edit quantity in quantities {
    invariant every key, was in before {
      if not _rest.has(key) {
        quantities.get(key) is some(now) and now.value().times(divisor.value()) == was.value()
      }
    }

    quantity = quantity.over(divisor)
  }

  proof rational.identities(divisor.value())
}
