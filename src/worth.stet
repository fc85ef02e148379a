// What some quantities are worth, for claims. None of this runs.
//
// A claim that holds at every price says how much there is of each thing, since it holds when that
// thing costs 1 and the others are free.
part proofs/worth

import ./fraction { Positive }
import ./rational { Rational }

// What one of each of some numbered things is worth. Those past the end are worth nothing.
pub spec data Values { list: [Rational] }

pub spec fn Values.at(self, key: Int) -> Rational {
  if 0 <= key < @list.size { @list[key] } else { rational.zero() }
}

pub spec fn Values.of(self, quantities: Map<Int, Positive>) -> Rational {
  @of_entries(SpecMap.of(quantities))
}

pub spec fn Values.of_entries(self, quantities: SpecMap<Int, Positive>) -> Rational {
  opaque
  sum_below(quantities, self, @list.size)
}

pub spec fn amount_of(quantities: SpecMap<Int, Positive>, key: Int) -> Rational {
  if quantities.get(key) is some(amount) { amount.value() } else { rational.zero() }
}

pub spec fn count_of(quantities: Map<Int, Positive>, key: Int) -> Rational {
  amount_of(SpecMap.of(quantities), key)
}

pub spec fn sum_below(quantities: SpecMap<Int, Positive>, values: Values, end: Int) -> Rational {
  if end <= 0 { return rational.zero() }
  sum_below(quantities, values, end - 1)
    .plus(amount_of(quantities, end - 1).times(values.at(end - 1)))
}

// A price for a pack of each ingredient, and a value for a batch of each recipe.
pub spec data Valuation { packs: Values, batches: Values }

pub spec fn Valuation.of(self, packs: Map<Int, Positive>, batches: Map<Int, Positive>) -> Rational {
  @packs.of(packs).plus(@batches.of(batches))
}
