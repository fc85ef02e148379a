// Orders what the shelves lack, in whole packs or, if it's sold loose, by amount.
import ./costing { Purchase }
import ./fraction { Fraction, Positive }
import ./kitchen { Kitchen }
import ./quantities { Quantities }
import ./rational { Rational }
import ./units { Amount }
import ./worth { count_of }

pub type Packing = packs(count: Positive, pack: Amount) | loose

// The purchase has the amount that's ordered, and `short_by` is in the same unit.
pub data Row { purchase: Purchase, packing: Packing, short_by: Positive }

// The dearest row comes first.
pub data Order { rows: List<Row>, total: Fraction }

// Whether it's just enough of this ingredient, at its price, for someone who has and needs these
// packs.
pub spec fn Row.is_of(self, known: Kitchen, index: Int, had: Rational, needed: Rational) -> Bool {
  opaque
  ingredient = known.ingredients.get(index) else return false
  price = ingredient.price else return false
  (size, bought) = (price.per.count.value(), @purchase.bought)
  had.times(size).plus(@short_by.value()) == needed.times(size) and match @packing {
    :packs(count, pack) => not ingredient.is_sold_loose
      and identical(pack, price.per)
      and @purchase.is_of(known, index, count.value())
      and are_enough_packs(count, had, needed)
    :loose => ingredient.is_sold_loose
      and @purchase.ingredient == ingredient.name
      and bought.unit == price.per.unit
      and @purchase.cost.value() == bought.count.value().over(size).times(price.cost.value())
      and is_enough_loose(bought.count.value(), had.times(size), needed.times(size))
  }
}

// Whether they're whole packs, they're enough, and one fewer wouldn't be.
spec fn are_enough_packs(packs: Fraction, had: Rational, needed: Rational) -> Bool {
  packs.bottom() == 1
    and packs.top() > 0
    and not had.plus(packs.value()).is_less_than(needed)
    and had.plus(rational.of(packs.top() - 1, 1)).is_less_than(needed)
}

// Whether it has two decimal places at most, it's enough, and 0.01 less wouldn't be.
spec fn is_enough_loose(amount: Rational, had: Rational, needed: Rational) -> Bool {
  not had.plus(amount).is_less_than(needed) and any hundredths: Fraction {
    hundredths.bottom() == 1
      and hundredths.top() > 0
      and amount == rational.of(hundredths.top(), 100)
      and had.plus(rational.of(hundredths.top() - 1, 100)).is_less_than(needed)
  }
}

// Whether it has a row for each ingredient that the shelves are short of, and for nothing else.
pub spec fn Order.is_of(self, known: Kitchen, needed: Quantities, had: Quantities) -> Bool {
  @total.value() == costing.sum_of_costs(@rows.map(row => row.purchase))
    and @rows.size == needed.keys().count(index => is_short(needed, had, index))
    and every index: Int {
      if is_short(needed, had, index) {
        any row in @rows {
          row.is_of(known, index, count_of(had, index), count_of(needed, index))
        }
      }
    }
}

spec fn is_short(needed: Quantities, had: Quantities, index: Int) -> Bool {
  count_of(had, index).is_less_than(count_of(needed, index))
}

// Takes the packs of each ingredient, before trimming.
pub fn of(known: Kitchen, needed: Quantities, on_shelves: Quantities) -> Order {
  claim result.is_of(known, needed, on_shelves)

  var rows = List<Row>()
  indexes = needed.keys()
  for at, index in indexes {
    invariant rows.size == indexes[..at].count(done => is_short(needed, on_shelves, done))
    invariant every done in indexes[..at] {
      if is_short(needed, on_shelves, done) {
        any row in rows {
          row.is_of(known, done, count_of(on_shelves, done), count_of(needed, done))
        }
      }
    }

    if row_of(known, index, quantities.amount(on_shelves, index), needed[index]) is some(row) {
      rows.push(row)
    }
  }

  prove every index: Int { needed.has(index) or not is_short(needed, on_shelves, index) }

  rows.sort_with((a, b) => a.purchase.comes_before(b.purchase))
  var total = fraction.whole(0)
  for at, row in rows {
    invariant total.value() == costing.sum_of_costs(rows[..at].map(done => done.purchase))

    total = total.plus(row.purchase.cost)
  }

  Order { rows, total }
}

// Returns none if there's enough already.
fn row_of(known: Kitchen, index: Int, had: Fraction, needed: Positive) -> Row? {
  claim (result is not none) == had.value().is_less_than(needed.value())
  claim if result is some(row) { row.is_of(known, index, had.value(), needed.value()) }

  lacking = try needed.excess_over(had)
  ingredient = known.ingredients[index]
  price = ingredient.price else panic("an ingredient with no price is never planned")
  short_by: Positive = lacking.times(price.per.count)
  proof rational.distributes_right(had.value(), lacking.value(), price.per.count.value())
  if ingredient.is_sold_loose {
    amount = up_to_hundredths(short_by)
    spec on_shelves = had.value().times(price.per.count.value())
    proof still_just_enough(amount.value(), on_shelves, short_by.value())
    packs: Positive = amount.over(price.per.count)
    return Row { purchase: costing.purchase_of(known, index, packs), packing: :loose, short_by }
  }

  packs: Positive = lacking.rounded_up()
  proof is_just_enough(had.value(), lacking, packs)
  Row {
    purchase: costing.purchase_of(known, index, packs),
    packing: :packs(packs, price.per),
    short_by,
  }
}

// An order form takes two decimal places. Rounding to the nearest could leave the kitchen short.
fn up_to_hundredths(amount: Positive) -> Positive {
  claim is_enough_loose(result.value(), rational.zero(), amount.value())

  hundred: Positive = fraction.whole(100)
  scaled = amount.times(hundred)
  hundredths = scaled.rounded_up()
  rounded = hundredths.over(hundred)
  proof is_rounded_up(amount, scaled, hundredths, rounded)
  rounded
}

proof fn is_just_enough(had: Rational, lacking: Fraction, packs: Fraction) {
  spec needed = had.plus(lacking.value())

  require packs.bottom() == 1, packs.top() > 0
  require (packs.top() - 1) * lacking.bottom() < lacking.top() <= packs.top() * lacking.bottom()

  claim not had.plus(packs.value()).is_less_than(needed)
  claim had.plus(rational.of(packs.top() - 1, 1)).is_less_than(needed)

  (count, top, bottom) = (packs.top(), lacking.top(), lacking.bottom())
  fewer = rational.of(count - 1, 1)
  rational.order_of_ratios(packs.value(), count, 1, lacking.value(), top, bottom)
  rational.order_of_ratios(fewer, count - 1, 1, lacking.value(), top, bottom)
  rational.plus_keeps_order(packs.value(), lacking.value(), had)
}

proof fn is_rounded_up(amount: Fraction, scaled: Fraction, count: Fraction, rounded: Fraction) {
  spec hundredths = count.top()

  require amount.top() > 0, scaled.is_ratio(amount.top() * 100, amount.bottom())
  require (hundredths - 1) * scaled.bottom() < scaled.top() <= hundredths * scaled.bottom()
  require count.bottom() == 1, rounded.is_ratio(hundredths, 100)

  claim is_enough_loose(rounded.value(), rational.zero(), amount.value())

  (top, bottom) = (amount.top(), amount.bottom())
  prove hundredths > 0, (hundredths - 1) * bottom < top * 100 <= hundredths * bottom
  (enough, fewer) = (rational.of(hundredths, 100), rational.of(hundredths - 1, 100))
  rational.same_ratio(rounded.value(), rounded.top(), rounded.bottom(), enough, hundredths, 100)
  rational.order_of_ratios(enough, hundredths, 100, amount.value(), top, bottom)
  rational.order_of_ratios(fewer, hundredths - 1, 100, amount.value(), top, bottom)
  rational.identities(enough)
  rational.identities(fewer)
}

// What's just enough for the shortfall is just enough beside the shelves.
proof fn still_just_enough(amount: Rational, had: Rational, short_by: Rational) {
  require is_enough_loose(amount, rational.zero(), short_by)
  claim is_enough_loose(amount, had, had.plus(short_by))

  prove every part: Rational {
    had.plus(part).is_less_than(had.plus(short_by))
      == rational.zero().plus(part).is_less_than(short_by)
  } by {
    rational.plus_keeps_order(part, short_by, had)
  }
}
