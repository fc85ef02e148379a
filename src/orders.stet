// Orders whole packs of what the shelves lack.
import ./costing { Purchase }
import ./fraction { Fraction, Positive }
import ./kitchen { Kitchen }
import ./rational { Rational }
import ./solver { Quantities }
import ./units { Amount }
import ./worth { count_of }

// `short_by` is in the unit of the pack.
pub data Item { purchase: Purchase, packs: Positive, pack: Amount, short_by: Positive }

// The dearest item comes first.
pub data Order { items: List<Item>, total: Fraction }

// Whether it's whole packs of this ingredient, at their price, for someone who has and needs these
// packs.
pub spec fn Item.is_of(self, known: Kitchen, index: Int, had: Rational, needed: Rational) -> Bool {
  opaque
  @purchase.is_of(known, index, @packs.value())
    and @packs.bottom() == 1
    and @packs.top() > 0
    // They're enough, and one fewer wouldn't be.
    and not had.plus(@packs.value()).is_less_than(needed)
    and had.plus(rational.of(@packs.top() - 1, 1)).is_less_than(needed)
    and known.ingredients[index].price is some(price)
    and identical(@pack, price.per)
    and had.times(@pack.count.value()).plus(@short_by.value()) == needed.times(@pack.count.value())
}

// Whether it has an item for each ingredient that the shelves are short of, and for nothing else.
pub spec fn Order.is_of(self, known: Kitchen, needed: Quantities, had: Quantities) -> Bool {
  @total.value() == costing.sum_of_costs(@items.map(item => item.purchase))
    and @items.size == needed.keys().count(index => is_short(needed, had, index))
    and every index: Int {
      if is_short(needed, had, index) {
        any item in @items {
          item.is_of(known, index, count_of(had, index), count_of(needed, index))
        }
      }
    }
}

spec fn is_short(needed: Quantities, had: Quantities, index: Int) -> Bool {
  count_of(had, index).is_less_than(count_of(needed, index))
}

// Takes the packs of each ingredient, before trimming.
pub fn of(known: Kitchen, needed: Quantities, on_shelves: Quantities) -> Order {
  claim result.is_of(known, needed, on_shelves)

  var items = List<Item>()
  indexes = needed.keys()
  for at, index in indexes {
    invariant items.size == indexes[..at].count(done => is_short(needed, on_shelves, done))
    invariant every done in indexes[..at] {
      if is_short(needed, on_shelves, done) {
        any item in items {
          item.is_of(known, done, count_of(on_shelves, done), count_of(needed, done))
        }
      }
    }

    if item_of(known, index, solver.amount(on_shelves, index), needed[index]) is some(item) {
      items.push(item)
    }
  }

  prove every index: Int { needed.has(index) or not is_short(needed, on_shelves, index) }

  items.sort_with((a, b) => a.purchase.comes_before(b.purchase))
  var total = fraction.whole(0)
  for at, item in items {
    invariant total.value() == costing.sum_of_costs(items[..at].map(done => done.purchase))

    total = total.plus(item.purchase.cost)
  }

  Order { items, total }
}

// Returns none if there's enough already.
fn item_of(known: Kitchen, index: Int, had: Fraction, needed: Positive) -> Item? {
  claim (result is not none) == had.value().is_less_than(needed.value())
  claim if result is some(item) { item.is_of(known, index, had.value(), needed.value()) }

  lacking = try needed.excess_over(had)
  price = known.ingredients[index].price else panic("an ingredient with no price is never planned")
  packs: Positive = lacking.rounded_up()
  proof is_just_enough(had.value(), lacking, packs)
  proof rational.distributes_right(had.value(), lacking.value(), price.per.count.value())
  Item {
    purchase: costing.purchase_of(known, index, packs),
    packs,
    pack: price.per,
    short_by: lacking.times(price.per.count),
  }
}

proof fn is_just_enough(had: Rational, lacking: Fraction, packs: Fraction) {
  spec needed = had.plus(lacking.value())

  require packs.bottom() == 1, packs.top() > 0
  require (packs.top() - 1) * lacking.bottom() < lacking.top() <= packs.top() * lacking.bottom()

  claim not had.plus(packs.value()).is_less_than(needed)
  claim had.plus(rational.of(packs.top() - 1, 1)).is_less_than(needed)

  (count, top, bottom) = (packs.top(), lacking.top(), lacking.bottom())
  fewer = rational.of(count - 1, 1)
  rational.order_of_ratios(packs.value(), count, 1, lacking.value(), top, bottom)
  rational.order_of_ratios(fewer, count - 1, 1, lacking.value(), top, bottom)
  rational.plus_keeps_order(packs.value(), lacking.value(), had)
}
