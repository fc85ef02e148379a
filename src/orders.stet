// Orders whole packs of what the shelves lack.
import ./costing { Purchase }
import ./fraction { Fraction, Positive }
import ./kitchen { Kitchen }
import ./solver { Quantities }
import ./units { Amount }

// `short_by` is in the unit of the pack.
pub data Item { purchase: Purchase, packs: Positive, pack: Amount, short_by: Positive }

// The dearest item comes first.
pub data Order { items: List<Item>, total: Fraction }

// Takes the packs of each ingredient, before trimming.
pub fn of(known: Kitchen, needed: Quantities, on_shelves: Quantities) -> Order {
  var items = List<Item>()
  for index, packs in needed {
    if packs.excess_over(solver.amount(on_shelves, index)) is some(lacking) {
      items.push(item_of(known, index, lacking))
    }
  }

  items.sort_with((a, b) => a.purchase.comes_before(b.purchase))
  var total = fraction.whole(0)
  for item in items { total = total.plus(item.purchase.cost) }

  Order { items, total }
}

fn item_of(known: Kitchen, index: Int, lacking: Positive) -> Item {
  price = known.ingredients[index].price else panic("an ingredient with no price is never planned")
  packs: Positive = lacking.rounded_up()
  Item {
    purchase: costing.purchase_of(known, index, packs),
    packs,
    pack: price.per,
    short_by: lacking.times(price.per.count),
  }
}
