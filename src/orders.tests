import ./helpers { kitchen_of, ratio }

const prices = """
  ingredient onion
    price 12 per 10 kg
  ingredient butter
    price 4 per 250 g
  ingredient water
    price 0 per l
  ingredient beef
    price 20 per kg
    sold loose
  ingredient egg
    price 3 per 12 each
    sold loose
  """

// Takes tenths of a pack of each ingredient.
fn ordered(needed: [Int], on_shelves: [Int]) -> Text {
  order = of(kitchen_of(prices), tenths(needed), tenths(on_shelves))
  rows = order.rows.map(row => {
    size = match row.packing {
      :packs(count, _) => count.exact_text()
      :loose => row.purchase.bought.exact_text()
    }

    "{size} {row.purchase.ingredient} for {row.short_by.exact_text()}, "
  })

  "{rows.join("")}total {order.total.exact_text()}"
}

fn tenths(counts: [Int]) -> Quantities {
  Map.of_pairs(List.filled_by(counts.size, at => (at, Positive(ratio(counts[at], 10)))))
}

test ordered {
  [10], []              => "1 onion for 10, total 12"
  [11], []              => "2 onion for 11, total 24"
  // The shelves come off before rounding.
  [13], [3]             => "1 onion for 10, total 12"
  [13], [13]            => "total 0"
  [13], [90, 5]         => "total 0"
  // The dearest is by the whole packs, and a tie goes by name.
  [1, 20, 5], []        => "1 onion for 1, 2 butter for 500, 1 water for 1/2, total 20"
  [10, 21], []          => "3 butter for 525, 1 onion for 10, total 24"
  // Loose and packed rows share the list, its ties and its total.
  [10, 21, 1, 6, 5], [] => "3/5 kg beef for 3/5, 3 butter for 525, 1 onion for 10, 6 each egg for 6, 1 water for 1/10, total 75/2"
}

// Takes the packs of one ingredient.
fn loose_row(index: Int, had: Fraction, needed: Fraction) -> Text {
  known = kitchen_of(prices)
  row = row_of(known, index, had, Positive(needed)) else return "nothing"
  "{row.purchase.bought.exact_text()} = {row.purchase.cost.exact_text()}"
}

test "a loose amount is rounded up, and never to the nearest" {
  beef = 3
  expect loose_row(beef, ratio(0), ratio(500, 1000)) == "1/2 kg = 10"
  expect loose_row(beef, ratio(0), ratio(500_001, 1_000_000)) == "51/100 kg = 51/5"
  expect loose_row(beef, ratio(0), ratio(1, 1_000_000)) == "1/100 kg = 1/5"
}

test "the shelves come off a loose amount before it's rounded" {
  beef = 3
  expect loose_row(beef, ratio(4, 1000), ratio(504, 1000)) == "1/2 kg = 10"
  expect loose_row(beef, ratio(504, 1000), ratio(504, 1000)) == "nothing"
}

test "a loose amount is rounded in the price's unit, and not in packs" {
  egg = 4
  expect loose_row(egg, ratio(0), ratio(1, 9)) == "67/50 each = 67/200"
}
