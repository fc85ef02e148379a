import ./helpers { ratio }
import ./sections { Source }

const prices = """
  ingredient onion
    price 12 per 10 kg
  ingredient butter
    price 4 per 250 g
  ingredient water
    price 0 per l
  """

// Takes tenths of a pack of each ingredient.
fn ordered(needed: [Int], on_shelves: [Int]) -> Text {
  order = of(kitchen.read([Source { name: "f", text: prices }]), tenths(needed), tenths(on_shelves))
  items = order.items.map(item => {
    "{item.packs.exact_text()} {item.purchase.ingredient} for {item.short_by.exact_text()}, "
  })

  "{items.join("")}total {order.total.exact_text()}"
}

fn tenths(counts: [Int]) -> Quantities {
  Map.of_pairs(List.filled_by(counts.size, at => (at, Positive(ratio(counts[at], 10)))))
}

test ordered {
  [10], []       => "1 onion for 10, total 12"
  [11], []       => "2 onion for 11, total 24"
  // The shelves come off before rounding.
  [13], [3]      => "1 onion for 10, total 12"
  [13], [13]     => "total 0"
  [13], [90, 5]  => "total 0"
  // The dearest is by the whole packs, and a tie goes by name.
  [1, 20, 5], [] => "1 onion for 1, 2 butter for 500, 1 water for 1/2, total 20"
  [10, 21], []   => "3 butter for 525, 1 onion for 10, total 24"
}
