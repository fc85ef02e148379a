import ./helpers { kitchen_of, plan_of, ratio }

const files = """
  units
    1 kg = 1000 g
  ingredient onion
    price 12.50 per 10 kg
    yield 80%
    1 each = 150 g
  ingredient saffron
  recipe stock
    makes 10 l
    serves 40
    1 g saffron
  recipe draft
  """

// Returns the packs of onions and the batches of stock, or the mistakes.
fn counted(plan: Str) -> Text {
  known = kitchen_of(files)
  shelves = of(known, plan_of(plan).on_shelves) catch mistakes {
    return mistakes.all.map(mistake => "{mistake.place.line}: {mistake.message}").join(", ")
  }

  expect shelves.packs.all((index, _) => index == 0)
  expect shelves.batches.all((index, _) => index == 0)
  [shelves.packs, shelves.batches].map(all => (all.get(0) else ratio(0)).exact_text()).join(" ")
}

test counted {
  // Lines add up, and nothing is trimmed.
  "have 2 kg onion\nhave 20 each Onion"   => "1/2 0"
  "have 4 l stock\nhave 4 portions stock" => "0 1/2"
  "have 0 kg onion\nhave 0 l stock"       => "0 0"
  "have 5 pinch saffron\nhave 2 l draft"  => "0 0"
  "have 0 l ONION"                        => "1: no conversion from l to kg for \"onion\""
  "have 1 kg stock\nhave 0 g Leek"        =>
    "1: no conversion from kg to l for \"stock\", 2: no price or recipe for \"Leek\""
}
