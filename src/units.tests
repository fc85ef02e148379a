import ./helpers { ratio }

fn amount(count: Int, unit: Str) -> Amount { Amount { count: ratio(count), unit } }

fn same(left: Int, left_unit: Str, right: Int, right_unit: Str) -> Conversion {
  Conversion { left: amount(left, left_unit), right: amount(right, right_unit) }
}

fn metric() -> Units {
  Units().extended([same(1, "kg", 1000, "g"), same(1, "l", 1000, "ml")])
}

test "nothing is built in, but a unit converts to itself" {
  expect Units().ratio(amount(1, "kg"), amount(1, "g")) is none
  expect Units().ratio(amount(3, "kg"), amount(2, "kg")) == ratio(3, 2)
}

test "a density links weights to volumes, for one ingredient only" {
  general = metric()
  oil = general.extended([same(100, "ml", 92, "g")])
  expect oil.ratio(amount(2, "l"), amount(1, "kg")) == ratio(184, 100)
  expect oil.ratio(amount(92, "kg"), amount(1, "l")) == ratio(100)
  expect general.ratio(amount(2, "l"), amount(1, "kg")) is none
}

test "a conversion may repeat what's known, but not contradict it" {
  expect metric().extended([same(2, "kg", 2000, "g")]).ratio(amount(1, "g"), amount(1, "kg"))
    == ratio(1, 1000)
  expect metric().extended([same(1, "lb", 454, "g"), same(5, "kg", 11, "lb")]) fails Contradiction {
    index: 1,
    ..,
  }

  expect Units().extended([same(1, "g", 2, "g")]) fails Contradiction { index: 0, .. }
}

table Unit | size: Int {
  pinch    | 2
  spoon    | 3
  ladle    | 10
  cup      | 35
  pot      | 121
}

fn true_conversion(pair: (Unit, Unit)) -> Conversion {
  (left, right) = pair
  same(right.size, left.name, left.size, right.name)
}

fn are_linked(pairs: [(Unit, Unit)], from: Unit, to: Unit) -> Bool {
  var reached = Set.of([from])
  for _ in Unit.all {
    for (a, b) in pairs {
      if reached.has(a) or reached.has(b) { reached.extend([a, b]) }
    }
  }

  reached.has(to)
}

test "linked units convert by their true sizes, and others don't convert" (
  general: List<(Unit, Unit)>,
  own: List<(Unit, Unit)>,
  from: Unit,
  to: Unit,
) {
  units = Units().extended(general.map(true_conversion)).extended(own.map(true_conversion))
  found = units.ratio(amount(7, from.name), amount(4, to.name))
  if are_linked(general + own, from, to) {
    expect found == ratio(7 * from.size, 4 * to.size)
    expect units.extended([same(to.size, from.name, from.size + 1, to.name)]) fails Contradiction {
      ..,
    }
  } else {
    expect found is none
  }
}
