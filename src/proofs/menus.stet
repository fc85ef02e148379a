// Steps for the two plain cases.
part of menus

// One recipe's batch is worth 1, and the others nothing.
spec fn only(recipe: Size) -> Values {
  opaque

  claim every other: Int {
    result.at(other) == if other == recipe { rational.one() } else { rational.zero() }
  }

  Values {
    list: range_list(0, recipe + 1)
      .map(other => if other == recipe { rational.one() } else { rational.zero() }),
  }
}

proof fn consume_nothing(known: Kitchen, lines: [Use], values: Values) {
  require every line in lines { known.find(line.name) is some(:ingredient(_)) }
  decreases lines.size
  claim inputs.lines_worth(known, lines, unpriced(values)) == rational.zero()

  if lines.last() is some(last) {
    consume_nothing(known, lines[..lines.size - 1], values)
    prove every packs: Rational { packs.times(rational.zero()) == rational.zero() }
  }
}

proof fn at_least_one_line(known: Kitchen, lines: [Use], at: Int, valuation: Valuation) {
  require 0 <= at < lines.size
  decreases lines.size
  claim not inputs.lines_worth(known, lines, valuation)
    .is_less_than(inputs.line_worth(known, lines[at], valuation))

  others = lines[..lines.size - 1]
  (before, last) = (
    inputs.lines_worth(known, others, valuation),
    inputs.line_worth(known, lines[others.size], valuation),
  )
  rational.plus_adds(before, last)
  if at < others.size {
    at_least_one_line(known, others, at, valuation)
    rational.at_most_chains(
      inputs.line_worth(known, lines[at], valuation),
      before,
      before.plus(last),
    )
  }
}
