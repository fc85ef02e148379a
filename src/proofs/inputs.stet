// Why adding the lines one at a time leaves none out.
part of inputs

proof fn no_lines(known: Kitchen, inputs: Inputs, lines: [Use], all: [Problem]) {
  require lines.size == 0, inputs.recipes_used.is_empty(), inputs.problems.is_empty()
  require inputs.packs.is_empty(), inputs.batches.is_empty()
  claim inputs.stand_for(known, lines), inputs.tell_of_faults(known, lines, [], all)

  prove every valuation: Valuation {
    valuation.of(inputs.packs, inputs.batches) == rational.zero()
  } by {
    worth.nothing(SpecMap.of(inputs.packs), valuation.packs)
  }
}

spec fn is_added(before: Quantities, after: Quantities, key: Int, count: Positive) -> Bool {
  (every other: Int { after.has(other) == (other == key or before.has(other)) })
    and every values: worth.Values {
      values.of(after) == values.of(before).plus(count.value().times(values.at(key)))
    }
}

proof fn with_one_more(known: Kitchen, lines: [Use], line: Use) {
  spec all = lines + [line]
  claim are_complete(known, all) == (are_complete(known, lines) and is_complete(known, line))
  claim every used: Int {
    names_recipe(known, all, used)
      == (names_recipe(known, lines, used)
        or (known.find(line.name) is some(:recipe(index)) and index == used))
  }

  claim every used: Int {
    names_ingredient(known, all, used)
      == (names_ingredient(known, lines, used)
        or (known.find(line.name) is some(:ingredient(index)) and index == used))
  }

  claim every valuation: Valuation {
    lines_worth(known, all, valuation)
      == lines_worth(known, lines, valuation).plus(line_worth(known, line, valuation))
  }
}

proof fn one_more_line(
  known: Kitchen,
  lines: [Use],
  line: Use,
  measured: Measure,
  before: Inputs,
  after: Inputs,
) {
  require before.stand_for(known, lines), measured.is_of(known, line)
  require (measured is not :unknown(_)) == is_complete(known, line)
  require after.problems.is_empty() == (before.problems.is_empty() and is_complete(known, line))
  require every used: Int {
    after.recipes_used.has(used)
      == (before.recipes_used.has(used)
        or (known.find(line.name) is some(:recipe(index)) and index == used))
  }

  require if measured is :packs(index, count) {
    is_added(before.packs, after.packs, index, count)
  } else {
    identical(after.packs, before.packs)
  }

  require if measured is :batches(index, count) {
    is_added(before.batches, after.batches, index, count)
  } else {
    identical(after.batches, before.batches)
  }

  claim after.stand_for(known, lines + [line])

  with_one_more(known, lines, line)
  unfold before.stand_for(known, lines)
  prove every valuation: Valuation {
    valuation.of(after.packs, after.batches)
      == valuation.of(before.packs, before.batches).plus(line_worth(known, line, valuation))
  } by {
    (packs, batches) = (valuation.packs.of(before.packs), valuation.batches.of(before.batches))
    rational.identities(packs.plus(batches))
    rational.plus_swaps(packs, batches, line_worth(known, line, valuation))
    rational.plus_regroups(packs, batches, line_worth(known, line, valuation))
  }

  unfold after.stand_for(known, lines + [line])
}

proof fn is_no_less(bought: Positive, served: Positive, kept: Int, whole: Int) {
  require 0 < kept <= whole, bought.is_ratio(served.top() * whole, served.bottom() * kept)
  claim bought.top() * served.bottom() >= served.top() * bought.bottom()

  // The two products are equal, so the one with the smaller factor has the larger other one.
  (more, less) = (bought.top() * served.bottom(), served.top() * bought.bottom())
  prove more * kept == less * whole
  mul_nonnegative(served.top(), bought.bottom())
  mul_monotonic(kept, whole, less)
  if more < less { mul_monotonic(more + 1, less, kept) }
}
