// Converts amounts between units. No conversion is built in, since even a cup differs by country.
part proofs/units

import ./fraction { Positive }
import ./rational { Rational }

pub data Amount { count: Positive, unit: Text }

pub fn Amount.exact_text(self) -> Text { "{@count.exact_text()} {@unit}" }

// Says that two amounts are the same, as in "1 each = 150 g".
pub data Conversion { left: Amount, right: Amount }

// The conversion at `index` disagrees with those before it, by which its left side is `implied`.
pub data Contradiction { index: Size, implied: Amount }

// ## What conversions mean, for claims

// How large each unit might really be. One that's left out, or given as zero, has the size 1.
pub spec data Sizes { units: [Text], sizes: [Rational] }

pub spec fn Sizes.of_unit(self, unit: Text) -> Rational {
  opaque

  claim result != rational.zero()

  size = @sizes.get(@units.find(unit) else -1) else rational.zero()
  if size == rational.zero() { rational.one() } else { size }
}

pub spec fn Sizes.of(self, amount: Amount) -> Rational {
  amount.count.value().times(@of_unit(amount.unit))
}

pub spec fn Sizes.fit(self, conversions: [Conversion]) -> Bool {
  every conversion in conversions { @of(conversion.left) == @of(conversion.right) }
}

pub spec data Island { units: [Text] }

// Whether no conversion leads into or out of these units.
pub spec fn Island.is_cut_off(self, conversions: [Conversion]) -> Bool {
  every conversion in conversions {
    @units.has(conversion.left.unit) == @units.has(conversion.right.unit)
  }
}

// Whether a chain of conversions leads from one unit to the other, so that no island parts them.
pub spec fn are_linked(conversions: [Conversion], from: Text, to: Text) -> Bool {
  opaque
  every island: Island {
    if island.is_cut_off(conversions) { island.units.has(from) == island.units.has(to) }
  }
}

// ## Converting

// Units that convert to each other share a base unit. This gives the size of each of the others in
// its base unit, which has no entry itself.
type Layer { sizes: Map<Text, Amount> = Map() }

fn Layer.in_base_unit(self, take amount: Amount) -> Amount {
  claim result.unit == base_in(@sizes, (old amount).unit)
  claim result.count.value()
    == (old amount).count.value().times(factor_in(@sizes, (old amount).unit))

  proof rational.identities(amount.count.value())
  size = @sizes.get(amount.unit) else return amount
  Amount { count: amount.count.times(size.count), unit: size.unit }
}

// Stops using `unit` as a base unit. One of it is `size`, which is in another base unit.
fn Layer.rebase(edit self, unit: Str, size: Amount) {
  proved require not @sizes.has(unit)
  claim is_rebased(old @sizes, @sizes, unit, size)

  spec before = @sizes
  for _, edit other in @sizes {
    invariant every key, was in before {
      if not _rest.has(key) {
        @sizes.get(key) is some(now) and is_moved_size(was, now, unit, size)
      }
    }

    if other.unit == unit {
      other = Amount { count: other.count.times(size.count), unit: size.unit }
    }
  }

  prove every key: Text { @sizes.has(key) == before.has(key) }
  proof rational.identities(size.count.value())
  @sizes[unit] = size
}

// Conversions that agree with each other. Each layer links the base units of those before it, so
// that an ingredient can add its density to the general conversions without copying them.
pub type Units { layers: List<Frozen<Layer>>, pub readonly given: ProofOnly<List<Conversion>> }
  claim stands_for(tables(@layers), @given)

pub fn Units.new() -> Units {
  claim result.given.is_empty()

  proof no_layers()
  Units { layers: [], given: proof_only([]) }
}

// Returns these conversions together with some more.
pub fn Units.extended(self, conversions: [Conversion]) -> Units {
  claim if succeeds { identical(result.given, @given + conversions) }

  // Conversions are refused only if no sizes of the units could make them all true.
  claim if fails {
    every sizes: Sizes { not sizes.fit(@given + conversions) }
  }

  var layer = Layer {}
  spec below = tables(@layers)
  proof empty_layer(below, layer.sizes, @given)
  for index, conversion in conversions {
    invariant is_flat(layer.sizes), stands_for(below + [layer.sizes], @given + conversions[..index])

    left = layer.in_base_unit(@in_base_unit(conversion.left))
    right = layer.in_base_unit(@in_base_unit(conversion.right))
    spec before = layer.sizes
    spec known = @given + conversions[..index]
    proof through_top(below, before, conversion.left, left)
    if left.unit != right.unit {
      spec other = right
      size = Amount { count: right.count.over(left.count), unit: right.unit }
      layer.rebase(left.unit, size)
      proof joins(below, before, layer.sizes, known, conversion, left, other, size)
    } else if left.count == right.count {
      proof repeats(below + [before], known, conversion, left, right)
    } else {
      proof contradicts(below + [before], known, conversion, left, right, @given + conversions)
      count = conversion.right.count.times(left.count).over(right.count)
      fail Contradiction { index, implied: Amount { count, unit: conversion.right.unit } }
    }
  }

  layers = @layers + [Frozen.of(layer)]
  Units { layers, given: proof_only(@given + conversions) }
}

fn Units.in_base_unit(self, amount: Amount) -> Amount {
  claim is_in_base(tables(@layers), amount, result)

  proof rational.identities(amount.count.value())
  var converted = amount
  for at, layer in @layers {
    invariant is_in_base(tables(@layers)[..at], amount, converted)

    converted = layer.in_base_unit(converted)
    proof through_top(tables(@layers)[..at], layer.sizes, amount, converted)
  }

  converted
}

fn Units.base_unit(self, unit: Text) -> Text {
  claim result == base(tables(@layers), unit)

  var found = unit
  for layer in @layers {
    if layer.sizes.get(found) is some(size) { found = size.unit }
  }

  found
}

// Whether one unit converts to the other. Unlike `ratio`, this does no arithmetic.
pub fn Units.links(self, from: Text, to: Text) -> Bool {
  claim result == are_linked(@given, from, to)

  proof linked_by_base(tables(@layers), @given, from, to)
  @base_unit(from) == @base_unit(to)
}

// Returns how many times `measure` goes into `amount`, or none if nothing links their units.
pub fn Units.ratio(self, amount: Amount, measure: Amount) -> Positive? {
  // A conversion is never guessed, and never missed.
  claim (result is not none) == are_linked(@given, amount.unit, measure.unit)

  // The answer is right whatever the units' real sizes are, if the conversions are true.
  claim if result is some(times) {
    every sizes: Sizes {
      if sizes.fit(@given) { times.value().times(sizes.of(measure)) == sizes.of(amount) }
    }
  }

  (top, bottom) = (@in_base_unit(amount), @in_base_unit(measure))
  proof linked_by_base(tables(@layers), @given, amount.unit, measure.unit)
  if top.unit != bottom.unit { return none }
  times = top.count.over(bottom.count)
  proof is_right(tables(@layers), @given, amount, top, measure, bottom, times.value())
  times
}

// Conversions that were accepted can all be true together, so `ratio`'s claim is never empty.
pub proof fn accepted_conversions_agree(units: Units) {
  claim any sizes: Sizes { sizes.fit(units.given) }

  sizes_from(tables(units.layers), units.given)
}
