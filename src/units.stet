// Converts amounts between units. No conversion is built in, since even a cup differs by country.
import ./fraction { Positive }

pub data Amount { count: Positive, unit: Text }

pub fn Amount.exact_text(self) -> Text { "{@count.exact_text()} {@unit}" }

// Says that two amounts are the same, as in "1 each = 150 g".
pub data Conversion { left: Amount, right: Amount }

// The conversion at `index` disagrees with those before it, by which its left side is `implied`.
pub data Contradiction { index: Size, implied: Amount }

// Units that convert to each other share a base unit. This gives the size of each of the others in
// its base unit, which has no entry itself.
type Layer { sizes: Map<Text, Amount> = Map() }

fn Layer.in_base_unit(self, take amount: Amount) -> Amount {
  size = @sizes.get(amount.unit) else return amount
  Amount { count: amount.count.times(size.count), unit: size.unit }
}

// Stops using `unit` as a base unit. One of it is `size`, which is in another base unit.
fn Layer.rebase(edit self, unit: Str, size: Amount) {
  for _, edit other in @sizes {
    if other.unit == unit {
      other = Amount { count: other.count.times(size.count), unit: size.unit }
    }
  }

  @sizes[unit] = size
}

// Conversions that agree with each other. Each layer links the base units of those before it, so
// that an ingredient can add its density to the general conversions without copying them.
pub type Units { layers: List<Frozen<Layer>> }

pub fn Units.new() -> Units { Units { layers: [] } }

// Returns these conversions together with some more.
pub fn Units.extended(self, conversions: [Conversion]) -> Units {
  var layer = Layer {}
  for index, conversion in conversions {
    left = layer.in_base_unit(@in_base_unit(conversion.left))
    right = layer.in_base_unit(@in_base_unit(conversion.right))
    if left.unit != right.unit {
      layer.rebase(left.unit, Amount { count: right.count.over(left.count), unit: right.unit })
    } else if left.count != right.count {
      count = conversion.right.count.times(left.count).over(right.count)
      fail Contradiction { index, implied: Amount { count, unit: conversion.right.unit } }
    }
  }

  Units { layers: @layers + [Frozen.of(layer)] }
}

fn Units.in_base_unit(self, amount: Amount) -> Amount {
  var converted = amount
  for layer in @layers { converted = layer.in_base_unit(converted) }
  converted
}

// Returns how many times `measure` goes into `amount`, or none if nothing links their units.
pub fn Units.ratio(self, amount: Amount, measure: Amount) -> Positive? {
  (top, bottom) = (@in_base_unit(amount), @in_base_unit(measure))
  if top.unit == bottom.unit { top.count.over(bottom.count) } else { none }
}
