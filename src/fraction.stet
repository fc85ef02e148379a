// Exact fractions of any size. None is negative, since no price or amount can be.
import big { Nat }
import ./rational { Rational }

// It's kept in lowest terms, so that it stays short. That isn't proved, so no cost relies on it.
pub type Fraction { numerator: Nat, denominator: Nat }
  claim @denominator.value() > 0

Fraction is Equal {
  fn equals(self, other: Self) -> Bool {
    claim result == (@value() == other.value()) by {
      rational.same_ratio(@value(), @top(), @bottom(), other.value(), other.top(), other.bottom())
    }

    @numerator.mul(other.denominator).compare(other.numerator.mul(@denominator)) == 0
  }
}

// A fraction that's safe to divide by.
pub type Positive = Fraction where not it.is_zero()

// The numerator and the denominator as plain numbers, for claims.
pub spec fn Fraction.top(self) -> Int { @numerator.value() }
pub spec fn Fraction.bottom(self) -> Int { @denominator.value() }

// The number that this fraction stands for.
pub spec fn Fraction.value(self) -> Rational {
  opaque

  claim result.is_ratio(@top(), @bottom())
  claim (result == rational.zero()) == (@top() == 0) by {
    rational.same_ratio(result, @top(), @bottom(), rational.zero(), 0, 1)
  }

  rational.of(@top(), @bottom())
}

// Whether this fraction's value is top / bottom.
pub spec fn Fraction.is_ratio(self, top: Int, bottom: Int) -> Bool {
  @top() * bottom == top * @bottom()
}

pub fn whole(n: u64) -> Fraction {
  claim result.top() == n and result.bottom() == 1
  claim result.value() == rational.of(n, 1)

  Fraction { numerator: Nat.from_u64(n), denominator: Nat.from_u64(1) }
}

// Returns none if the denominator is zero.
pub fn of(numerator: Nat, denominator: Nat) -> Fraction? {
  claim (result is none) == (denominator.value() == 0)
  claim if result is some(found) { found.is_ratio(numerator.value(), denominator.value()) }

  if denominator.is_zero() { none } else { reduced(numerator, denominator) }
}

fn reduced(numerator: Nat, denominator: Nat) -> Fraction {
  proved require denominator.value() > 0
  claim result.is_ratio(numerator.value(), denominator.value())

  common = numerator.gcd(denominator)
  Fraction {
    numerator: divide_exactly(numerator, common),
    denominator: divide_exactly(denominator, common),
  }
}

// The library's gcd isn't proved, so this checks that it really is a divisor.
fn divide_exactly(number: Nat, divisor: Nat) -> Nat {
  claim divisor.value() > 0 and result.value() * divisor.value() == number.value()

  division = number.div_rem(divisor) else panic("a common divisor isn't zero")
  if not division.remainder.is_zero() { panic("a common divisor leaves no remainder") }
  division.quotient
}

pub fn Fraction.is_zero(self) -> Bool {
  claim result == (@top() == 0)

  @numerator.is_zero()
}

pub fn Fraction.is_less_than(self, other: Fraction) -> Bool {
  claim result == (@top() * other.bottom() < other.top() * @bottom())
  claim result == @value().is_less_than(other.value())

  @numerator.mul(other.denominator).compare(other.numerator.mul(@denominator)) < 0
}

pub fn Fraction.plus(self, other: Fraction) -> Fraction {
  claim result.is_ratio(
    @top() * other.bottom() + other.top() * @bottom(),
    @bottom() * other.bottom(),
  )
  claim result.value() == @value().plus(other.value()) by { is_sum(result, self, other) }

  sum = @numerator.mul(other.denominator).add(other.numerator.mul(@denominator))
  reduced(sum, @denominator.mul(other.denominator))
}

pub fn Fraction.times(self, other: Fraction) -> Fraction {
  claim result.is_ratio(@top() * other.top(), @bottom() * other.bottom())
  claim result.value() == @value().times(other.value()) by { is_product(result, self, other) }

  reduced(@numerator.mul(other.numerator), @denominator.mul(other.denominator))
}

pub fn Fraction.over(self, divisor: Positive) -> Fraction {
  claim result.is_ratio(@top() * divisor.bottom(), @bottom() * divisor.top())
  claim result.value().times(divisor.value()) == @value() by { is_product(self, result, divisor) }
  claim result.value() == @value().over(divisor.value()) by {
    rational.is_the_quotient(result.value(), @value(), divisor.value())
  }

  reduced(@numerator.mul(divisor.denominator), @denominator.mul(divisor.numerator))
}

// Returns 1 minus this fraction, or none if that leaves nothing.
pub fn Fraction.rest_of_one(self) -> Positive? {
  claim (result is none) == (@top() >= @bottom())
  claim if result is some(rest) { rest.is_ratio(@bottom() - @top(), @bottom()) }
  claim (result is not none) == @value().is_less_than(rational.one())

  claim if result is some(rest) { @value().plus(rest.value()) == rational.one() } by {
    if result is some(rest) { is_rest(rest, self) }
  }

  Positive.of(reduced(try @denominator.checked_sub(@numerator), @denominator))
}

// Returns this fraction minus the other, or none if that leaves nothing.
pub fn Fraction.excess_over(self, other: Fraction) -> Positive? {
  claim (result is not none) == other.value().is_less_than(@value()) by {
    rational.order_of_ratios(
      other.value(),
      other.top(),
      other.bottom(),
      @value(),
      @top(),
      @bottom(),
    )
  }

  claim if result is some(excess) { other.value().plus(excess.value()) == @value() } by {
    if result is some(excess) { is_sum(self, other, excess) }
  }

  top = try @numerator.mul(other.denominator).checked_sub(other.numerator.mul(@denominator))
  Positive.of(reduced(top, @denominator.mul(other.denominator)))
}

// Returns the least whole number that's no less than this fraction.
pub fn Fraction.rounded_up(self) -> Fraction {
  claim result.bottom() == 1
  claim (result.top() - 1) * @bottom() < @top() <= result.top() * @bottom()

  division = @numerator.div_rem(@denominator) else panic("a denominator isn't zero")
  part = Nat.from_u64(if division.remainder.is_zero() { 0 } else { 1 })
  Fraction { numerator: division.quotient.add(part), denominator: Nat.from_u64(1) }
}

// Returns the nearest whole number of steps, each 1 / steps_in_one long. A tie goes up.
pub fn Fraction.nearest_steps(self, steps_in_one: Nat) -> Nat {
  claim (2 * result.value() - 1) * @bottom() <= 2 * @top() * steps_in_one.value()
  claim 2 * @top() * steps_in_one.value() < (2 * result.value() + 1) * @bottom()

  scaled = @numerator.mul(steps_in_one)
  division = scaled.add(scaled).add(@denominator).div_rem(@denominator.add(@denominator))
    else panic("a denominator isn't zero")
  division.quotient
}

// Returns the exact value, as in "3" or "7/2".
pub fn Fraction.exact_text(self) -> Text {
  if @denominator.to_u64() == 1 { "{@numerator}" } else { "{@numerator}/{@denominator}" }
}

// ## From numerators and denominators to values

proof fn is_sum(sum: Fraction, x: Fraction, y: Fraction) {
  spec top = x.top() * y.bottom() + y.top() * x.bottom()
  spec bottom = x.bottom() * y.bottom()

  require sum.is_ratio(top, bottom)

  claim sum.value() == x.value().plus(y.value())

  rational.sum_of_ratios(x.value(), x.top(), x.bottom(), y.value(), y.top(), y.bottom())
  rational.same_ratio(sum.value(), sum.top(), sum.bottom(), x.value().plus(y.value()), top, bottom)
}

proof fn is_product(product: Fraction, x: Fraction, y: Fraction) {
  spec top = x.top() * y.top()
  spec bottom = x.bottom() * y.bottom()

  require product.is_ratio(top, bottom)

  claim product.value() == x.value().times(y.value())

  rational.product_of_ratios(x.value(), x.top(), x.bottom(), y.value(), y.top(), y.bottom())
  expected = x.value().times(y.value())
  rational.same_ratio(product.value(), product.top(), product.bottom(), expected, top, bottom)
}

proof fn is_rest(rest: Fraction, x: Fraction) {
  require rest.is_ratio(x.bottom() - x.top(), x.bottom())
  claim x.value().plus(rest.value()) == rational.one()

  (a, b, c, d) = (x.top(), x.bottom(), rest.top(), rest.bottom())
  rational.sum_of_ratios(x.value(), a, b, rest.value(), c, d)
  rational.same_ratio(x.value().plus(rest.value()), a * d + c * b, b * d, rational.one(), 1, 1)
}
