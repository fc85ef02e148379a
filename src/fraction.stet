// Exact fractions of any size. None is negative, since no price or amount can be.
import big { Nat }

// It's kept in lowest terms, so `==` compares values.
pub type Fraction { numerator: Nat, denominator: Nat }
  claim @denominator.value() > 0

// A fraction that's safe to divide by.
pub type Positive = Fraction where not it.is_zero()

// The numerator and the denominator as plain numbers, for claims.
pub spec fn Fraction.top(self) -> Int { @numerator.value() }
pub spec fn Fraction.bottom(self) -> Int { @denominator.value() }

// Whether this fraction's value is top / bottom.
pub spec fn Fraction.equals(self, top: Int, bottom: Int) -> Bool {
  @top() * bottom == top * @bottom()
}

pub fn whole(n: u64) -> Fraction {
  claim result.top() == n and result.bottom() == 1

  Fraction { numerator: Nat.from_u64(n), denominator: Nat.from_u64(1) }
}

// Returns none if the denominator is zero.
pub fn of(numerator: Nat, denominator: Nat) -> Fraction? {
  claim (result is none) == (denominator.value() == 0)
  claim if result is some(found) { found.equals(numerator.value(), denominator.value()) }

  if denominator.is_zero() { none } else { reduced(numerator, denominator) }
}

fn reduced(numerator: Nat, denominator: Nat) -> Fraction {
  proved require denominator.value() > 0
  claim result.equals(numerator.value(), denominator.value())

  common = numerator.gcd(denominator)
  Fraction {
    numerator: divide_exactly(numerator, common),
    denominator: divide_exactly(denominator, common),
  }
}

// The library's gcd isn't proved, so this checks that it really is a divisor.
fn divide_exactly(number: Nat, divisor: Nat) -> Nat {
  claim divisor.value() > 0 and result.value() * divisor.value() == number.value()

  division = number.div_rem(divisor) else panic("a common divisor isn't zero")
  if not division.remainder.is_zero() { panic("a common divisor leaves no remainder") }
  division.quotient
}

pub fn Fraction.is_zero(self) -> Bool {
  claim result == (@top() == 0)

  @numerator.is_zero()
}

pub fn Fraction.is_less_than(self, other: Fraction) -> Bool {
  claim result == (@top() * other.bottom() < other.top() * @bottom())

  @numerator.mul(other.denominator).compare(other.numerator.mul(@denominator)) < 0
}

pub fn Fraction.plus(self, other: Fraction) -> Fraction {
  claim result.equals(@top() * other.bottom() + other.top() * @bottom(), @bottom() * other.bottom())

  sum = @numerator.mul(other.denominator).add(other.numerator.mul(@denominator))
  reduced(sum, @denominator.mul(other.denominator))
}

pub fn Fraction.times(self, other: Fraction) -> Fraction {
  claim result.equals(@top() * other.top(), @bottom() * other.bottom())

  reduced(@numerator.mul(other.numerator), @denominator.mul(other.denominator))
}

pub fn Fraction.over(self, divisor: Positive) -> Fraction {
  claim result.equals(@top() * divisor.bottom(), @bottom() * divisor.top())

  reduced(@numerator.mul(divisor.denominator), @denominator.mul(divisor.numerator))
}

// Returns 1 minus this fraction, or none if that leaves nothing.
pub fn Fraction.rest_of_one(self) -> Positive? {
  claim (result is none) == (@top() >= @bottom())
  claim if result is some(rest) { rest.equals(@bottom() - @top(), @bottom()) }

  Positive.of(reduced(try @denominator.checked_sub(@numerator), @denominator))
}

// Returns the nearest whole number of steps, each 1 / steps_in_one long. A tie goes up.
pub fn Fraction.nearest_steps(self, steps_in_one: Nat) -> Nat {
  claim (2 * result.value() - 1) * @bottom() <= 2 * @top() * steps_in_one.value()
  claim 2 * @top() * steps_in_one.value() < (2 * result.value() + 1) * @bottom()

  scaled = @numerator.mul(steps_in_one)
  division = scaled.add(scaled).add(@denominator).div_rem(@denominator.add(@denominator))
    else panic("a denominator isn't zero")
  division.quotient
}

// Returns the exact value, as in "3" or "7/2".
pub fn Fraction.exact_text(self) -> Text {
  if @denominator.to_u64() == 1 { "{@numerator}" } else { "{@numerator}/{@denominator}" }
}
