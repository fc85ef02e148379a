// The rational numbers from zero up, for claims about what a Fraction is worth. None of this runs.
//
// A number has just one form, so `==` compares values. The operations are opaque, and proofs use
// the laws at the end of this file in place of multiplying out.

pub spec type Rational { pub readonly top: Int, pub readonly bottom: Int }
  claim @top >= 0, @bottom > 0, smaller_bottom(@top, @bottom, @bottom - 1) is none

// Returns a denominator, from 1 to `most`, that top / bottom can be written with.
spec fn smaller_bottom(top: Int, bottom: Int, most: Int) -> Int? {
  opaque

  require bottom > 0
  claim if result is some(found) { 0 < found <= most and top * found % bottom == 0 }

  if most <= 0 { return none }
  if top * most % bottom == 0 { most } else { smaller_bottom(top, bottom, most - 1) }
}

// Whether this number is top / bottom.
pub spec fn Rational.is_ratio(self, top: Int, bottom: Int) -> Bool {
  bottom > 0 and @top * bottom == top * @bottom
}

pub spec fn of(top: Int, bottom: Int) -> Rational {
  opaque

  require top >= 0, bottom > 0
  decreases bottom
  claim result.is_ratio(top, bottom)

  smaller = smaller_bottom(top, bottom, bottom - 1) else return Rational { top, bottom }
  scaled = top * smaller / bottom
  prove scaled * bottom == top * smaller
  found = of(scaled, smaller)
  cross(found.top, found.bottom, scaled, smaller, top, bottom)
  found
}

pub spec fn zero() -> Rational { of(0, 1) }
pub spec fn one() -> Rational { of(1, 1) }

pub spec fn Rational.plus(self, other: Rational) -> Rational {
  opaque
  of(@top * other.bottom + other.top * @bottom, @bottom * other.bottom)
}

pub spec fn Rational.times(self, other: Rational) -> Rational {
  opaque
  of(@top * other.top, @bottom * other.bottom)
}

// Dividing by zero gives zero.
pub spec fn Rational.over(self, divisor: Rational) -> Rational {
  opaque
  if divisor.top == 0 { zero() } else { of(@top * divisor.bottom, @bottom * divisor.top) }
}

pub spec fn Rational.is_less_than(self, other: Rational) -> Bool {
  opaque
  @top * other.bottom < other.top * @bottom
}

// ## From whole numbers to rational ones

// If a / b is c / d, and that's e / f, then so is a / b.
proof fn cross(a: Int, b: Int, c: Int, d: Int, e: Int, f: Int) {
  require d > 0, a * d == c * b, c * f == e * d
  claim a * f == e * b
}

// Two numbers are the same just if their ratios are.
pub proof fn same_ratio(x: Rational, a: Int, b: Int, y: Rational, c: Int, d: Int) {
  require x.is_ratio(a, b), y.is_ratio(c, d)
  claim (x == y) == (a * d == c * b)

  if a * d == c * b {
    no_smaller(x, y)
    no_smaller(y, x)
  }
}

proof fn no_smaller(x: Rational, y: Rational) {
  require x.top * y.bottom == y.top * x.bottom
  claim x.bottom <= y.bottom

  if y.bottom < x.bottom { is_found(x.top, x.bottom, y.top, y.bottom, x.bottom - 1) }
}

proof fn is_found(a: Int, b: Int, c: Int, d: Int, most: Int) {
  require b > 0, 0 < d <= most, a * d == c * b
  decreases most
  claim smaller_bottom(a, b, most) is not none

  if d < most { is_found(a, b, c, d, most - 1) }
}

pub proof fn sum_of_ratios(x: Rational, a: Int, b: Int, y: Rational, c: Int, d: Int) {
  require x.is_ratio(a, b), y.is_ratio(c, d)
  claim x.plus(y).is_ratio(a * d + c * b, b * d)

  // Both are the ratio that the sum has before it's reduced.
  top = x.top * y.bottom + y.top * x.bottom
  cross(x.plus(y).top, x.plus(y).bottom, top, x.bottom * y.bottom, a * d + c * b, b * d)
}

pub proof fn product_of_ratios(x: Rational, a: Int, b: Int, y: Rational, c: Int, d: Int) {
  require x.is_ratio(a, b), y.is_ratio(c, d)
  claim x.times(y).is_ratio(a * c, b * d)

  // Both are the ratio that the product has before it's reduced.
  cross(x.times(y).top, x.times(y).bottom, x.top * y.top, x.bottom * y.bottom, a * c, b * d)
}

pub proof fn order_of_ratios(x: Rational, a: Int, b: Int, y: Rational, c: Int, d: Int) {
  require x.is_ratio(a, b), y.is_ratio(c, d)
  claim x.is_less_than(y) == (a * d < c * b)
}

// ## Laws

pub proof fn times_commutes(x: Rational, y: Rational) { claim x.times(y) == y.times(x) }

pub proof fn plus_regroups(x: Rational, y: Rational, z: Rational) {
  claim x.plus(y).plus(z) == x.plus(y.plus(z))

  (a, b, c, d, e, f) = (x.top, x.bottom, y.top, y.bottom, z.top, z.bottom)
  sum_of_ratios(x.plus(y), a * d + c * b, b * d, z, e, f)
  sum_of_ratios(x, a, b, y.plus(z), c * f + e * d, d * f)
  (top, bottom) = (a * d * f + c * b * f + e * b * d, b * d * f)
  same_ratio(x.plus(y).plus(z), top, bottom, x.plus(y.plus(z)), top, bottom)
}

pub proof fn times_regroups(x: Rational, y: Rational, z: Rational) {
  claim x.times(y).times(z) == x.times(y.times(z))

  (a, b, c, d, e, f) = (x.top, x.bottom, y.top, y.bottom, z.top, z.bottom)
  product_of_ratios(x.times(y), a * c, b * d, z, e, f)
  product_of_ratios(x, a, b, y.times(z), c * e, d * f)
  (top, bottom) = (a * c * e, b * d * f)
  same_ratio(x.times(y).times(z), top, bottom, x.times(y.times(z)), top, bottom)
}

pub proof fn distributes(x: Rational, y: Rational, z: Rational) {
  claim x.times(y.plus(z)) == x.times(y).plus(x.times(z))

  (a, b, c, d, e, f) = (x.top, x.bottom, y.top, y.bottom, z.top, z.bottom)
  product_of_ratios(x, a, b, y.plus(z), c * f + e * d, d * f)
  sum_of_ratios(x.times(y), a * c, b * d, x.times(z), a * e, b * f)
  (left, right) = (x.times(y.plus(z)), x.times(y).plus(x.times(z)))
  (top, bottom) = (a * (c * f + e * d), b * (d * f))
  same_ratio(left, top, bottom, right, a * c * (b * f) + a * e * (b * d), b * d * (b * f))
}

pub proof fn identities(x: Rational) {
  claim x.plus(zero()) == x, zero().plus(x) == x
  claim x.times(one()) == x, one().times(x) == x
  claim x.times(zero()) == zero(), zero().times(x) == zero()

  (a, b) = (x.top, x.bottom)
  product_of_ratios(x, a, b, zero(), 0, 1)
}

pub proof fn over_undoes_times(x: Rational, divisor: Rational) {
  require divisor != zero()
  claim x.over(divisor).times(divisor) == x

  (a, b, c, d) = (x.top, x.bottom, divisor.top, divisor.bottom)
  product_of_ratios(x.over(divisor), a * d, b * c, divisor, c, d)
  same_ratio(x.over(divisor).times(divisor), a * d * c, b * c * d, x, a, b)
}

pub proof fn order_is_total(x: Rational, y: Rational) {
  claim (x != y) == (x.is_less_than(y) or y.is_less_than(x))
  claim not (x.is_less_than(y) and y.is_less_than(x))
  claim not x.is_less_than(zero())

  same_ratio(x, x.top, x.bottom, y, y.top, y.bottom)
}

pub proof fn plus_keeps_order(x: Rational, y: Rational, z: Rational) {
  claim z.plus(x).is_less_than(z.plus(y)) == x.is_less_than(y)

  (a, b, c, d, e, f) = (x.top, x.bottom, y.top, y.bottom, z.top, z.bottom)
  order_of_ratios(z.plus(x), e * b + a * f, f * b, z.plus(y), e * d + c * f, f * d)
}

pub proof fn times_keeps_order(x: Rational, y: Rational, z: Rational) {
  require z != zero()
  claim z.times(x).is_less_than(z.times(y)) == x.is_less_than(y)

  (a, b, c, d, e, f) = (x.top, x.bottom, y.top, y.bottom, z.top, z.bottom)
  order_of_ratios(z.times(x), e * a, f * b, z.times(y), e * c, f * d)
}

pub proof fn times_cancels(x: Rational, y: Rational, z: Rational) {
  require z != zero()
  claim (z.times(x) == z.times(y)) == (x == y)

  times_keeps_order(x, y, z)
  order_is_total(x, y)
}

pub proof fn is_the_quotient(quotient: Rational, x: Rational, divisor: Rational) {
  require divisor != zero(), quotient.times(divisor) == x
  claim quotient == x.over(divisor)

  over_undoes_times(x, divisor)
  times_cancels(quotient, x.over(divisor), divisor)
}

pub proof fn distributes_right(x: Rational, y: Rational, z: Rational) {
  claim x.plus(y).times(z) == x.times(z).plus(y.times(z))

  distributes(z, x, y)
}

pub proof fn plus_swaps(x: Rational, y: Rational, z: Rational) {
  claim x.plus(y).plus(z) == x.plus(z).plus(y)

  plus_regroups(x, y, z)
  plus_regroups(x, z, y)
}

pub proof fn pairs_swap(a: Rational, b: Rational, c: Rational, d: Rational) {
  claim a.plus(b).plus(c.plus(d)) == a.plus(c).plus(b.plus(d))

  plus_regroups(a.plus(b), c, d)
  plus_swaps(a, b, c)
}

pub proof fn plus_cancels(x: Rational, y: Rational, z: Rational) {
  claim (z.plus(x) == z.plus(y)) == (x == y)

  plus_keeps_order(x, y, z)
  order_is_total(x, y)
}

// Adding to a number never makes it less.
pub proof fn plus_adds(x: Rational, y: Rational) {
  claim not x.plus(y).is_less_than(x), not y.plus(x).is_less_than(x)
}

// If x is at most y, and that's at most z, so is x, and it's less if either step is.
pub proof fn at_most_chains(x: Rational, y: Rational, z: Rational) {
  require not y.is_less_than(x), not z.is_less_than(y)
  claim not z.is_less_than(x)
  claim if x.is_less_than(y) or y.is_less_than(z) { x.is_less_than(z) }
}

// If x is at most y, then the same goes for start + factor * x and start + factor * y.
pub proof fn grows_with(start: Rational, factor: Rational, x: Rational, y: Rational) {
  require not y.is_less_than(x)
  claim not start.plus(factor.times(y)).is_less_than(start.plus(factor.times(x)))

  plus_keeps_order(factor.times(y), factor.times(x), start)
  if factor == zero() { identities(x) } else { times_keeps_order(y, x, factor) }
}

pub proof fn zero_sum(x: Rational, y: Rational) {
  claim if x.plus(y) == zero() { x == zero() and y == zero() }
}

// If a is at most b, and x at most y, then a + x is at most b + y, and it's less if either is.
pub proof fn sums_keep_order(a: Rational, b: Rational, x: Rational, y: Rational) {
  require not b.is_less_than(a), not y.is_less_than(x)
  claim not b.plus(y).is_less_than(a.plus(x))
  claim if a.is_less_than(b) or x.is_less_than(y) { a.plus(x).is_less_than(b.plus(y)) }

  plus_keeps_order(x, y, a)
  plus_keeps_order(y, x, a)
  plus_keeps_order(a, b, y)
  plus_keeps_order(b, a, y)
}

// Two products add up to more if the larger numbers go together.
pub proof fn like_goes_with_like(a: Rational, b: Rational, x: Rational, y: Rational) {
  require a.is_less_than(b), x.is_less_than(y)
  claim a.times(y).plus(b.times(x)).is_less_than(b.times(y).plus(a.times(x)))

  (top, bottom) = (b.top * a.bottom - a.top * b.bottom, a.bottom * b.bottom)
  gap = of(top, bottom)
  sum_of_ratios(a, a.top, a.bottom, gap, top, bottom)
  same_ratio(a.plus(gap), a.top * bottom + top * a.bottom, a.bottom * bottom, b, b.top, b.bottom)
  prove a.plus(gap) == b, gap != zero()  // So the two sides differ only by gap * x and gap * y.
  distributes_right(a, gap, x)
  distributes_right(a, gap, y)
  times_keeps_order(x, y, gap)
  plus_regroups(a.times(y), a.times(x), gap.times(x))
  plus_swaps(a.times(y), gap.times(y), a.times(x))
  plus_keeps_order(gap.times(x), gap.times(y), a.times(y).plus(a.times(x)))
}
