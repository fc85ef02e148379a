import ./helpers { ratio }

type Top = Int where 0 <= it <= 1000
type Bottom = Int where 1 <= it <= 1000

test "a fraction is kept in lowest terms" {
  expect ratio(6, 4).exact_text() == "3/2"
  expect ratio(6, 3).exact_text() == "2"
  expect ratio(0, 7).exact_text() == "0"
  expect of(Nat.from_u64(1), Nat.zero()) is none
}

test "every result is written in lowest terms" (a: Top, b: Bottom, c: Bottom, d: Bottom) {
  expect ratio(a, b).plus(ratio(c, d)).exact_text() == in_lowest_terms(a * d + c * b, b * d)
  expect ratio(a, b).times(ratio(c, d)).exact_text() == in_lowest_terms(a * c, b * d)
  expect ratio(a, b).over(ratio(c, d)).exact_text() == in_lowest_terms(a * d, b * c)
}

fn in_lowest_terms(top: Int, bottom: Int) -> Text {
  common = top.gcd(bottom)
  if common == bottom { "{top / common}" } else { "{top / common}/{bottom / common}" }
}

test "equal values are equal, in lowest terms or not" {
  unreduced = Fraction { numerator: Nat.from_u64(6), denominator: Nat.from_u64(4) }
  expect unreduced == ratio(3, 2) and unreduced != ratio(3, 4)
}

test "arithmetic agrees with the schoolbook" (a: Top, b: Bottom, c: Bottom, d: Bottom) {
  expect ratio(a, b).plus(ratio(c, d)) == ratio(a * d + c * b, b * d)
  expect ratio(a, b).times(ratio(c, d)) == ratio(a * c, b * d)
  expect ratio(a, b).over(ratio(c, d)) == ratio(a * d, b * c)
  expect ratio(a, b).is_less_than(ratio(c, d)) == (a * d < c * b)
}

test "nothing is left of one after taking one or more" {
  expect ratio(1, 3).rest_of_one() == ratio(2, 3)
  expect whole(0).rest_of_one() == whole(1)
  expect whole(1).rest_of_one() is none
  expect ratio(4, 3).rest_of_one() is none
}

test "an excess is the difference, if that's above zero" (a: Top, b: Bottom, c: Top, d: Bottom) {
  top = a * d - c * b
  expect ratio(a, b).excess_over(ratio(c, d)) == if top > 0 { ratio(top, b * d) } else { none }
  expect ratio(a, b).excess_over(ratio(a, b)) is none
}

test "numbers can outgrow a machine word" {
  var tiny = whole(1)
  for _ in 0..50 { tiny = tiny.over(whole(10)) }
  expect tiny.plus(whole(1)).exact_text() == "1{"0".repeat(49)}1/1{"0".repeat(50)}"
}

test "rounding takes a tie up" {
  cents = Nat.from_u64(100)
  expect ratio(1005, 1000).nearest_steps(cents).to_u64() == 101
  expect ratio(10049, 10000).nearest_steps(cents).to_u64() == 100
}

test "rounding up gives a whole number" (a: Top, b: Bottom) {
  expect ratio(a, b).rounded_up().exact_text() == "{a.ceil_div(b)}"
}
