import ./helpers { ratio }

fn read(text: Str) -> Fraction? { parse(text.words().list()) }

test "whole numbers, decimals, fractions and mixed numbers are read exactly" {
  expect read("12") == ratio(12)
  expect read("0.1") == ratio(1, 10)
  expect read("18.050") == ratio(361, 20)
  expect read("2/6") == ratio(1, 3)
  expect read("1 3/4") == ratio(7, 4)
}

test "anything else is refused" {
  expect read(each("", "-1", "+1", "1,5", "1.", ".5", "1.2.3", "1e3", "$4", "½")) is none
  expect read(each("1/0", "/2", "1/", "1/2/3", "1.5/2", "1 000", "1 4/4", "1.5 1/2", "1 1 1/2"))
    is none
}

test "a number has no limit on its digits" {
  digits = "7".repeat(6000)
  expect read(digits)?.exact_text() == digits
}

test "display rounds to the nearest, and a tie goes up" {
  expect rounded(ratio(1, 3), 2) == "0.33"
  expect rounded(ratio(2, 3), 2) == "0.67"
  expect rounded(ratio(1005, 1000), 2) == "1.01"
  expect rounded(ratio(99995, 1000), 2) == "100.00"
  expect rounded_short(ratio(100), 4) == "100"
  expect rounded_short(ratio(21, 20), 4) == "1.05"
}

test "only zero is shown as zero" {
  expect rounded(ratio(0), 2) == "0.00"
  expect rounded_short(ratio(0), 2) == "0"
  expect rounded(ratio(1, 201), 2) == "<0.01"
  expect rounded(ratio(1, 200), 2) == "0.01"
}

test "what's shown reads back as the same number" (cents: u32) {
  value = ratio(cents, 100)
  expect read(rounded(value, 2)) == value
  expect read(rounded_short(value, 4)) == value
  expect read(value.exact_text()) == value
}
