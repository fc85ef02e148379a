import ./helpers { ratio }

// Recipe i uses parts[i][j] / whole batches of recipe j, and one of ingredient i.
fn equations_of(parts: [List<Int>], whole: Int) -> List<Equation> {
  List.filled_by(parts.size, index => {
    var batches = Quantities()
    for used, part in parts[index] {
      if part > 0 { batches[used] = ratio(part, whole) }
    }

    Equation { batches, purchases: Map.of_pairs([(index, ratio(1))]) }
  })
}

test "a stock that takes back a tenth of itself needs a ninth more" {
  expect solve(equations_of([[1]], 10)) is some([stock]) and stock.get(0) == ratio(10, 9)
}

test "a loop that breaks even is impossible, and one that nearly does isn't" {
  expect solve(equations_of([[each(1_000_000, 1_000_001)]], 1_000_000)) is none
  expect solve(equations_of([[0, 20], [5, 0]], 10)) is none
  expect solve(equations_of([[0, 20], [4, 0]], 10)) is not none
  expect solve(equations_of([[999_999]], 1_000_000)) is not none
}

test "cycles that are each possible can be impossible together" {
  expect solve(equations_of([[6, 6], [6, 6]], 10)) is none
}

test "the check rejects a wrong amount, a missing or extra ingredient, and a missing recipe" {
  equations = equations_of([[5]], 10)
  expect is_balanced(equations, [Map.of_pairs([(0, ratio(2))])])
  expect not is_balanced(equations, [Map.of_pairs([(0, ratio(3, 2))])])
  expect not is_balanced(equations, [Quantities()])
  expect not is_balanced(equations, [Map.of_pairs([(0, ratio(2)), (1, ratio(1))])])
  expect not is_balanced(equations, [])
}

// ## A model, by determinants of whole numbers

// The determinant of the part of a matrix that's in these rows and columns.
fn determinant(matrix: [List<Int>], rows: [Int], columns: [Int]) -> Int {
  row = rows.first() else return 1
  var total = 0
  for at, column in columns {
    sign = if at % 2 == 0 { 1 } else { -1 }
    total += sign * matrix[row][column]
      * determinant(matrix, rows[1..], columns.filter(c => c != column))
  }

  total
}

// Compares the solver with Cramer's rule. Recipes are possible if every set of them has a positive
// determinant, which unlike the solver's test doesn't depend on their order.
fn expect_same_as_model(parts: [List<Int>], whole: Int) {
  all = List.filled_by(parts.size, index => index)
  net = all.map(i => all.map(j => (if i == j { whole } else { 0 }) - parts[i][j]))
  subsets = List.filled_by(1 << all.size, bits => all.filter(i => ((bits >> i) & 1) == 1))
  found = solve(equations_of(parts, whole))
  expect (found is not none) == subsets.all(subset => determinant(net, subset, subset) > 0)

  solution = found else return
  for recipe in all {
    for ingredient in all {
      sign = if (recipe + ingredient) % 2 == 0 { 1 } else { -1 }
      minor = determinant(net, all.filter(i => i != ingredient), all.filter(j => j != recipe))
      expected = ratio(whole * sign * minor, determinant(net, all, all))
      expect solution[recipe].get(ingredient) == Positive.of(expected)
    }
  }
}

test "every pair of recipes in quarters agrees with the model" {
  expect_same_as_model([[each(0..6), each(0..6)], [each(0..6), each(0..6)]], 4)
}

type Part = Int where 0 <= it <= 9
type Whole = Int where 1 <= it <= 40

test "four recipes agree with the model" (parts: [[Part; 4]; 4], whole: Whole) {
  expect_same_as_model(parts.map(row => row.map(part => Int(part))), whole)
}
