// Takes the recipes that each recipe uses, and those to list.
fn listing(uses: [List<Int>], listed: [Int]) -> List<Int> {
  turns = of(uses.map(recipes_used => Inputs { recipes_used }), recipe => listed.has(recipe))
  listed.sorted_by(recipe => turns[recipe])
}

test listing {
  // The first that can go is next, and that's asked again each time.
  [[2], [], [], []], [0, 1, 2, 3] => [1, 2, 0, 3]
  // A recipe waits through one that isn't listed, but not for it.
  [[1], [2], []], [0, 2]          => [2, 0]
  [[2], [], []], [0, 1]           => [0, 1]
  // A loop's members don't wait for each other, but all wait for what any of them uses.
  [[2], [], [0]], [0, 1, 2]       => [0, 1, 2]
  [[1], [0, 2], []], [0, 1, 2]    => [2, 0, 1]
  [[1], [2], [1]], [0, 1, 2]      => [1, 2, 0]
}

type Recipe = Int where 0 <= it < 7

fn leads(links: [(Recipe, Recipe)], from: Int, to: Int) -> Bool {
  var reached = Set.of([from])
  for _ in links {
    for (user, used) in links {
      if reached.has(user) { reached.add(used) }
    }
  }

  reached.has(to)
}

test "the order matches a plain search for the next" (
  links: List<(Recipe, Recipe)>,
  skip: [Bool; 7],
) {
  listed = List.filled_by(7, recipe => recipe).filter(recipe => not skip[recipe])
  var left = copy listed, expected = List<Int>()
  while not left.is_empty() {
    at = left.find_where(recipe => {
      left.all(other => not leads(links, recipe, other) or leads(links, other, recipe))
    }) else panic("some recipe waits for no other")

    expected.push(left.remove(at))
  }

  uses = List.filled_by(7, user => links.filter(link => link.0 == user).map(link => Int(link.1)))
  expect listing(uses, listed) == expected
}
