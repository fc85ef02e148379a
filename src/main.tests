// These tests run the real main on a simulated machine.
import server/scenarios { CommandResult, run_command, write_file }

const prices = "ingredient bones\nprice 2 per kg\n"
const stock = "recipe stock\nmakes 4 l\nserves 7\n1 l stock\n3 kg bones\n"
const stock_report = "stock: 1.14 per portion\n  bones  0.5714  kg  1.1429\n"

fn with_tool(scene: fn()) {
  scenarios.run(main, autostart: false, files: [("prices", prices), ("stock", stock)], scene)
}

test "the files can come in any order" with scenarios {
  with_tool(() => {
    expect run_command("prices stock") == CommandResult { stdout: stock_report }
    expect run_command("stock prices") == CommandResult { stdout: stock_report }
    expect run_command("--exact stock prices")
      == CommandResult { stdout: "stock: 8/7 per portion\n  bones  4/7  kg  8/7\n" }
  })
}

test "a refused recipe gives exit code 1, and the others still get their costs" with scenarios {
  with_tool(() => {
    write_file("more", "recipe soup\nserves 1\n1 g salt")
    expect run_command("prices stock more") == CommandResult {
      exit_code: 1,
      stdout: "{stock_report}\nsoup: NO COST, see problem 1\n\nProblems\n  1. no price or recipe for \"salt\" (more:3)\n",
      stderr: "platecost: no cost for 1 of 2 recipes\n",
    }
  })
}

test "input that can't be used gives exit code 2, and no costs" with scenarios {
  with_tool(() => {
    write_file("typo", "ingredient leek\nyield 80")
    write_file("binary", [0xff, 0xfe])
    expect run_command("prices stock typo") == CommandResult {
      exit_code: 2,
      stderr: "typo:2: expected a yield above 0% and at most 100%, as in: yield 85%\nplatecost: nothing was costed\n",
    }

    expect run_command("prices stock x")
      == CommandResult { exit_code: 2, stderr: "platecost: \"x\": no such file or folder\n" }
    expect run_command("prices")
      == CommandResult { exit_code: 2, stderr: "platecost: these files have no recipes\n" }
    expect run_command("prices stock binary").exit_code == 2
    expect run_command("").exit_code == 2
  })
}

const every_kind_of_line = """
  units
  1 kg = 1000 g
  ingredient leek # a note
  price 1.5 per 2 kg
  yield 60%
  1 each = 250 g
  recipe broth
  makes 2 l
  serves 8
  1 1/2 each leek
  1 portion broth
  """

test "a damaged file is refused or costed, with no panic" (position: u16, new_byte: u8?) {
  var damaged = copy every_kind_of_line.bytes
  index = Int(position) % damaged.size
  if new_byte is some(byte) { damaged[index] = byte } else { damaged.truncate(index) }
  known = kitchen.read([Source { name: "f", text: damaged.utf8_lossy() }]) catch mistakes {
    expect not mistakes.all.is_empty()
    return
  }

  costs = costing.of(known)
  expect report.text(costs, :rounded).contains("NO COST") == not costs.problems.is_empty()
}

const pantry = """
  units
    1 kg = 1000 g
    1 l = 1000 ml
    1 cup = 250 ml
  ingredient egg
    price 3.60 per 12 each
  ingredient flour
    price 1.20 per kg
  ingredient beef
    price 14 per kg
    yield 80%
  ingredient onion
    price 1 per kg

  """

// Runs the command on these recipes, and then the pantry with more lines at its end.
fn run_on(recipes: Str, more_pantry: Str = "") -> CommandResult {
  write_file("r.txt", recipes)
  write_file("p.txt", pantry + more_pantry)
  run_command("r.txt p.txt")
}

fn stopped_by(mistakes: [Str]) -> CommandResult {
  CommandResult { exit_code: 2, stderr: "{mistakes.join("\n")}\nplatecost: nothing was costed\n" }
}

fn partly_costed(report: Str, refused: Str) -> CommandResult {
  CommandResult { exit_code: 1, stdout: report, stderr: "platecost: no cost for {refused}\n" }
}

test "a recipe's line that begins with a heading's word stops the run" with scenarios {
  with_tool(() => {
    stew = "recipe stew\nserves 4\n500 g onion"
    expect run_on("{stew}\ningredient 2 kg beef\nrecipe bread\nserves 4\n1 kg flour")
      == stopped_by([
        "r.txt:4: 2 kg beef has no price. If this is a recipe's line, leave out \"ingredient\", as in: 2 each egg",
      ])

    expect run_on("{stew}\nrecipe 2 l stock\nrecipe stock\nmakes 4 l\n1 kg beef") == stopped_by([
      "r.txt:4: 2 l stock has no makes or serves line. If this is a recipe's line, leave out \"recipe\", as in: 2 each egg",
    ])
  })
}

test "a name may begin with a digit, and a general unit may be like a name" with scenarios {
  with_tool(() => {
    recipes = """
      recipe dough
        makes 1 kg
        1 cup = 200 g
        1 portion = 1 cup
        1 kg 00 pizza flour
      recipe 12 oz ribeye
        serves 1
        340 g beef
      """
    more_pantry = """
      ingredient 00 pizza flour
        price 2 per kg
      ingredient cups
        price 5 per 100 each
      ingredient saffron
      """
    report = """
      dough: 0.40 per portion
        00 pizza flour  0.2  kg  0.4000

      12 oz ribeye: 5.95 per portion
        beef  0.425  kg  5.9500

      """
    expect run_on(recipes, more_pantry) == CommandResult { stdout: report }
  })
}

test "a recipe with no size stops only itself and those that use it" with scenarios {
  with_tool(() => {
    recipes = """
      recipe stock
        1 kg beef
        1 g saffron
      recipe sauce
        makes 1 l
        2 ladle stock
      recipe pie
        serves 2
        100 ml sauce
        200 g flour
      recipe bread
        serves 4
        1 kg flour
      """
    report = """
      stock: NO COST, see problem 1

      sauce: NO COST, see problem 1

      pie: NO COST, see problem 1

      bread: 0.30 per portion
        flour  0.25  kg  0.3000

      Problems
        1. stock needs a makes line or a serves line (r.txt:1)

      """
    expect run_on(recipes) == partly_costed(report, "3 of 4 recipes")
  })
}

test "each mistake under a recipe is a problem of its own" with scenarios {
  with_tool(() => {
    recipes = """
      recipe omelette
        serves one
        2 egg
      recipe custard
        serves 4
        6 egg
      recipe bread
        serves 4
        1 kg flour
      recipe stew
        serves 4
        1 kg = 900 g
        1 kg beef
      recipe soup
        serves 4
        serves 6
        1 kg onion
      recipe rings
        serves 2
        300 g onion
        yield 90%
      """
    report = """
      omelette: NO COST, see problems 1, 2

      custard: NO COST, see problem 3

      bread: 0.30 per portion
        flour  0.25  kg  0.3000

      stew: NO COST, see problem 4

      soup: NO COST, see problem 5

      rings: NO COST, see problem 6

      Problems
        1. expected a number of portions, as in: serves 8 (r.txt:2)
        2. expected a number, a unit and a name, as in: 2 each egg (r.txt:3)
        3. expected a number, a unit and a name, as in: 2 each egg (r.txt:6)
        4. this contradicts other lines, by which 1 kg = 1000 g (r.txt:12)
        5. this is a second serves line (r.txt:16)
        6. this line doesn't belong under a recipe (r.txt:21)

      """
    expect run_on(recipes) == partly_costed(report, "5 of 6 recipes")
  })
}

const draft = "recipe bread\nserves 4\n1 kg flour\nrecipe stew\nserves 4\na pinch of salt"
const unknown_line = "expected units, ingredient, recipe, price, yield, makes, serves or a number"

test "a mistake under an ingredient still stops the run" with scenarios {
  with_tool(() => {
    expect run_on(draft, "yeild 80%")
      == stopped_by(["r.txt:6: {unknown_line}", "p.txt:14: {unknown_line}"])
  })
}

test "a file that can't be read stops the run, which lists the recipes' bad lines too"
    with scenarios {
  with_tool(() => {
    write_file("r.txt", draft)
    expect run_command("x r.txt y") == CommandResult {
      exit_code: 2,
      stderr: "r.txt:6: {unknown_line}\nplatecost: \"x\": no such file or folder\n",
    }
  })
}

test "an ingredient that's written with its weight is a mistake in its recipe" with scenarios {
  with_tool(() => {
    recipes = """
      recipe pasta
        serves 2
        200 g flour
        2 eggs = 100 g
      recipe bread
        serves 4
        1 kg flour
      recipe lasagne
        serves 1
        1 portion pasta
        100 g beef
      """
    report = """
      pasta: NO COST, see problem 1

      bread: 0.30 per portion
        flour  0.25  kg  0.3000

      lasagne: NO COST, see problem 1

      Problems
        1. "eggs" is a name, not a unit, so write it as in: 2 each egg (r.txt:4)

      """
    expect run_on(recipes) == partly_costed(report, "2 of 3 recipes")
  })
}

test "so is another recipe, but a recipe's own name may be its unit" with scenarios {
  with_tool(() => {
    recipes = """
      recipe beef plate
        serves 1
        50 g onion
        90 g = 3 Meatball
      recipe meatballs
        makes 600 g
        1 meatball = 30 g
        1 portion = 4 meatball
        800 g beef
      """
    report = """
      beef plate: NO COST, see problem 1

      meatballs: 2.80 per portion
        beef  0.2  kg  2.8000

      Problems
        1. "Meatball" is a name, not a unit, so write it as in: 2 each egg (r.txt:4)

      """
    expect run_on(recipes) == partly_costed(report, "1 of 2 recipes")
  })
}
