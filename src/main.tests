// These tests run the real main on a simulated machine.
import server/scenarios { CommandResult, run_command, write_file }
import ./helpers { kitchen_of, plan_of }

const prices = "ingredient bones\nprice 2 per kg\n"
const stock = "recipe stock\nmakes 4 l\nserves 7\n1 l stock\n3 kg bones\n"
const stock_report = "stock: 1.14 per portion\n  bones  0.5714  kg  1.1429\n"

fn with_tool(scene: fn()) {
  scenarios.run(main, autostart: false, files: [("prices", prices), ("stock", stock)], scene)
}

test "the files can come in any order" with scenarios {
  with_tool(() => {
    expect run_command("prices stock") == CommandResult { stdout: stock_report }
    expect run_command("stock prices") == CommandResult { stdout: stock_report }
    expect run_command("--exact stock prices")
      == CommandResult { stdout: "stock: 8/7 per portion\n  bones  4/7  kg  8/7\n" }
  })
}

test "a refused recipe gives exit code 1, and the others still get their costs" with scenarios {
  with_tool(() => {
    write_file("more", "recipe soup\nserves 1\n1 g salt")
    expect run_command("prices stock more") == CommandResult {
      exit_code: 1,
      stdout: "{stock_report}\nsoup: NO COST, see problem 1\n\nProblems\n  1. no price or recipe for \"salt\" (more:3)\n",
      stderr: "platecost: no cost for 1 of 2 recipes\n",
    }
  })
}

test "input that can't be used gives exit code 2, and no costs" with scenarios {
  with_tool(() => {
    write_file("typo", "ingredient leek\nyield 80")
    write_file("binary", [0xff, 0xfe])
    expect run_command("prices stock typo") == CommandResult {
      exit_code: 2,
      stderr: "typo:2: expected a yield above 0% and at most 100%, as in: yield 85%\nplatecost: nothing was costed\n",
    }

    expect run_command("prices stock x")
      == CommandResult { exit_code: 2, stderr: "platecost: \"x\": no such file or folder\n" }
    expect run_command("prices")
      == CommandResult { exit_code: 2, stderr: "platecost: these files have no recipes\n" }
    expect run_command("prices stock binary").exit_code == 2
    expect run_command("").exit_code == 2
  })
}

const every_kind_of_line = """
  units
  1 kg = 1000 g
  ingredient leek # a note
  price 1.5 per 2 kg
  yield 60%
  sold loose
  1 each = 250 g
  recipe broth
  makes 2 l
  serves 8
  1 1/2 each leek
  1 portion broth
  """

test "a damaged file is refused or costed, with no panic" (position: u16, new_byte: u8?) {
  var damaged = copy every_kind_of_line.bytes
  index = Int(position) % damaged.size
  if new_byte is some(byte) { damaged[index] = byte } else { damaged.truncate(index) }
  known = kitchen_of(damaged.utf8_lossy()) catch mistakes {
    expect not mistakes.all.is_empty()
    return
  }

  costs = costing.of(known)
  expect report.text(costs, :rounded).contains("NO COST") == not costs.problems.is_empty()
}

fn stopped_by(mistakes: [Str]) -> CommandResult {
  CommandResult { exit_code: 2, stderr: "{mistakes.join("\n")}\nplatecost: nothing was costed\n" }
}

fn partly_costed(report: Str, refused: Str) -> CommandResult {
  CommandResult { exit_code: 1, stdout: report, stderr: "platecost: no cost for {refused}\n" }
}

// ## Plans

test "a damaged plan or kitchen is refused or planned, with no panic" (
  is_in_plan: Bool,
  position: u16,
  new_byte: u8?,
) {
  plan = "9 portions broth\n1 1/2 kg leek # raw\nhave 0.5 l broth\nhave 0 each leek"
  var damaged = copy (if is_in_plan { plan[..] } else { every_kind_of_line }).bytes
  index = Int(position) % damaged.size
  if new_byte is some(byte) { damaged[index] = byte } else { damaged.truncate(index) }
  text = damaged.utf8_lossy()
  planned = service.of(
    kitchen_of(if is_in_plan { every_kind_of_line } else { text }),
    plan_of(if is_in_plan { text } else { plan }),
  ) catch mistakes {
    expect not mistakes.all.is_empty()
    return
  }

  shown = report.service_text(planned, :rounded)
  for sign in ["Left out\n", "total: at least", "Food cost: NO COST", "\nProblems\n  1. "] {
    expect shown.contains(sign) == (planned.coverage is :partial(_, _))
  }
}

// ## Ingredients that are sold loose

const counter = """
  units
    1 kg = 1000 g
  ingredient gruyère
    price 24 per kg
    yield 95%
    sold loose
  ingredient onion
    Sold Loose
    price 12.50 per 10 kg
    yield 80%
  ingredient butter
    price 2.45 per 250 g
  ingredient chives
    price 1.50 per 100 g
    sold loose  # cut to order
  ingredient truffle
    sold loose
  """

const cheese_menu = """
  recipe soup
    serves 8
    320 g gruyère
    2 kg onion
    100 g butter
  recipe tart
    serves 6
    600 g onion
    125 g butter
  """

fn run_loose(plan: Str, flags: Str = "") -> CommandResult {
  write_file("p.txt", counter)
  write_file("r.txt", cheese_menu)
  write_file("plan.txt", plan)
  run_command("{flags} --plan plan.txt p.txt r.txt")
}

test "what's sold loose is ordered by amount" with scenarios {
  plan = "12 portion soup\n"
  stdout = """
    Prep
      soup: 12 portion (1.5 x the recipe)

    Order
      gruyère: 0.51 kg = 12.24 (short by 0.5053 kg)
      onion: 3.75 kg = 4.69 (short by 3.75 kg)
      butter: 1 x 250 g = 2.45 (short by 150 g)

    Order total: 19.38
    Food cost: 18.28

    """

  with_tool(() => { expect run_loose(plan) == CommandResult { stdout } })
}

test "an exact plan orders the same amount" with scenarios {
  plan = "12 portion soup\n"
  stdout = """
    Prep
      soup: 12 portion (3/2 x the recipe)

    Order
      gruyère: 51/100 kg = 306/25 (short by 48/95 kg)
      onion: 15/4 kg = 75/16 (short by 15/4 kg)
      butter: 1 x 250 g = 49/20 (short by 150 g)

    Order total: 7751/400
    Food cost: 138957/7600

    """

  with_tool(() => {
    expect run_loose(plan, "--exact") == CommandResult { stdout }
  })
}

test "a loose row ties with a packed one by name" with scenarios {
  plan =
    "24 portion soup\n12 portion tart\nhave 5082 g onion\nhave 2 kg gruyère\nhave 100 g butter\n"
  stdout = """
    Prep
      soup: 24 portion (3 x the recipe)
      tart: 12 portion (2 x the recipe)

    Order
      butter: 2 x 250 g = 4.90 (short by 450 g)
      onion: 3.92 kg = 4.90 (short by 3.918 kg)

    Order total: 9.80
    Food cost: 40.89

    """

  with_tool(() => { expect run_loose(plan) == CommandResult { stdout } })
}

test "a loose ingredient's lines add up before they're rounded" with scenarios {
  plan = "10/3 g chives\n40/3 g chives\n16 kg onion\n"
  stdout = """
    Prep
      nothing

    Order
      onion: 20 kg = 25.00 (short by 20 kg)
      chives: 16.67 g = 0.25 (short by 16.6667 g)

    Order total: 25.25
    Food cost: 25.25

    """

  with_tool(() => { expect run_loose(plan) == CommandResult { stdout } })
}

test "a loose ingredient with no price is left out" with scenarios {
  plan = "6 portion tart\n20 g truffle\n"
  stdout = """
    Left out
      truffle: NO COST, see problem 1

    Prep
      tart: 6 portion (1 x the recipe)

    Order
      butter: 1 x 250 g = 2.45 (short by 125 g)
      onion: 0.75 kg = 0.94 (short by 0.75 kg)

    Order total: at least 3.39
    Food cost: NO COST

    Problems
      1. no price for "truffle" (plan.txt:2)

    """

  with_tool(() => {
    expect run_loose(plan)
      == CommandResult { exit_code: 1, stdout, stderr: "platecost: left out 1 of 2 wanted lines\n" }
  })
}

test "sold loose is a mistake under a recipe" with scenarios {
  recipes = """
    recipe tart
      serves 6
      600 g onion
      125 g butter
    recipe fondue
      serves 4
      800 g gruyère
      sold loose
    """
  report = """
    tart: 0.36 per portion
      butter  20.8333  g   0.2042
      onion     0.125  kg  0.1563

    fondue: NO COST, see problem 1

    Problems
      1. this line doesn't belong under a recipe (r.txt:8)

    """

  with_tool(() => {
    write_file("p.txt", counter)
    write_file("r.txt", recipes)
    expect run_command("p.txt r.txt") == partly_costed(report, "1 of 2 recipes")
  })
}

test "sold loose stops the run if it's said twice, or under units" with scenarios {
  command = each("--plan plan.txt p.txt r.txt", "p.txt r.txt")
  with_tool(() => {
    write_file("r.txt", "recipe stew\n  serves 4\n  1 kg beef\n")
    write_file("plan.txt", "1 kg beef\n")
    write_file("p.txt", "ingredient beef\n  sold loose\n  price 18 per kg\n  sold loose\n")
    expect run_command(command) == stopped_by(["p.txt:4: this is a second sold loose line"])

    write_file(
      "p.txt",
      "units\n  1 kg = 1000 g\n  sold loose\ningredient beef\n  price 18 per kg\n",
    )
    expect run_command(command) == stopped_by(["p.txt:3: this line doesn't belong under units"])
  })
}

// ## What's refused, so that nothing is dropped or too cheap

const butcher = """
  units
    1 kg = 1000 g
    1 l = 1000 ml
  ingredient ribeye
    price 40 per kg
    1 each = 200 g
  ingredient egg
    price 3 per kg
    1 each = 50 g
  ingredient flour
    price 1.20 per kg

  """

const bread = "recipe bread\n  serves 4\n  1 kg flour\n"

test "a second plan is a wrong command, however it's written" with scenarios {
  first = each("--plan lunch.plan", "--plan=lunch.plan", "--plan missing", "--plan dinner.plan")
  rest = each(
    "--plan dinner.plan p.txt r.txt",
    "p.txt --exact r.txt --plan=dinner.plan",
    "--plan dinner.plan --plan lunch.plan p.txt r.txt",
  )

  with_tool(() => {
    write_file("p.txt", butcher)
    write_file("r.txt", bread)
    write_file("lunch.plan", "40 portion bread\n")
    write_file("dinner.plan", "1 kg ribeye\n")
    result = run_command("{first} {rest}")
    expect (result.exit_code, result.stdout) == (2, "")
    expect result.stderr.contains("--plan")
  })
}

test "saying --exact twice is no mistake" with scenarios {
  with_tool(() => {
    expect run_command("--exact --exact prices stock") == run_command("--exact prices stock")
  })
}
