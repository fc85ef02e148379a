// Runs the real main on a simulated machine, and says how a run can end.
import server/scenarios { CommandResult }
import ../main

// Salt and lemons are left out, for the tests of a name that isn't defined.
pub const price_list = """
  units
    1 kg = 1000 g
    1 l = 1000 ml
  ingredient bones
    price 2 per kg
  ingredient onion
    price 1 per kg
    yield 80%
  ingredient flour
    price 1.20 per kg
  ingredient beef
    price 14 per kg
    yield 80%

  # These have a weight per piece.
  ingredient ribeye
    price 40 per kg
    1 each = 200 g
  ingredient plum
    price 3 per kg
    1 each = 50 g

  # These come in packs.
  ingredient leek
    price 12.50 per 10 kg
    yield 80%
    1 each = 150 g
  ingredient veal
    price 9 per 5 kg
  ingredient butter
    price 2.45 per 250 g

  # These are sold loose, which each says in its own way.
  ingredient egg
    price 3.60 per 12 each
    sold loose
  ingredient gruyère
    price 24 per kg
    yield 95%
    sold loose
  ingredient shallot
    Sold Loose
    price 12.50 per 10 kg
    yield 80%
  ingredient chives
    price 1.50 per 100 g
    sold loose  # cut to order

  # These have no price.
  ingredient saffron
  ingredient truffle
    sold loose

  """

// Runs the command on a new machine, which has just these files.
pub fn run(arguments: Str, files: [(Str, [u8])]) -> CommandResult {
  var result = CommandResult {}
  scenarios.run(main.main, autostart: false, files: files, () => {
    result = scenarios.run_command(arguments)
  })

  result
}

// The prices are in p.txt, the recipes in r.txt, and any plan in plan.txt.
pub fn run_on(
  recipes: Str,
  plan: Str? = none,
  prices: Str = price_list,
  arguments: Str = "p.txt r.txt",
) -> CommandResult {
  run(if plan is none { arguments } else { "--plan plan.txt {arguments}" }, [
    ("p.txt", prices),
    ("r.txt", recipes),
    ("plan.txt", plan else ""),
  ])
}

// Everything was costed or planned.
pub fn complete(report: Str) -> CommandResult { CommandResult { stdout: report } }

// Some recipes have no cost, or some wanted lines were left out.
pub fn partial(report: Str, summary: Str) -> CommandResult {
  CommandResult { exit_code: 1, stdout: report, stderr: "platecost: {summary}\n" }
}

// There's no report at all.
pub fn stopped(summary: Str, mistakes: [Str] = []) -> CommandResult {
  listed = mistakes.map(mistake => "{mistake}\n").join("")
  CommandResult { exit_code: 2, stderr: "{listed}platecost: {summary}\n" }
}
