// The command line, the exit codes and damaged input. The other tests of the whole command are in
// end_to_end/, by subject.
import server/scenarios
import ./end_to_end/runs { complete, partial, price_list, run, run_on, stopped }
import ./helpers { kitchen_of, plan_of }

const stock = "recipe stock\nmakes 4 l\nserves 7\n1 l stock\n3 kg bones\n"
const stock_report = "stock: 1.14 per portion\n  bones  0.5714  kg  1.1429\n"

// ## The command line

test "the files can come in any order" with scenarios {
  expect run_on(stock, arguments: each("p.txt r.txt", "r.txt p.txt")) == complete(stock_report)
  expect run_on(stock, arguments: "--exact r.txt p.txt")
    == complete("stock: 8/7 per portion\n  bones  4/7  kg  8/7\n")
}

test "saying --exact twice is no mistake" with scenarios {
  expect run_on(stock, arguments: "--exact --exact p.txt r.txt")
    == run_on(stock, arguments: "--exact p.txt r.txt")
}

test "a second plan is a wrong command, however it's written" with scenarios {
  first = each("--plan lunch.plan", "--plan=lunch.plan", "--plan missing", "--plan dinner.plan")
  rest = each(
    "--plan dinner.plan p.txt r.txt",
    "p.txt --exact r.txt --plan=dinner.plan",
    "--plan dinner.plan --plan lunch.plan p.txt r.txt",
  )

  result = run("{first} {rest}", [
    ("p.txt", price_list),
    ("r.txt", stock),
    ("lunch.plan", "40 portion stock\n"),
    ("dinner.plan", "1 kg ribeye\n"),
  ])
  expect (result.exit_code, result.stdout) == (2, "")
  expect result.stderr.contains("--plan")
}

// ## Exit codes

test "a refused recipe gives exit code 1, and the others still get their costs" with scenarios {
  more = "recipe soup\nserves 1\n1 g salt"
  problems = "Problems\n  1. no price or recipe for \"salt\" (more:3)\n"
  report = "{stock_report}\nsoup: NO COST, see problem 1\n\n{problems}"
  expect run("prices stock more", [("prices", price_list), ("stock", stock), ("more", more)])
    == partial(report, "no cost for 1 of 2 recipes")
}

test "input that can't be used gives exit code 2, and no costs" with scenarios {
  files: List<(Str, [u8])> = [
    ("prices", price_list),
    ("stock", stock),
    ("typo", "ingredient lemon\nyield 80"),
    ("binary", [0xff, 0xfe]),
  ]
  expect run("prices stock typo", files) == stopped("nothing was costed", [
    "typo:2: expected a yield above 0% and at most 100%, as in: yield 85%",
  ])

  expect run("prices stock x", files) == stopped("\"x\": no such file or folder")
  expect run("prices", files) == stopped("these files have no recipes")
  expect run("prices stock binary", files).exit_code == 2
  expect run("", files).exit_code == 2
}

// ## Damaged input

const every_kind_of_line = """
  units
  1 kg = 1000 g
  ingredient leek # a note
  price 1.5 per 2 kg
  yield 60%
  sold loose
  1 each = 250 g
  recipe broth
  makes 2 l
  serves 8
  1 1/2 each leek
  1 portion broth
  """

// Changes one byte, or cuts the text off there if there's no new byte.
fn damaged(text: Str, position: u16, new_byte: u8?) -> Text {
  var bytes = copy text.bytes
  index = Int(position) % bytes.size
  if new_byte is some(byte) { bytes[index] = byte } else { bytes.truncate(index) }
  bytes.utf8_lossy()
}

test "a damaged file is refused or costed, with no panic" (position: u16, new_byte: u8?) {
  known = kitchen_of(damaged(every_kind_of_line, position, new_byte)) catch mistakes {
    expect not mistakes.all.is_empty()
    return
  }

  costs = costing.of(known)
  expect report.text(costs, :rounded).contains("NO COST") == not costs.problems.is_empty()
}

test "a damaged plan or kitchen is refused or planned, with no panic" (
  is_in_plan: Bool,
  position: u16,
  new_byte: u8?,
) {
  plan = "9 portions broth\n1 1/2 kg leek # raw\nhave 0.5 l broth\nhave 0 each leek"
  text = damaged(if is_in_plan { plan } else { every_kind_of_line }, position, new_byte)
  planned = service.of(
    kitchen_of(if is_in_plan { every_kind_of_line } else { text }),
    plan_of(if is_in_plan { text } else { plan }),
  ) catch mistakes {
    expect not mistakes.all.is_empty()
    return
  }

  shown = report.service_text(planned, :rounded)
  for sign in ["Left out\n", "total: at least", "Food cost: NO COST", "\nProblems\n  1. "] {
    expect shown.contains(sign) == (planned.coverage is :partial(_, _))
  }
}
