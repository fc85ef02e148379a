// These tests run the real main on a simulated machine.
import server/scenarios { CommandResult, run_command, write_file }

const prices = "ingredient bones\nprice 2 per kg\n"
const stock = "recipe stock\nmakes 4 l\nserves 7\n1 l stock\n3 kg bones\n"
const stock_report = "stock: 1.14 per portion\n  bones  0.5714  kg  1.1429\n"

fn with_tool(scene: fn()) {
  scenarios.run(main, autostart: false, files: [("prices", prices), ("stock", stock)], scene)
}

test "the files can come in any order" with scenarios {
  with_tool(() => {
    expect run_command("prices stock") == CommandResult { stdout: stock_report }
    expect run_command("stock prices") == CommandResult { stdout: stock_report }
    expect run_command("--exact stock prices")
      == CommandResult { stdout: "stock: 8/7 per portion\n  bones  4/7  kg  8/7\n" }
  })
}

test "a refused recipe gives exit code 1, and the others still get their costs" with scenarios {
  with_tool(() => {
    write_file("more", "recipe soup\nserves 1\n1 g salt")
    expect run_command("prices stock more") == CommandResult {
      exit_code: 1,
      stdout: "{stock_report}\nsoup: NO COST, see problem 1\n\nProblems\n  1. no price or recipe for \"salt\" (more:3)\n",
      stderr: "platecost: no cost for 1 of 2 recipes\n",
    }
  })
}

test "input that can't be used gives exit code 2, and no costs" with scenarios {
  with_tool(() => {
    write_file("typo", "ingredient leek\nyield 80")
    write_file("binary", [0xff, 0xfe])
    expect run_command("prices stock typo") == CommandResult {
      exit_code: 2,
      stderr: "typo:2: expected a yield above 0% and at most 100%, as in: yield 85%\nplatecost: nothing was costed\n",
    }

    expect run_command("prices stock x")
      == CommandResult { exit_code: 2, stderr: "platecost: \"x\": no such file or folder\n" }
    expect run_command("prices")
      == CommandResult { exit_code: 2, stderr: "platecost: these files have no recipes\n" }
    expect run_command("prices stock binary").exit_code == 2
    expect run_command("").exit_code == 2
  })
}

const every_kind_of_line = """
  units
  1 kg = 1000 g
  ingredient leek # a note
  price 1.5 per 2 kg
  yield 60%
  1 each = 250 g
  recipe broth
  makes 2 l
  serves 8
  1 1/2 each leek
  1 portion broth
  """

test "a damaged file is refused or costed, with no panic" (position: u16, new_byte: u8?) {
  var damaged = copy every_kind_of_line.bytes
  index = Int(position) % damaged.size
  if new_byte is some(byte) { damaged[index] = byte } else { damaged.truncate(index) }
  known = kitchen.read([Source { name: "f", text: damaged.utf8_lossy() }]) catch mistakes {
    expect not mistakes.all.is_empty()
    return
  }

  costs = costing.of(known)
  expect report.text(costs, :rounded).contains("NO COST") == not costs.problems.is_empty()
}
