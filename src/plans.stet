// Reads a plan: what's wanted for a service, and what's on the shelves.
import ./fraction { Fraction }
import ./kitchen { Use }
import ./notation
import ./sections { Mistake, Mistakes, Place, Source }
import ./units { Amount }

// A have line. Its name is as it was written, and may not be defined anywhere.
pub data Have { place: Place, count: Fraction, unit: Text, name: Text }

pub fn Have.one_unit(self) -> Amount {
  claim result.count.top() == result.count.bottom(), result.unit == @unit

  Amount { count: fraction.whole(1), unit: @unit }
}

pub data Plan { wanted: List<Use> = [], on_shelves: List<Have> = [] }

// Fails with every line that's of neither kind.
pub fn read(source: Source) -> Plan {
  var plan = Plan {}, mistakes = List<Mistake>()
  for index, text in source.lines() {
    place = Place { file: source.name, line: index + 1 }
    line = notation.parse_plan_line(text) catch error {
      mistakes.push(Mistake { place, message: error.message })
      continue
    }

    match line {
      :blank => {}
      :wants(amount, name) => plan.wanted.push(Use { place, amount, name })
      :has(count, unit, name) => plan.on_shelves.push(Have { place, count, unit, name })
    }
  }

  if not mistakes.is_empty() { fail Mistakes { all: mistakes } }
  plan
}
