// Helpers that the other tests share.
import big { Nat }
import ./fraction { Fraction }
import ./kitchen { Kitchen }
import ./plans { Plan }
import ./sections { Source }

pub fn ratio(top: Int, bottom: Int = 1) -> Fraction {
  fraction.of(Nat.from_u64(u64(top)), Nat.from_u64(u64(bottom))) else panic("a zero denominator")
}

pub fn source(name: Str, text: Str) -> Source { Source { name, text } }

// Reads one file, whose places are f:1, f:2 and so on.
pub fn kitchen_of(text: Str) -> Kitchen { kitchen.read([source("f", text)]) }

// Its places are plan:1, plan:2 and so on.
pub fn plan_of(text: Str) -> Plan { plans.read(source("plan", text)) }
