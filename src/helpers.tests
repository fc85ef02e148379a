// Helpers that the other tests share.
import big { Nat }
import ./fraction { Fraction }

pub fn ratio(top: Int, bottom: Int = 1) -> Fraction {
  fraction.of(Nat.from_u64(u64(top)), Nat.from_u64(u64(bottom))) else panic("a zero denominator")
}
