// Exact fractions above zero, so that tied triplets add up to whole beats, and a half rounds up.
import big { Nat }

// It needn't be in its lowest terms, so `==` doesn't compare values.
pub type Fraction { above: Nat, below: Nat }

pub fn Fraction.new(above: u64, below: u64) -> Fraction {
  require above > 0, below > 0

  Fraction { above: Nat.from_u64(above), below: Nat.from_u64(below) }
}

// Reads "3/8" or "3".
pub fn parse(text: Str) -> Fraction? {
  (top, bottom) = text.cut('/')
  above = try Nat.parse_decimal(top.trim())
  below = try Nat.parse_decimal((bottom else "1").trim())
  if above.is_zero() or below.is_zero() { return none }
  Fraction { above, below }
}

fn quotient(dividend: Nat, divisor: Nat) -> Nat {
  dividend.div_rem(divisor)?.quotient else panic("no part of a fraction is zero")
}

pub fn Fraction.times(self, other: Fraction) -> Fraction {
  Fraction { above: @above.mul(other.above), below: @below.mul(other.below) }
}

pub fn Fraction.halved(self, times: Size) -> Fraction {
  Fraction { above: @above, below: @below.shl(times) }
}

// The sum has the least common denominator, so that a long tie's numbers stay small.
pub fn Fraction.plus(self, other: Fraction) -> Fraction {
  common = @below.gcd(other.below)
  scale = quotient(other.below, common)
  other_scale = quotient(@below, common)
  Fraction { above: @above.mul(scale).add(other.above.mul(other_scale)), below: @below.mul(scale) }
}

pub fn Fraction.is_under(self, other: Fraction) -> Bool {
  @above.mul(other.below).compare(other.above.mul(@below)) < 0
}

// The nearest whole number, with halves going up, if an Int can hold it.
pub fn Fraction.rounded(self) -> Int? {
  raised = @plus(Fraction(1, 2))
  quotient(raised.above, raised.below).to_integer().to_int()
}

// The nearest float, unless it's too large.
pub fn Fraction.to_float(self) -> F64? { @above.to_integer().divide_to_float(@below.to_integer()) }
