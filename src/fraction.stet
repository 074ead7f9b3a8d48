// Exact amounts that aren't negative. Their denominators multiply at every stop, and so soon
// outgrow an Int.
import big { Integer }

// It needn't be in lowest terms.
pub data Fraction { numerator: Integer, denominator: Integer }

pub spec fn Fraction.is_at_most(self, other: Fraction) -> Bool {
  @denominator.value() > 0
    and other.denominator.value() > 0
    and @numerator.value() * other.denominator.value()
      <= other.numerator.value() * @denominator.value()
}

pub spec fn Fraction.is_valid(self) -> Bool { @numerator.value() >= 0 and @denominator.value() > 0 }

// Whether it's from 0 to 1.
pub spec fn Fraction.is_chance(self) -> Bool {
  @is_valid() and @numerator.value() <= @denominator.value()
}

pub spec fn Fraction.is_zero(self) -> Bool { @numerator.value() == 0 }

pub spec fn Fraction.is_one(self) -> Bool { @numerator.value() == @denominator.value() }

// These two are for the expected distances of one round, which all have the same denominator.
pub fn Fraction.exceeds(self, other: Fraction) -> Bool {
  proved require @denominator.value() == other.denominator.value()

  @numerator.compare(other.numerator) > 0
}

pub fn Fraction.minus(self, other: Fraction) -> Fraction {
  proved require @denominator.value() == other.denominator.value()
  proved require @numerator.value() >= other.numerator.value()

  Fraction { ..self, numerator: @numerator.sub(other.numerator) }
}

pub fn lowest_terms(fraction: Fraction) -> Fraction {
  proved require fraction.is_valid()
  claim result.is_valid() and result.is_zero() == fraction.is_zero()
  claim result.is_at_most(fraction) and fraction.is_at_most(result)

  common = fraction.numerator.magnitude.gcd(fraction.denominator.magnitude).to_integer()
  Fraction {
    numerator: divide(fraction.numerator, common),
    denominator: divide(fraction.denominator, common),
  }
}

// The library's `gcd` isn't proved, so this checks that the factor really is one.
fn divide(number: Integer, factor: Integer) -> Integer {
  claim result.value() * factor.value() == number.value()

  division = number.div_rem_truncated(factor) else panic("a common factor is never 0")
  if not division.remainder.is_zero() { panic("a common factor leaves no remainder") }
  division.quotient
}
