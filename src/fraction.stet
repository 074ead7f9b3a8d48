// Exact amounts that aren't negative. Their denominators multiply at every stop, and so soon
// outgrow an Int.
import big { Integer }

// It needn't be in lowest terms.
pub data Fraction { numerator: Integer, denominator: Integer }

pub spec fn Fraction.is_at_most(self, other: Fraction) -> Bool {
  @denominator.value() > 0
    and other.denominator.value() > 0
    and @numerator.value() * other.denominator.value()
      <= other.numerator.value() * @denominator.value()
}

pub spec fn Fraction.is_valid(self) -> Bool { @numerator.value() >= 0 and @denominator.value() > 0 }

// Whether it's from 0 to 1.
pub spec fn Fraction.is_chance(self) -> Bool {
  @is_valid() and @numerator.value() <= @denominator.value()
}

pub spec fn Fraction.is_zero(self) -> Bool { @numerator.value() == 0 }

pub spec fn Fraction.is_one(self) -> Bool { @numerator.value() == @denominator.value() }
