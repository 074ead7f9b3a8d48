// Writes distances and chances for people. Nothing is rounded before it gets here.
import big { Integer }
import ./fraction { Fraction, lowest_terms }

pub type Style = rounded | exact

pub fn distance(metres: Fraction, style: Style) -> Text {
  proved require metres.is_valid()
  claim if style == :rounded {
    whole = nearest(metres, 1)
    result == signed_decimal(whole / 1000) + "." + zero_padded(whole % 1000, 3) + " km"
  }

  if style == :exact {
    return "{exact(Fraction { ..metres, denominator: metres.denominator.mul_int(1000) })} km"
  }

  kilometres =
    rounded(metres, 1).div_rem_truncated(Integer.from_int(1000)) else panic("1000 isn't 0")
  rest = kilometres.remainder.to_int() else panic("the remainder is below 1000")
  "{kilometres.quotient.decimal()}.{rest.zero_pad(3)} km"
}

// How much longer one plan is than another. Only no difference at all is shown as 0.000 km.
pub fn difference(metres: Fraction, style: Style) -> Text {
  proved require metres.is_valid()
  claim if style == :rounded and not metres.is_zero() and nearest(metres, 1) == 0 {
    result == "<0.001 km"
  } else {
    result == distance(metres, style)
  }

  if style == :rounded and not metres.numerator.is_zero() and rounded(metres, 1).is_zero() {
    return "<0.001 km"
  }

  distance(metres, style)
}

// Only what can't happen is shown as 0%, and only what's certain as 100%.
pub fn chance(fraction: Fraction, style: Style) -> Text {
  proved require fraction.is_chance()
  claim if not fraction.is_zero() { reads_above_zero(result) }
  claim if style == :rounded {
    (result == "0%") == fraction.is_zero() and (result == "100%") == fraction.is_one()
  }

  claim if style == :rounded and not fraction.is_zero() and not fraction.is_one() {
    tenths = nearest(fraction, 1000)
    if tenths == 0 {
      result == "<0.1%"
    } else if tenths == 1000 {
      result == ">99.9%"
    } else {
      tenths < 1000
        and result == signed_decimal(tenths / 10) + "." + signed_decimal(tenths % 10) + "%"
    }
  }

  if style == :exact { return exact(fraction) }
  if fraction.numerator.is_zero() { return "0%" }
  proof fraction.numerator.equals_by_value(fraction.denominator)
  if fraction.numerator == fraction.denominator { return "100%" }

  match rounded(fraction, 1000).to_int() else panic("a chance is at most 1") {
    0 => "<0.1%"
    1000 => ">99.9%"
    tenths => "{tenths / 10}.{tenths % 10}%"
  }
}

// Whether a figure has a digit other than 0, apart from any denominator.
pub spec fn reads_above_zero(figure: [u8]) -> Bool {
  any at, byte in figure { '1' <= byte <= '9' and not figure[..at].has('/') }
}

// The whole number that's nearest to `factor` times the fraction. A half goes up.
pub spec fn nearest(fraction: Fraction, factor: Int) -> Int {
  require fraction.is_valid()

  (2 * factor * fraction.numerator.value() + fraction.denominator.value())
    / (2 * fraction.denominator.value())
}

fn rounded(fraction: Fraction, factor: Size) -> Integer {
  proved require fraction.is_valid()
  claim result.value() == nearest(fraction, factor)

  fraction.numerator.mul_int(factor).div_rounded(fraction.denominator, :half_up)
    else panic("a denominator is never 0")
}

fn exact(fraction: Fraction) -> Text {
  proved require fraction.is_valid()
  claim if not fraction.is_zero() { reads_above_zero(result) }

  lowest = lowest_terms(fraction)
  numerator = lowest.numerator.decimal()
  if lowest.denominator.to_int() == 1 {
    numerator
  } else {
    "{numerator}/{lowest.denominator.decimal()}"
  }
}
