// Writes distances and chances for people. Nothing is rounded before it gets here.
import big { Integer }
import ./fraction { Fraction }

pub type Style = rounded | exact

pub fn distance(metres: Fraction, style: Style) -> Text {
  kilometres = Fraction { ..metres, denominator: metres.denominator.mul_int(1000) }
  match style {
    :rounded => "{to_places(kilometres, 3)} km"
    :exact => "{lowest_terms(kilometres)} km"
  }
}

// Only what can't happen is shown as 0%, and only what's certain as 100%.
pub fn chance(fraction: Fraction, style: Style) -> Text {
  if style == :exact { return lowest_terms(fraction) }
  if fraction.numerator.is_zero() { return "0%" }
  if fraction.numerator == fraction.denominator { return "100%" }

  match to_places(Fraction { ..fraction, numerator: fraction.numerator.mul_int(100) }, 1) {
    "0.0" => "<0.1%"
    "100.0" => ">99.9%"
    percentage => "{percentage}%"
  }
}

// A half is rounded up.
fn to_places(fraction: Fraction, places: Size) -> Text {
  units = fraction.numerator.mul_int(10.pow(places)).div_rounded(fraction.denominator, :half_up)
    else panic("a denominator is never 0")
  digits = units.decimal().pad_start(places + 1, '0')
  point = digits.size - places
  "{digits[..point]}.{digits[point..]}"
}

fn lowest_terms(fraction: Fraction) -> Text {
  common = fraction.numerator.magnitude.gcd(fraction.denominator.magnitude).to_integer()
  numerator = divide(fraction.numerator, common)
  denominator = divide(fraction.denominator, common)
  if denominator.to_int() == 1 { numerator.decimal() } else { "{numerator}/{denominator}" }
}

fn divide(number: Integer, factor: Integer) -> Integer {
  division = number.div_rem_truncated(factor) else panic("a common factor is never 0")
  division.quotient
}
