// Reads a stop's demand odds, such as `2 at 25%, 3 at 1/2, 4 at 25%`.
import big { Integer, Nat }
import ./fraction { Fraction, lowest_terms }
import ./mistake { Mistake }
import ./round { Chance, Demand, Odds }
import ./tank { Drums }

pub fn parse(text: Str) -> Odds {
  var chances = Map<Drums, Chance>()
  for entry in text.split(',') {
    [amount, "at", chance] = entry.words().list() else fail Mistake {
      message: "expected drums and their chance, as in `3 at 25%`, but found `{entry.trim()}`",
    }

    drums = parse_drums(amount)
    if chances.has(drums) {
      fail Mistake { message: "the chance of {drums} is given twice" }
    }

    chances[drums] = parse_chance(chance)
  }

  var total: Size = 1
  for _, chance in chances {
    total = common_multiple(total, chance.out_of) else fail too_fine()
  }

  var demands = List<Demand>(), unassigned = total
  for drums, chance in chances {
    weight = total / chance.out_of * chance.times
    if weight > unassigned {
      fail Mistake { message: "the chances add up to more than 100%" }
    }

    unassigned -= weight
    demands.push(Demand { drums, weight })
  }

  if unassigned > 0 {
    fail Mistake { message: "the chances add up to less than 100%" }
  }

  Odds { demands, total }
}

pub fn parse_drums(word: Str) -> Drums {
  if not is_digits(word) {
    fail Mistake { message: "`{word}` isn't a whole number of drums" }
  }

  if word.parse_digits(10) is some(number) and Drums.of(number) is some(drums) { return drums }
  fail Mistake { message: "`{word}` is too many drums to count" }
}

// Reads a percentage such as `12.5%`, or a fraction such as `1/8`, in lowest terms.
pub fn parse_chance(word: Str) -> Chance {
  (top, bottom) = fraction_digits(word)
    else fail Mistake { message: "`{word}` isn't a chance, such as 25%, 12.5% or 1/3" }
  numerator = (Nat.parse_decimal(top) else fail too_fine()).to_integer()
  denominator = (Nat.parse_decimal(bottom) else fail too_fine()).to_integer()
  if denominator.is_zero() or numerator.compare(denominator) > 0 {
    fail Mistake { message: "`{word}` isn't between 0% and 100%" }
  }

  // The limit is on the chance's value, so it comes after any padding has been divided out.
  lowest = lowest_terms(Fraction { numerator, denominator })
  out_of = to_size(lowest.denominator) else fail too_fine()
  Chance { times: to_size(lowest.numerator) else panic("a chance is at most 1"), out_of }
}

// The digits of a chance's numerator and denominator, so `12.5%` gives 125 and 1000.
fn fraction_digits(word: Str) -> (Text, Text)? {
  if word.strip_suffix("%") is some(percentage) {
    (whole, after_point) = percentage.cut('.')
    if not is_digits(whole) or (after_point is some(digits) and not is_digits(digits)) {
      return none
    }

    decimals = after_point else ""
    return (whole + decimals, "100" + "0".repeat(decimals.size))
  }

  (top, some(bottom)) = word.cut('/') else return none
  if is_digits(top) and is_digits(bottom) { (top, bottom) } else { none }
}

fn is_digits(word: Str) -> Bool {
  not word.is_empty() and word.bytes.all(byte => byte.is_digit())
}

fn to_size(number: Integer) -> Size? { Size.of(try number.to_int()) }

fn common_multiple(a: Size, b: Size) -> Size? {
  require a > 0, b > 0

  Size.of(try (a / a.gcd(b)).checked_mul(b))
}

fn too_fine() -> Mistake {
  Mistake { message: "the chances have too many digits to put over one denominator" }
}
